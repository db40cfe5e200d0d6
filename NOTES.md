# Notes

## Open questions about the spec
- **Does severity or noise decide first?** "The noisiest services' least important messages" can be
  read either way. Here severity does: the least important severity in the buffer goes first, and
  among the services that have it, the noisiest pays. So a quiet service's debug message goes before
  a noisy one's info message.
- **What is the reserve spent on?** Here it's given up a piece at a time, for errors and the
  writer's own records. If it went all at once, the flood that filled the disk would take it. The
  price is that during an outage an error is written ahead of older messages.
- **Where do messages come from?** Here they're lines on standard input.

## Rules that must always hold
1. Within a run, every message is written once, is waiting, or is counted as dropped, and the loss
   summaries add up to exactly what was dropped.
2. An error is never dropped while a debug message remains in the buffer.
3. A service never loses a message while a noisier one keeps a message that's no more important.
4. Nothing is dropped while the disk takes writes, or while the buffer has room and the run goes on.
5. New text is never joined to half a line, and trimming never takes a line that counts as written.
6. A restart after a kill marks an unknown gap.
7. When space returns, the losses are reported and the reserve is rebuilt, with nobody's help.
