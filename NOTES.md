# Notes

## Open questions about the spec
- May a file with an error be spared for its protected messages, once the errors' half of `--keep` is
  used up? The ticket spares files with errors "just as today", and protected messages in "the other
  sealed files". So for now it isn't, and a storm of errors can push out the part of a trail that's
  mixed in with it.

## Rules that must always hold
1. Within a run, every message is written once, is waiting, or is counted as dropped, and the loss
   summaries add up to exactly what was dropped.
2. An error is never dropped while a debug message remains in the buffer, even a protected one.
3. A service never loses a message while a noisier one keeps a message that's no more important.
   In a full buffer, a protected service's messages are as important as errors, except where that
   would break rule 2. In a run's last writes, they come between the errors and the rest.
4. Nothing is dropped on a healthy disk, or while the buffer has room and the run goes on.
5. New text is never joined to half a line, and trimming never takes a line that counts as written.
6. A restart after a kill marks an unknown gap.
7. When space returns, the losses are reported and the reserve is rebuilt, with nobody's help.
8. Errors never use the last quarter of the most that the reserve has held in the run.
9. Until a run's last writes, space is never given up for a service's error if that service would
   then have had more of the reserve than is left for errors, to within a block.
10. The loss counts are bounded in number and size, whatever the input.
11. The writer removes nothing unrecorded, and counts nothing twice. Unless an operator interferes,
    the log and its newest totals account for every message, reported loss and gap ever written.
12. Once a start's expiries are done, the log never exceeds `--keep`, except after a warning that a
    file can't be sealed, read or removed.
13. No file expires while it's spared, or while the sealed files take seven eighths of `--keep` or
    less, however full the disk is. Without `--keep`, nothing is sealed or removed.
14. A sealed file ends in a whole line, and the writer never changes it.
15. A protected service loses no message while an unprotected service's debug, info or warn message
    is waiting.
16. The buffer never holds more than its size.
17. Where the writer is its pipe's only reader, each line is written, counted as dropped or refused,
    or else the run has lost input and a gap is marked. README.md gives the instant that's left out.
18. With `--reserve` of 1M or more, only an expiry uses the reserve's last 16K. So however many runs
    came before, a start with `--keep` can free a full disk, within the limits in README.md.

## Other rules
- Messages are lines on standard input. Senders are never slowed to avoid shedding.
- A line without tags is kept whole, as an info message from the service `-`.
- Severities ignore case. trace means debug, notice info, and warning warn. err, fatal, panic, crit,
  critical, alert and emerg mean error.
- A message's bytes are written as they came, less a CR before the newline. An unfinished last line
  is a message too.
- A line that's longer than a quarter of the buffer, or a sixty-fourth of `--keep`, becomes several
  messages with the same tags. Those after the first begin with `(continued)`.
- A message takes up its line, its service's name and 128 bytes of the buffer, which is at least 1K.
  Loss counts are kept outside it until they're reported.
- For each severity, the first 500 services to lose a message have counts of their own, and a place
  is freed when its summary is written. Any further service, or one whose name is over 255 bytes, is
  counted with the others of that severity. That has no effect on what's shed.
- Severity decides before noise. So a quiet service's debug message is shed before a noisy one's
  info message, unless the quiet one is protected.
- A service pays with its least severe message, and the oldest of those. Between equally noisy
  services, the first by name pays, protected or not.
- `--protect` matches a name exactly, in its case too, and `-` protects the untagged lines. A
  repeated name, or one that never sends, is harmless. An empty one is refused with exit code 2. Any
  other name that starts with a dash has to be joined to the option, as in `--protect=-x`.
- A protected message keeps its own severity in the log and in loss summaries. Protection gives no
  more of the reserve, and lets no message go ahead while a run goes on. Nor does it hold a place
  among the 500 loss counts.
- A protected debug message goes before any error. Just when the noisiest service would pay with an
  error, the noisiest one that has a debug message pays with that instead.
- Files are spared for the services that this run protects, whichever run wrote them. A loss summary
  spares nothing. Going from the newest, the first that would pass the quarter isn't spared, nor is
  any older one.
- A summary covers what was dropped since the last one with those tags. Its `bytes` is the size that
  the lines would have had in the log, and `first` and `last` are when they arrived. For the
  others, those are the earliest and the latest of their times.
- Messages are gathered for 10 ms before a write. In an outage it looks for space every 250 ms.
  Until it has looked, a full buffer still sheds, and errors still go by their shares.
- Any failed write or sync begins an outage, but the reserve is given up only for lack of space.
- The reserve is given up a piece at a time, so that the flood that filled the disk can't take it.
  During an outage, an error is therefore written ahead of older messages.
- Errors may use three quarters of the reserve, and the writer's records all of it. At the end of a
  run, other waiting messages may use it down to half. Those are shares of the most that it has held
  in this run, up to `--reserve`. None of them gets the 16K that's held back for expiries, so on a full
  disk, a run that has no more than that left writes nothing, and exits with 3.
- A start's gap and start records get that 16K only in the same write as an expiry's record. What
  was taken of it is put back before anything else is written, as far as there's space.
- What a service has had is counted from when the reserve was last at its fullest in this run. Space
  counts once it's granted, even if another program takes it or the disk then fails.
- An error that's refused waits in the buffer, with its service's later errors, and other services'
  errors pass them. It's considered again every 250 ms. It can't use what's left of a block that was
  given up for another, but it has the first use of space that returns, after one block for the
  reserve. A run's last writes have no limit for each service.
- A run's last writes begin with the errors. The protected services' other messages come next, and
  then the rest. Each group goes most severe first, and within a severity one service at a time,
  from the quietest. So there a service loses its newest messages.
- In those last writes, nothing passes a message that doesn't fit.
- While the reserve is short for lack of space, messages other than errors wait. So a reserve that's
  larger than the free space acts as a full disk. Any other trouble with it only gets a warning.
- The log, the reserve or the whole folder may be moved, emptied or removed at any time. That only
  begins an outage if it upsets one write four times. SIGHUP is ignored. Lines whose write failed
  are taken back even from a log that has since been moved.
- The folder may be a link. The log can't be one that leads out of the folder: writes to it fail.
- A start leaves the empty file `used`, and a clean stop the empty file `stopped`. A start marks a
  gap if it finds `used`, a log or a reserve without `stopped`, or if the log ends in half a line,
  which is removed. It also does if the last line of `messages.log` is a message, or any record but
  a stop.
- If `stopped` turns up during a run, it's removed before the next write, or within 250 ms.
- A folder with no history has no gap.
- If its folder is replaced and another writer takes the new one, a writer waits, and later carries
  on there with no record of the change.
- A line counts as written only once it's synced, and a restart after a power cut marks a gap. Zeros
  that the power cut left in the log aren't repaired.
- A run that lost input, or exited with 3, doesn't count as a clean stop.
- It starts even on a full disk. A kill goes unmarked only if the run could change nothing at all in
  the folder, not even remove `stopped` or create an empty file, if someone has cleared or replaced
  the folder, or if a restore has left no trace of the run.
- After SIGTERM or SIGINT it reads on until the input pauses for 50 ms, and a second look of 10 ms
  finds nothing, for at most a second. If it then waits for space, it keeps reading, and afterward
  looks for a pause again. Either signal ends that wait.
- Before the last writes it looks again for 10 ms, and if more has come, reads on to the next pause,
  for at most another second.
- It then empties its input and closes it, as it does at the input's end, so a later sender gets
  EPIPE. If another process holds the pipe open for reading, such as a wrapper script, the message
  stays in the pipe instead.
- During a run, a notice that standard error has no room for is left out. What it prints there at
  the end, such as the last records, waits for a reader.
- A second writer on the same folder is refused, and so is input that's redirected from the log.
- A sealed file is a plain file with just the name that the writer would give it. So
  `messages.0000001.log` isn't one. Nor is a folder or a link, though its number is passed over.
  Sealed files are part of the log for gap marks and refused input too, even without `--keep`.
- A line counts in an expiry record only if it's whole and has the exact form of a message or a
  record. If a file has no such line, `first` and `last` are `none`.
- An emptied sealed file's record takes more than it frees, and the size wins. When the log is
  within 800 bytes of `--keep`, or a row of expiries has begun on the 16K that's held back, files
  under 400 bytes wait, and the oldest larger one that isn't spared expires.
- An expiry is unfinished if a start finds its record as the log's last line, with a file of that
  name, or if the removal failed. The empty file `expiring` then says so, even after a run without
  `--keep`, until the expiry is finished.
- A start finishes it only if the file still has the counts and the times that the record gives. A
  run that's still going also needs it to be the same file. Any other is an ordinary sealed file, so
  one that's restored counts in the totals again when it expires again.
- Only the gap and start records go ahead of an expiry that's waiting for space. A file that a kill
  left behind is removed even before those.
- Lack of space to seal or remove a file is an outage, and a removal may use the reserve as its
  record does. What an expiry takes from the reserve in the middle of a write is put back before
  more messages are written, or else the disk counts as full.
- The warning that a file can't be sealed, read or removed comes once in a run. It's tried again
  every 250 ms, and whenever a line doesn't fit in `messages.log`. While one file can't be read or
  removed, no other expires.
- A run keeps its totals and its numbering if the log or the folder is taken away.
