# Notes

## Rules that must always hold
The known exceptions are among the limits in README.md.

1. Within a run, every message is written once, is waiting, or is counted as dropped, and the loss
   summaries add up to exactly what was dropped.
2. An error is never dropped while a debug message remains in the buffer, even a protected one.
3. A service never loses a message while a noisier one keeps a message that's no more important, and
   a protected service loses none while an unprotected one's debug, info or warn message is waiting.
   In a full buffer, protected messages are as important as errors, except where that would break
   rule 2. In a run's last writes, they come between the errors and the rest.
4. Nothing is dropped on a healthy disk, or while the buffer has room and the run goes on.
5. Whatever the input, the buffer never holds more than its size, and the loss counts are bounded in
   number and size.
6. New text is never joined to half a line, and trimming never takes a line that counts as written.
7. A restart after a kill marks an unknown gap.
8. Where the writer is its pipe's only reader, each line is written, counted as dropped or refused,
   or else the run has lost input and a gap is marked.
9. When space returns, the losses are reported and the reserve is rebuilt, with nobody's help.
10. Errors never use the last quarter of the most that the reserve has held in the run. Until the last
    writes, space is never given up for a service's error if that service would then have had more of
    the reserve than is left for errors, to within a block.
11. With `--reserve` of 1M or more, only an expiry uses the reserve's last 16K. So however many runs
    came before, a start with `--keep` can free a full disk.
12. The writer removes nothing unrecorded, and counts nothing twice. Unless an operator interferes,
    the log and its newest totals account for every message, reported loss and gap ever written.
13. Once a start's expiries are done, the log never exceeds `--keep`, except after a warning that a
    file can't be sealed, read or removed.
14. No file expires while it's spared, or while the sealed files take seven eighths of `--keep` or
    less, however full the disk is. Without `--keep`, nothing is sealed or removed.
15. A sealed file ends in a whole line, and the writer never changes it.

## Other rules

### Input
- Severities ignore case. trace means debug, notice info, and warning warn. err, fatal, panic, crit,
  critical, alert and emerg mean error.
- A message's bytes are written as they came, less a CR before the newline. An unfinished last line
  is a message too.
- A line that's longer than a quarter of the buffer, or a sixty-fourth of `--keep`, becomes several
  messages with the same tags. Those after the first begin with `(continued)`.
- Messages are gathered for 10 ms before a write, and count as written only once they're synced.
  Senders are never slowed to avoid shedding.

### Shedding
- A message takes up its line, its service's name and 128 bytes of the buffer, which is at least 1K.
  Loss counts are kept outside it.
- A service pays with the oldest of its least severe messages. Between equally noisy services, the
  first by name pays, protected or not.
- The 500 loss counts of a severity go to the first services that lose a message, protected or not,
  and a place is freed when its summary is written. Having no place has no effect on what's shed.
- A summary covers what was dropped since the last one with those tags. Its `bytes` is the size that
  the lines would have had in the log, and `first` and `last` are when they arrived. For the
  others, those are the earliest and the latest of their times.
- A name for `--protect` that's repeated, or never sends, is harmless. An empty one is refused with
  exit code 2. Any name but `-` that starts with a dash has to be joined to the option, as in
  `--protect=-x`.

### Outages and the reserve
- Any failed write or sync begins an outage. The writer then looks for space every 250 ms. Until it
  has looked, a full buffer still sheds, and errors still go by their shares.
- The reserve is given up only for lack of space, and a piece at a time, so that a flood gets no more
  than that piece. While it's short for lack of space, messages other than errors wait, so one that's
  larger than the free space acts as a full disk. Any other trouble with it only gets a warning.
- The writer's records may use all of the reserve, and in the last writes, messages other than errors
  may use it down to half. Every share is of the most that it has held in this run, up to `--reserve`.
  A start's gap and start records get the 16K that's held back only in the same write as an expiry's
  record.
- What a service has had is counted from when the reserve was last at its fullest in this run. Space
  counts once it's granted, even if another program takes it or the disk then fails.
- An error that's refused is considered again every 250 ms. It can't use what's left of a block that
  was given up for another, but it has the first use of space that returns, after one block for the
  reserve.
- During a run, a notice that standard error has no room for is left out. What it prints there at
  the end, such as the last records, waits for a reader.

### Stopping
- After SIGTERM or SIGINT it reads on until the input pauses for 50 ms, and a second look of 10 ms
  finds nothing, for at most a second. If it then waits for space, it keeps reading, and afterward
  looks for a pause again. Either signal ends that wait.
- Before the last writes it looks again for 10 ms, and if more has come, reads on to the next pause,
  for at most another second. It then empties its input and closes it, as it does at the input's end,
  so a later sender gets EPIPE.
- Within a severity, the last writes take one service at a time, from its oldest message. So there a
  service loses its newest messages.

### Gap marks
- A start leaves the empty file `used`, and a clean stop the empty file `stopped`. A run that lost
  input, exited with 3 or met a power cut didn't stop cleanly. If `stopped` turns up during a run, it's
  removed before the next write, or within 250 ms.
- A start marks a gap just if it finds `used`, a log, a sealed file or a reserve without `stopped`, if
  `messages.log` ends in half a line, which is removed, or if its last line is a message or any record
  but a stop.
- It starts even on a full disk. Apart from the limits in README.md, a kill goes unmarked only if the
  run could change nothing at all in the folder, not even remove `stopped` or create an empty file.

### The folder
- The log, the reserve or the whole folder may be moved, emptied or removed at any time. That only
  begins an outage if it upsets one write four times, and the run keeps its totals and its numbering.
  Lines whose write failed are taken back even from a log that has since been moved. SIGHUP is ignored.
- The folder may be a link. The log can't be one that leads out of the folder: writes to it fail.
- A second writer on the same folder is refused. If a writer's folder is replaced, it carries on in the
  new one with no record of the change.
- Input that's redirected from the log is refused, and so is input from a sealed file, even without
  `--keep`.

### Sealing and expiry
- A sealed file is a plain file with just the name that the writer would give it. So
  `messages.0000001.log` isn't one. Nor is a folder or a link, though its number is passed over.
- A file with an error is spared only within the errors' half, whatever else it holds. Other files are
  spared for the services that this run protects, whichever run wrote them, and a loss summary spares
  nothing. Going from the newest, the first file that would pass its half or quarter isn't spared, nor
  is any older one of its kind.
- A line counts in an expiry record only if it's whole and has the exact form of a message or a
  record. If a file has no such line, `first` and `last` are `none`.
- An emptied file's record takes more than it frees. So when the log is within 800 bytes of `--keep`,
  or a row of expiries has begun on the 16K that's held back, files under 400 bytes wait, and the
  oldest larger one that isn't spared expires.
- The empty file `expiring` stays until its expiry is finished, even through runs without `--keep`. A
  run that's still going finishes an expiry only if it finds the same file, with the counts and times
  of its record. A file that's restored counts in the totals again when it expires again.
- Only the gap and start records go ahead of an expiry that's waiting for space. A file that a kill
  left behind is removed even before those.
- Lack of space to seal or remove a file is an outage, and a removal may use the reserve as its
  record does. What an expiry takes of the 16K is put back before anything else is written, as far as
  there's space. All that it takes in the middle of a write is put back before more messages are
  written, or else the disk counts as full.
- A file that can't be sealed, read or removed is tried again every 250 ms, and whenever a line doesn't
  fit in `messages.log`. While one file can't be read or removed, no other expires.
