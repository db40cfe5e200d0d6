# Reviews

## 2027-01-08, at e307116
A hit is the line `web debug GET /some/page 200`, a warning is `web warn slow`, and a sign-in is
`audit info user 7 signed in`. "Full" means that the disk fills once the reserve is whole.

### Bugs
**1. A start removes a sealed file with no record, if it has the name of the last one that expired.**

    yes 'web debug GET /some/page 200' | head -n 30000 | tmp/main logs
    yes 'db error checkpoint failed' | head -n 100 | tmp/main logs --keep 1M
    mv logs/messages.log logs/messages.000001.log   # The folder has no sealed file by now.
    tmp/main logs --keep 1M < /dev/null

- Right: the file stays. It's 5,799 bytes and holds errors, so rule 13 of NOTES.md keeps it. No record
  counts its messages, so rule 11 does too. The log may be moved at any time, and no run was killed.
- Seen: the file and its 100 errors are gone, and so are the totals. The whole log is a start and a
  stop record. There's no warning, and the exit code is 0.
- Restoring a backup meets it too. Run 500 hits with `--keep 64K`, copy the sealed files, and run 700
  more, which expires files 1 to 3. Copy those back, and start with `--keep 1G`. File 3 is removed,
  which leaves a hole between 2 and 4.

**2. If the folder is a link, removing the real folder begins an outage that doesn't end.**

    mkdir real; ln -s real logs
    (echo 'a info one'; sleep 0.6; rm -r real; echo 'a error two'; sleep 1) | tmp/main logs --linger 1s

- Right: the error is written, and the exit code is 0, as without the link. NOTES.md says that the
  folder may be a link, and may be removed at any time without an outage.
- Seen: on a healthy disk, it holds messages back with "no such file or folder", drops the error and
  exits with 3. The loss is reported on standard error, so this one is minor.

### For the owner to decide
Each of these was seen, and follows the rules as they're written. The most harmful come first.

1. **With `--keep`, protecting a trail can be what loses it.** Full, with `--keep 1M --linger 0s`:
   40,000 warnings, then 100 sign-ins, and the input ends. Without `--protect audit`, the log has all
   100. With it, the log has none, and the exit code is still 0. The last writes put them first, and
   the older warnings that follow make their file expire.
2. **Restarts on a full disk use up the reserve, and then `--keep` can't free it.** On a 10M disk,
   five runs of 250,000 errors left 1020K, 251K, 59K, 11K and nothing. A later run with `--keep 1M`
   wrote nothing, left the 10M log and exited with 3. README.md says that such a restart frees the disk.
3. **Errors can still cost a protected trail its messages.** Full, with `--protect audit`:
   - 200,000 lines like `09:00:0000001 ERROR timeout`, each a new service, shed 99 of 100 sign-ins.
   - In the last writes, one 3.5M error took all 100 with it, and 3M of the reserve went for nothing.
   - After 45,000 short errors, the last writes dropped 75 of 100, with 1.9M of the reserve held.
   - A storm shed all of 100 `audit debug` lines. That's the open question in NOTES.md.
4. **Space that returns goes by age, even just before the end.** Full, with `--protect audit
   --reserve 0`: 5,000 warnings and a sign-in, then 64K returns and the input ends. Warnings took it
   all, and the sign-in was dropped.
5. **Moving the sealed files away can reset the numbers and the totals.** With `--keep 64K`, runs of
   10,000, 300 and 1,500 hits, with the sealed files archived in between, went from file 152 back to
   1, and from 9,060 expired messages to 560. Archiving by `mv` can then overwrite older files.
6. **Lowering `--keep` can remove the whole log.** Going from 16M to 512K left none of 100,000 hits,
   nor the error before them. README.md's example is only of the first run with `--keep`.
7. **A protected service's losses may have no name.** After 2,000 other names, 657 lost sign-ins were
   reported only among `others`.
8. **Some ordinary lines get surprising tags.** The stack frame `    at trace (app.js:1)` is logged as
   `at debug (app.js:1)`, from the service `at`, so `--protect -` misses it. `db ERROR: bad` is an
   untagged info message. A byte-order mark becomes part of the first service's name.
9. **Two of README.md's limits grow quickly.** A start with `--keep 64K` took 4 s for 3,000 sealed
   files, and 43 s for 10,000. Errors from 840,000 names, on a reserve that was never wholly rebuilt,
   took 63M of memory with `--buffer 4M`.
10. **The other named gaps are as described.** A kill goes unmarked in a cleared folder, or in one that
    another writer takes back. Zeros stay in the log. A file that's moved during its record counts in
    the totals. A message that's sent after a stop stays in a pipe that someone else holds open.

### What was tried, and held
All of it ran the built program. Full disks came from test/small_disk.py and from size limits, so no
real file system was filled, and no power was cut.
- 600 generated outages matched a separate model of shedding, with ties, protection and odd names.
- 450 runs on a disk that filled and cleared at random, with and without `--keep`, accounted for every
  message. So did 74 with ENOSPC, EDQUOT or EIO injected into syncs, renames, removals, allocations
  or listings. One more refused to start.
- 100 kills while sealing and expiring gave 100 gap marks, and no torn line.
- Files, pipes, sockets and terminals as streams, closed streams, a flood of SIGHUP, its own log piped
  in, a 1 GB line, a million services, bytes that aren't UTF-8, input that looks like a record, odd
  options, and moving, removing or relinking the folder or its parent during a run.

## 2027-01-08, at 53d4969
A second review of the same code, with the same terms. It looked at the moments of a stop, at disks
that fail in other ways, and at links and restored files inside the folder.

### Bugs
**1. Messages that are sent during a stop can vanish, with no count, no gap and exit code 0.** Here an
operator makes room after an outage and stops the writer. Nobody else has the pipe open for reading.

    mkfifo in; tmp/main logs < in &
    exec 3> in; sleep 0.3; prlimit --pid $! --fsize=4096:unlimited
    yes 'web warn slow' | head -n 90000 >&3; sleep 1
    prlimit --pid $! --fsize=unlimited; kill $!; sleep 0.08
    yes 'db error last words' | head -n 100 >&3 && echo sent; wait $!

- Right: the errors are written or counted, or their sender gets EPIPE. README.md says that it counts
  all that's sent before its last writes, and NOTES.md that a run which lost input isn't a clean stop.
- Seen, in 20 runs of 20: the send succeeds, and the log has none of the 100 errors. It ends with
  `stop received=90000 written=90000 dropped=0`, and the next run marks no gap.
- It needs no outage. On a healthy disk, 1,000 runs each got one error, 58 to 64 ms after SIGTERM.
  It was written in 376, refused with EPIPE in 580, and silently lost in 44.

**2. On a disk that only says it's full at the sync, messages that fit are dropped.** For this,
test/small_disk.py was changed to let writes through, and to fail the log's fsync with ENOSPC while the
folder is over its size, as NFS may. Full, with `--protect audit --reserve 64K --linger 0s`: send
`web info slow` 5,000 times and a sign-in, and end the input.

- Right: the log has the sign-in. It's first in the last writes, and takes 58 bytes of the 32K that
  they may use. It's saved if the disk fails the write instead, or if the flood is of warnings.
- Seen: 32K of the reserve is given up, and all 5,001 messages are dropped, with summaries.
- Space that returns goes unused too. With `--reserve 0`, 50,001 errors were waiting when 900K came
  back, two seconds before the end. None was written, against 20,364 on a disk that fails the write.

**3. A kill goes unmarked if a backup was copied into the folder during the run.**

    tmp/main logs < /dev/null; cp -a logs backup
    sleep 2 | tmp/main logs &
    sleep 0.5; cp -an backup/. logs   # This restores only what's missing, which includes `stopped`.
    sleep 1; kill -9 $!; wait; tmp/main logs < /dev/null

- Right: a gap mark, by SPEC.md and rule 6. NOTES.md excuses only a cleared or replaced folder.
- Seen: one start record follows another, with no stop and no gap between them.

**4. On a disk without RENAME_NOREPLACE, such as NFS, a kill while sealing doubles a file's messages.**

    yes 'web debug GET /some/page 200' | head -n 2000 |
      strace -f -o /dev/null -e inject=renameat2:error=EINVAL \
        -e inject=unlinkat:error=EIO:signal=KILL:when=2 tmp/main logs --keep 1M
    tmp/main logs --keep 1M < /dev/null

- Right: each message is in the log once, and nothing is counted twice, by rule 11.
- Seen: sealed files 1 and 2 both hold the 1,128 messages that were written. Once they have expired,
  the totals say `total_messages=2256`.

**5. If `messages.log` is a link to a file in the folder, `--keep` loses track of that file.**

    mkdir logs; ln -s today.log logs/messages.log
    yes 'web debug GET /some/page 200' | head -n 30000 | tmp/main logs
    tmp/main logs --keep 64K < /dev/null

- Right: the old log expires with a record, or there's a warning, by rules 11 and 12. NOTES.md rules
  out only a link that leads out of the folder.
- Seen: the link becomes `messages.000001.log`, and its 1.7M neither expires nor counts toward the
  size or the totals. There's no warning, and the exit code is 0. No line is lost, so this one is minor.

### For the owner to decide
Each of these was seen, and follows the rules as they're written. The most harmful come first.

1. **A program that takes each freed block at once gets the whole reserve.** One 70-byte error cost
   1.5M, a second service's cost 768K, and the last writes the rest. Neither error was written, and the
   exit code was 3. NOTES.md says that the reserve goes in pieces so that such a flood can't take it.
2. **With `--keep`, running out of inodes stops the log and empties the reserve.** The log is sealed,
   no new `messages.log` can be made, and all 4M is given up in vain, though bytes are plentiful. With
   `--keep 1M`, 5,000 warnings and an error ended with 3,488 dropped, the error among them, and exit
   code 3. Without `--keep`, all were written. It recovers if inodes return.
3. **A dated copy passes for a sealed file.** README.md says to copy a large log before the first
   `--keep`. After `cp logs/messages.log logs/messages.20270108.log`, that run removed both, counted
   30,001 messages as 60,002, and numbered on from 20270109.
4. **A large message can push others out and then be shed itself.** With 80,000 short errors and 10,000
   info messages waiting, one 3.5 MB warning cost all 10,000, and was dropped too. They had all fit.
5. **A disk that hangs holds up the senders.** One write or sync that took 70 s blocked a sender for
   69 s, with the buffer almost empty and no notice. Nothing was lost.

### What was tried, and held
All of it ran the built program. Tracers and size limits stood in for the disks, so no real NFS was
used, and no real file system was filled.
- 500 runs had nine kinds of error injected into opens, stats, reads, closes, truncations and syncs.
  One exited with 2. The rest accounted for every message once, with no torn line, within `--keep`.
- Errors got through full disks with 64K and 128K blocks, and one that frees space a second late.
- Over 150 outages in one run, with rotations, descriptors stayed at 10 and memory under 9M. One
  outage with 20 million messages from 200 services took 28M.
- Standard error on a full disk, or stalled while a sync fails. A pipe, a folder or a link under each
  of the writer's four names. One writer's folder inside another's, and a log cut mid-line in a run.
