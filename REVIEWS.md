# Reviews

## 2027-01-08, at e307116
A hit is the line `web debug GET /some/page 200`, a warning is `web warn slow`, and a sign-in is
`audit info user 7 signed in`. "Full" means that the disk fills once the reserve is whole.

### Bugs
**1. A start removes a sealed file with no record, if it has the name of the last one that expired.**

    yes 'web debug GET /some/page 200' | head -n 30000 | tmp/main logs
    yes 'db error checkpoint failed' | head -n 100 | tmp/main logs --keep 1M
    mv logs/messages.log logs/messages.000001.log   # The folder has no sealed file by now.
    tmp/main logs --keep 1M < /dev/null

- Right: the file stays. It's 5,799 bytes and holds errors, so rule 13 of NOTES.md keeps it. No record
  counts its messages, so rule 11 does too. The log may be moved at any time, and no run was killed.
- Seen: the file and its 100 errors are gone, and so are the totals. The whole log is a start and a
  stop record. There's no warning, and the exit code is 0.
- Restoring a backup meets it too. Run 500 hits with `--keep 64K`, copy the sealed files, and run 700
  more, which expires files 1 to 3. Copy those back, and start with `--keep 1G`. File 3 is removed,
  which leaves a hole between 2 and 4.

**2. If the folder is a link, removing the real folder begins an outage that doesn't end.**

    mkdir real; ln -s real logs
    (echo 'a info one'; sleep 0.6; rm -r real; echo 'a error two'; sleep 1) | tmp/main logs --linger 1s

- Right: the error is written, and the exit code is 0, as without the link. NOTES.md says that the
  folder may be a link, and may be removed at any time without an outage.
- Seen: on a healthy disk, it holds messages back with "no such file or folder", drops the error and
  exits with 3. The loss is reported on standard error, so this one is minor.

### For the owner to decide
Each of these was seen, and follows the rules as they're written. The most harmful come first.

1. **With `--keep`, protecting a trail can be what loses it.** Full, with `--keep 1M --linger 0s`:
   40,000 warnings, then 100 sign-ins, and the input ends. Without `--protect audit`, the log has all
   100. With it, the log has none, and the exit code is still 0. The last writes put them first, and
   the older warnings that follow make their file expire.
2. **Restarts on a full disk use up the reserve, and then `--keep` can't free it.** On a 10M disk,
   five runs of 250,000 errors left 1020K, 251K, 59K, 11K and nothing. A later run with `--keep 1M`
   wrote nothing, left the 10M log and exited with 3. README.md says that such a restart frees the disk.
3. **Errors can still cost a protected trail its messages.** Full, with `--protect audit`:
   - 200,000 lines like `09:00:0000001 ERROR timeout`, each a new service, shed 99 of 100 sign-ins.
   - In the last writes, one 3.5M error took all 100 with it, and 3M of the reserve went for nothing.
   - After 45,000 short errors, the last writes dropped 75 of 100, with 1.9M of the reserve held.
   - A storm shed all of 100 `audit debug` lines. That's the open question in NOTES.md.
4. **Space that returns goes by age, even just before the end.** Full, with `--protect audit
   --reserve 0`: 5,000 warnings and a sign-in, then 64K returns and the input ends. Warnings took it
   all, and the sign-in was dropped.
5. **Moving the sealed files away can reset the numbers and the totals.** With `--keep 64K`, runs of
   10,000, 300 and 1,500 hits, with the sealed files archived in between, went from file 152 back to
   1, and from 9,060 expired messages to 560. Archiving by `mv` can then overwrite older files.
6. **Lowering `--keep` can remove the whole log.** Going from 16M to 512K left none of 100,000 hits,
   nor the error before them. README.md's example is only of the first run with `--keep`.
7. **A protected service's losses may have no name.** After 2,000 other names, 657 lost sign-ins were
   reported only among `others`.
8. **Some ordinary lines get surprising tags.** The stack frame `    at trace (app.js:1)` is logged as
   `at debug (app.js:1)`, from the service `at`, so `--protect -` misses it. `db ERROR: bad` is an
   untagged info message. A byte-order mark becomes part of the first service's name.
9. **Two of README.md's limits grow quickly.** A start with `--keep 64K` took 4 s for 3,000 sealed
   files, and 43 s for 10,000. Errors from 840,000 names, on a reserve that was never wholly rebuilt,
   took 63M of memory with `--buffer 4M`.
10. **The other named gaps are as described.** A kill goes unmarked in a cleared folder, or in one that
    another writer takes back. Zeros stay in the log. A file that's moved during its record counts in
    the totals. A message that's sent after a stop stays in a pipe that someone else holds open.

### What was tried, and held
All of it ran the built program. Full disks came from test/small_disk.py and from size limits, so no
real file system was filled, and no power was cut.
- 600 generated outages matched a separate model of shedding, with ties, protection and odd names.
- 450 runs on a disk that filled and cleared at random, with and without `--keep`, accounted for every
  message. So did 74 with ENOSPC, EDQUOT or EIO injected into syncs, renames, removals, allocations
  or listings. One more refused to start.
- 100 kills while sealing and expiring gave 100 gap marks, and no torn line.
- Files, pipes, sockets and terminals as streams, closed streams, a flood of SIGHUP, its own log piped
  in, a 1 GB line, a million services, bytes that aren't UTF-8, input that looks like a record, odd
  options, and moving, removing or relinking the folder or its parent during a run.
