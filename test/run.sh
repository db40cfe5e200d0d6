#!/bin/sh
# Runs the built program, $PROGRAM, on a healthy disk.
set -eu

printf 'api error no route\nhello' | "$PROGRAM" logs
cut -d ' ' -f 2- logs/messages.log > got
printf '%s\n' '! start' '1 api error no route' '2 - info hello' \
  '! stop received=2 written=2 dropped=0' | diff - got

# The reserve takes real blocks, even if it's found as a hole of the right size.
mkdir hollow
truncate -s 1M hollow/reserve
echo 'api info hello' | "$PROGRAM" hollow --reserve 1M
[ "$(stat -c %b hollow/reserve)" -ge 2048 ] || { echo "the reserve holds no space"; exit 1; }

# A flood stays within --keep, is all accounted for, and doesn't push out the error before it.
(echo 'db error checkpoint failed'; yes 'web debug GET /some/page 200' | head -n 200000) |
  "$PROGRAM" kept --keep 1M
cat kept/messages.*.log kept/messages.log > whole
[ "$(wc -c < whole)" -le 1048576 ]
grep -q ' 1 db error ' whole
expired=$(grep -o 'total_messages=[0-9]*' whole | tail -n 1 | cut -d = -f 2)
[ $((expired + $(grep -c ' web debug ' whole))) = 200000 ]

# The thousands of files that long trouble can leave are soon worked through.
mkdir backlog
yes '2027-01-08T09:00:00.000Z 1 web debug GET /some/page 200' | head -n 210000 |
  split -l 70 -a 6 --numeric-suffixes=1 --additional-suffix=.log - backlog/messages.
"$PROGRAM" backlog --keep 64K < /dev/null
cat backlog/messages.*.log backlog/messages.log > whole
[ "$(wc -c < whole)" -le 65536 ]
grep -q ' total_messages=210000 ' whole

# Its own log, by any name, is refused as input. The limit stops a writer that feeds on itself.
seq 100000 | "$PROGRAM" own
cp own/messages.log before
ln own/messages.log linked
cp before own/messages.000001.log
for input in own/messages.log linked own/messages.000001.log; do
  code=0
  prlimit --fsize=50000000 "$PROGRAM" own --linger 0s < $input 2> said || code=$?
  [ $code = 2 ] && grep -q 'its own log' said || { echo "it read its own log"; exit 1; }
  cmp before own/messages.log
  [ -e own/stopped ]
done

# It goes on after an operator removes the whole folder, and keeps other writers out of the new one.
mkfifo input
"$PROGRAM" doomed < input &
exec 3> input
until [ -s doomed/messages.log ] && [ "$(stat -c %s doomed/reserve 2> /dev/null)" = 4194304 ]; do
  sleep 0.05
done
mv doomed gone && rm -r gone
echo 'api info again' >&3
timeout 20 sh -c 'until grep -qs again doomed/messages.log; do sleep 0.05; done'
"$PROGRAM" doomed < /dev/null 2>&1 | grep -q 'another writer'
exec 3>&-
wait $!
