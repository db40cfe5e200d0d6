#!/bin/sh
# Runs the built program, $PROGRAM, on a healthy disk.
set -eu

printf 'api error no route\nhello' | "$PROGRAM" logs
cut -d ' ' -f 2- logs/messages.log > got
printf '1 api error no route\n2 - info hello\n' | diff - got

# The reserve takes real blocks, even if it's found as a hole of the right size.
mkdir hollow
truncate -s 1M hollow/reserve
echo 'api info hello' | "$PROGRAM" hollow --reserve 1M
[ "$(stat -c %b hollow/reserve)" -ge 2048 ] || { echo "the reserve holds no space"; exit 1; }
