#!/bin/sh
# Runs the built program, $PROGRAM, on a healthy disk.
set -eu

printf 'api error no route\nhello' | "$PROGRAM" logs
cut -d ' ' -f 2- logs/messages.log > got
printf '1 api error no route\n2 - info hello\n' | diff - got
