#!/bin/sh
# Tries the built program, $PROGRAM, with no servers to call. It runs in an empty folder.
set -eu

"$PROGRAM" --help | grep -q usage

sizes='{"single": 4, "per_part": 3}'
echo "{\"basic\": \"a\", \"extension\": \"\", \"gsm\": $sizes, \"unicode\": $sizes}" > tables.json
code=0
env -u GATEWAY_URL "$PROGRAM" 2027-01-08 --tables tables.json 2> err || code=$?
test "$code" = 2
grep -q GATEWAY_URL err
