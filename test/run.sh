#!/bin/sh
# Runs the built program on the examples, as README.md does.
set -eu
example="$(dirname "$0")/../examples/thaw.json"

"$PROGRAM" "$example" > report
grep -qxF 'In all: cash $550.00, credit $210.00' report
grep -qxF '  weeping-wall, paid $550.00: rescued' report

"$PROGRAM" "$example" --print season > next.json
"$PROGRAM" < next.json > report
grep -qxF 'In all: cash $0.00, credit $0.00' report

example="$(dirname "$0")/../examples/transfer.json"
"$PROGRAM" "$example" > report
grep -qxF '    2027-01-23  trip day  transferred to wall-feb on 2027-02-06 with jo (thaw)' report

code=0
echo '{' | "$PROGRAM" > report 2> error || code=$?
[ "$code" = 1 ]
[ ! -s report ]
grep -q '^climbing-days: ' error

# Every write to /dev/full fails, as it would on a full disk.
code=0
"$PROGRAM" "$example" > /dev/full 2> error || code=$?
[ "$code" = 3 ]
grep -q '^climbing-days: the output is incomplete: ' error
