#!/bin/sh
# Runs the built program on the example, as README.md does.
set -eu
example="$(dirname "$0")/../examples/thaw.json"

"$PROGRAM" "$example" > report
grep -qxF 'In all: cash $550.00, credit $210.00' report
grep -qxF '  weeping-wall, paid $550.00: rescued' report

"$PROGRAM" "$example" --print season > next.json
"$PROGRAM" < next.json > report
grep -qxF 'In all: cash $0.00, credit $0.00' report

code=0
echo '{' | "$PROGRAM" > report 2> error || code=$?
[ "$code" = 1 ]
[ ! -s report ]
grep -q '^climbing-days: ' error
