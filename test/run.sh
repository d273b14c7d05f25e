#!/bin/sh
# Runs the built program, $PROGRAM, on the samples.
set -eu
samples=$(dirname "$0")/../samples

"$PROGRAM" "$samples/fee.asm" "$samples/fee.cases" > report
grep -Eq '^ +10 +min fee, fee, 2500 +min fee, fee, 2501 +capped +printed 2501, not 2500$' report

"$PROGRAM" "$samples/statement.asm" "$samples/statement.cases" --verify > report
grep -Eq '^Mutants +1,308$' report
grep -Eq '^Caught +1,142 ' report

code=0
"$PROGRAM" "$samples/fee.asm" "$samples/fee.cases" > /dev/full 2> errors || code=$?
[ "$code" = 3 ]
grep -q 'the report is incomplete' errors

code=0
"$PROGRAM" "$samples/fee.asm" "$samples/fee.cases" --suggest 9 > /dev/full 2> errors || code=$?
[ "$code" = 3 ]
grep -q 'the report is incomplete' errors

# The report is larger than a pipe holds, and nothing reads it.
{ "$PROGRAM" "$samples/statement.asm" "$samples/statement.cases" || echo $? > code; } 2> errors | true
[ "$(cat code)" = 141 ]
[ ! -s errors ]
