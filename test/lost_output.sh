#!/bin/sh
# A report that can't be written isn't mistaken for a verdict.
set -eu

if [ ! -w /dev/full ]; then
  echo 'there is no /dev/full to write to' > "$SKIP_FILE"
  exit 0
fi

code=0
printf 'source depot\ntolerate 0\n' | "$PROGRAM" - > /dev/full 2> error || code=$?
test "$code" = 3 && grep -q 'output was lost' error \
  || { echo "Expected exit code 3 for lost output, but got $code: $(cat error)"; exit 1; }
