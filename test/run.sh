#!/bin/sh
# Runs the built program, $PROGRAM, on the README's example, a full disk and a closed pipe.
set -eu
examples=$(dirname "$0")/../examples

"$PROGRAM" "$examples/policy.json" "$examples/schools.csv" > report
grep -qxF 'Cap on gains: $237.3627 per student' report
grep -qxF 'Banksia Primary: $1,228,578, capped' report

# A report that can't be written mustn't look like a success.
if [ -c /dev/full ]; then
  code=0
  "$PROGRAM" "$examples/policy.json" "$examples/schools.csv" > /dev/full 2> err || code=$?
  [ "$code" = 3 ]
  grep -qF 'the report is incomplete' err
fi

# Nor must one that nobody is left to read, as after `| head`. That ends quietly.
python3 - "$PROGRAM" "$examples/policy.json" "$examples/schools.csv" <<'END'
import os, signal, subprocess, sys
reading, writing = os.pipe()
os.close(reading)
ran = subprocess.run(sys.argv[1:], stdout=writing, stderr=subprocess.PIPE)
assert (ran.returncode, ran.stderr) == (-signal.SIGPIPE, b""), ran  # A shell shows this as 141.
END
