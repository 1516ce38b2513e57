#!/bin/sh
# A command that's waiting for its input mustn't hold the folder, since whatever writes that input
# may need it, as in `status filed | fetch-answers | ack filed /dev/stdin`.
set -eu
example=$(dirname "$0")/../example
mkfifo pipe

# Runs a command that reads the pipe. Once it has opened that, runs status, and only then feeds it.
feed_after_status() {
  input=$1
  shift
  timeout 60 "$PROGRAM" "$@" > out &
  code=0
  {
    timeout 20 "$PROGRAM" status filed > status || code=$?
    cat "$input"
  } > pipe
  wait $!
  [ "$code" = 3 ] || { echo "status exited with $code while $1 waited for its input"; exit 1; }
}

"$PROGRAM" split filed "$example/filing.txt" --limit 300 > out
feed_after_status "$example/acks.txt" ack filed pipe
grep -q 'Ben Okafor (S2)' out
feed_after_status "$example/corrections.txt" follow-up filed pipe
grep -q 'batch-2/part-0004.txt' out
feed_after_status "$example/corrections.txt" add filed pipe
grep -q 'No new parts' out
