#!/bin/sh
# Takes the files in example/ through the built program, $PROGRAM, as README.md does.
set -eu
example=$(dirname "$0")/../example

"$PROGRAM" split filed "$example/filing.txt" --limit 300 > out
grep -q '3 parts to send' out
"$PROGRAM" ack filed "$example/acks.txt" > out
grep -q 'Ben Okafor (S2)' out
"$PROGRAM" follow-up filed "$example/corrections.txt" > out
[ "$(grep '^EMPLOYEE' filed/batch-2/part-0004.txt | cut -d'|' -f2 | tr '\n' ' ')" = 'S2 S4 ' ]

code=0
"$PROGRAM" status filed > out || code=$?
[ "$code" = 3 ]

# Acknowledgments may come through a pipe.
mkfifo answers
printf 'ACK|PAY26-%s|%s|ACCEPTED\nEND|0\n' 29115c56 2 3014d2a2 4 > answers &
"$PROGRAM" ack filed answers > out
"$PROGRAM" status filed > out

# A report that's lost is trouble with a file, since 1 would say that nothing was recorded.
if [ -c /dev/full ]; then
  code=0
  "$PROGRAM" ack filed "$example/acks.txt" > /dev/full 2> out || code=$?
  [ "$code" = 2 ]
  grep -q 'was carried out' out
fi

# Only the owner can read anybody's pay.
[ "$(ls -l filed/ledger filed/batch-*/* | cut -c1-10 | sort -u)" = '-rw-------' ]
[ "$(ls -ld filed/batch-* | cut -c1-10 | sort -u)" = 'drwx------' ]
