#!/bin/sh
# Restores backups of a folder in which a run of the built program, $PROGRAM, really failed to save.
set -eu
example=$(dirname "$0")/../example

expect_exit() {
  expected=$1
  shift
  code=0
  "$@" > out 2>&1 || code=$?
  [ "$code" = "$expected" ] || { echo "$* exited with $code"; cat out; exit 1; }
}

# A part fits in 512 bytes, and the ledger doesn't.
fail_to_save() {
  if sh -c 'ulimit -f 1; "$@"' sh "$PROGRAM" follow-up filed "$example/corrections.txt" "$@" 2> out
  then
    exit 1
  fi
  [ -f filed/.unfinished-2/part-0004.txt ]
}

"$PROGRAM" split filed "$example/filing.txt" --limit 300 > out
"$PROGRAM" ack filed "$example/acks.txt" > out
cp filed/ledger older

# The backup is copied over one that caught the failed run.
fail_to_save
cp -a filed/. backup
"$PROGRAM" follow-up filed "$example/corrections.txt" > out
cp -a filed/. backup
rm -r filed
cp -a backup filed
expect_exit 3 "$PROGRAM" status filed
mv filed/batch-2 sent
expect_exit 3 "$PROGRAM" status filed
[ ! -e filed/batch-2 ]

# An older ledger makes batch 2 in another way, and can't save.
cp filed/ledger newer
cp older filed/ledger
fail_to_save --line-ends crlf --limit 400
cp newer filed/ledger
expect_exit 3 "$PROGRAM" status filed
[ ! -e filed/batch-2 ]

# This time it can.
cp older filed/ledger
"$PROGRAM" follow-up filed "$example/corrections.txt" --line-ends crlf --limit 400 > out
cp newer filed/ledger
expect_exit 2 "$PROGRAM" status filed
grep -q batch-2 out

# A pipe under a part's name is another kind of file, and nobody waits for it.
rm filed/batch-2/part-0004.txt
mkfifo filed/batch-2/part-0004.txt
expect_exit 3 timeout 60 "$PROGRAM" status filed
