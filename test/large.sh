#!/bin/sh
# Takes a large filing through each command of the built program, $PROGRAM, and checks the parts
# with awk. Every tenth statement is rejected and then corrected. Then as many again are added,
# and every tenth of those is rejected and withdrawn. Only the first batch has LF, unless
# LINE_ENDS gives it CR LF too.
set -eu
count=${STATEMENTS:-200000}
limit=${LIMIT:-65536}
line_ends=${LINE_ENDS:-lf}

# Writes a version of the filing, with this many statements. Each version has other names.
export_filing() {
  awk -v version="$1" -v count="$2" '
    function amount(cents) { return sprintf("%.0f.%02d", int(cents / 100), cents % 100) }
    BEGIN {
      print "FILING|LARGE|2026"
      for (i = 0; i < count; i++) {
        if (i % 700 == 0) print "EMPLOYER|" i "|Employer " i "\nPERIOD|2026-01-01|2026-12-31"
        cents = (i * 7919) % 20000000
        wages += cents
        print "EMPLOYEE|" i "|T" i "|Person " i " v" version "|" amount(cents) "|1.01"
        for (d = 0; d < i % 3; d++) { print "DETAIL|D" d "|0.33"; details += 33 }
      }
      print "TOTAL|" count "|" amount(wages) "|" amount(count * 101) "|" amount(details)
    }'
}

read_raw_parts() { find "filed/batch-$1" -type f | sort -t- -k3n | xargs cat; }
read_parts() { read_raw_parts "$1" | tr -d '\r'; }

# Checks that a batch's parts are within the limit, and that every record has these line ends.
check_batch() {
  [ -z "$(find "filed/batch-$1" -type f -size +"$limit"c)" ]
  [ "$(read_raw_parts "$1" | awk '{ print /\r$/ ? "crlf" : "lf" }' | sort -u)" = "$2" ]
}

add_totals() {
  awk -F'|' '
    $1 == "TOTAL" { gsub(/\./, ""); for (i = 2; i <= 5; i++) sum[i] += $i }
    END { printf "%.0f %.0f %.0f %.0f\n", sum[2], sum[3], sum[4], sum[5] }'
}

# Answers each part, with an error for each statement that's a multiple of ten in version 1.
answer() {
  awk -F'|' '
    $1 == "PART" { head = "ACK|" $2 "|" $3; position = 0; errors = 0 }
    { position++ }
    $1 == "EMPLOYEE" && $2 % 10 == 0 && $4 ~ /v1$/ { at[++errors] = position }
    $1 == "TOTAL" {
      print head (errors ? "|PARTIAL" : "|ACCEPTED")
      for (i = 1; i <= errors; i++) print "ERROR|" at[i] "|E1|wrong name"
      print "END|" errors
    }'
}

export_filing 1 "$count" > filing
"$PROGRAM" split filed filing --limit "$limit" --line-ends "$line_ends" > out
mv filed/batch-1 filed/.unfinished-1  # As if split had been killed, so the next command finishes it.
"$PROGRAM" reconcile filed > out
check_batch 1 "$line_ends"
[ "$(read_parts 1 | add_totals)" = "$(add_totals < filing)" ]
[ "$(read_parts 1 | grep -E '^(EMPLOYEE|DETAIL)' | cksum)" \
  = "$(grep -E '^(EMPLOYEE|DETAIL)' filing | cksum)" ]

read_parts 1 | answer > acks
"$PROGRAM" ack filed acks > out
rejected=$(awk -v count="$count" 'BEGIN { for (i = 0; i < count; i += 10) print i }' | cksum)
[ "$(awk '$1 == "Person" { print $2 }' out | cksum)" = "$rejected" ]

export_filing 2 "$count" > corrected
"$PROGRAM" follow-up filed corrected --line-ends crlf > out
check_batch 2 crlf
[ "$(read_parts 2 | grep '^EMPLOYEE' | cut -d'|' -f2 | cksum)" = "$rejected" ]

read_parts 2 | answer > acks
"$PROGRAM" ack filed acks > out
"$PROGRAM" status filed > out
grep -q "^accepted  *$count " out

export_filing 1 $((2 * count)) > late
"$PROGRAM" add filed late > out
check_batch 3 crlf
[ "$(read_parts 3 | grep -c '^EMPLOYEE')" = "$count" ]
[ "$(grep -c "isn't new" out)" = $((count / 10)) ]

read_parts 3 | answer > acks
"$PROGRAM" ack filed acks > out
awk '$1 == "Person" { print $2 }' out | xargs "$PROGRAM" withdraw filed --reason late > withdrawn
"$PROGRAM" status filed > status
[ "$(grep -c ': late$' status)" = $((count / 10)) ]

# Adds up the four figures of the rows that it reads.
add_rows() { awk '{ print "TOTAL|" $(NF - 3) "|" $(NF - 2) "|" $(NF - 1) "|" $NF }' | add_totals; }

"$PROGRAM" reconcile filed > out
[ "$(grep '^source' out | add_rows)" = "$(add_totals < filing)" ]
[ "$(sed '1,2d;$d' out | add_rows)" = "$(tail -n 1 status | add_rows)" ]
[ "$(tail -n 1 out | add_rows)" = "$(tail -n 1 status | add_rows)" ]
