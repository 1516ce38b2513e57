# Payroll Submission Divider

This program is for a payroll provider that has to send its year-end statements through a gateway that
limits the size of a message. It divides the filing into parts that fit, each with its own employer and
period headers and its own totals. The receiver answers with nothing but part numbers and record
positions, so the program names the employees that those point at. It then prepares a follow-up of just
their corrected statements. It only writes files, and sending them is up to you.

## An example
Build the program with `stet build`, which writes tmp/main. Then run these commands from the project's
top. To start again, remove tmp/filed.

First, divide a filing of five people into parts of at most 300 bytes:

    $ tmp/main split tmp/filed example/filing.txt --limit 300
    Submission PAY26-29115c56: 3 parts to send
    part                   bytes  statements      wages  withheld   details
    batch-1/part-0001.txt    245           2  100250.50  14700.25   2600.00
    batch-1/part-0002.txt    212           1   61000.75   9950.10   4250.00
    batch-1/part-0003.txt    266           2   29900.20   2610.40   3300.15
    total                                  5  191151.45  27260.75  10150.15

The parts that one command writes are a **batch**, and these are in tmp/filed/batch-1/. Beside them is
the **ledger**, the file in which the program records every part and every answer.

Send the parts, and record the receiver's acknowledgments as they come:

    $ tmp/main ack tmp/filed example/acks.txt
    Part 1: 1 accepted, 1 rejected
      Ben Okafor (S2), Acme Tools, 2026-01-01 to 2026-12-31
        part 1, record 6 (EMPLOYEE): E12 tax id is not valid
    Part 3: 1 accepted, 1 rejected
      Di Moreau (S4), Bolt Café, 2026-01-01 to 2026-06-30
        part 3, record 5 (DETAIL TIPS): E40 tips are more than were reported

S2 and S4 are **references**, which the filing gives to its statements. Correct those two statements,
and make a follow-up of them:

    $ tmp/main follow-up tmp/filed example/corrections.txt
    Submission PAY26-3014d2a2: 1 part to send
    part                   bytes  statements     wages  withheld  details
    batch-2/part-0004.txt    293           2  62350.50   8110.65   330.15
    total                                  2  62350.50   8110.65   330.15
    Still rejected: 0 statements

Send that part too. Once it and part 2 are accepted, the filing is finished:

    $ tmp/main ack tmp/filed example/last_acks.txt
    Part 2: 1 accepted, 0 rejected
    Part 4: 2 accepted, 0 rejected
    $ tmp/main status tmp/filed
    Submission PAY26-29115c56
    standing        statements      wages  withheld  details
    accepted                 5  191151.45  27260.75  7180.15
    rejected                 0       0.00      0.00     0.00
    unacknowledged           0       0.00      0.00     0.00
    total                    5  191151.45  27260.75  7180.15

The total of the details is no longer the source's, and `reconcile` says why:

    $ tmp/main reconcile tmp/filed
    Submission PAY26-29115c56
    change                    statements      wages  withheld   details
    source                             5  191151.45  27260.75  10150.15
    corrected Di Moreau (S4)           0       0.00      0.00  -2970.00
    total                              5  191151.45  27260.75   7180.15

## Commands
| Command | What it does |
|-|-|
| `split FOLDER FILING --limit BYTES` | Writes the parts to FOLDER/batch-1/, and starts FOLDER/ledger. `--line-ends` is `lf`, the default, or `crlf`. |
| `ack FOLDER FILE...` | Records acknowledgments, and names the people who were rejected. |
| `follow-up FOLDER CORRECTIONS` | Writes the rejected statements that have changed to the next batch. `--unchanged` adds those that haven't, as when a whole part was rejected. `--limit` sets a new limit, and `--line-ends` new line ends. |
| `add FOLDER FILE` | Writes the statements whose references are new to the next batch. `--limit` sets a new limit, and `--line-ends` new line ends. |
| `withdraw FOLDER REFERENCE... --reason TEXT` | Gives up on rejected statements, for good. |
| `status FOLDER` | Lists what's rejected, unacknowledged or withdrawn, with totals for all but the withdrawn. |
| `reconcile FOLDER` | Explains the way from the source's totals to today's. `--employer ID` counts only what was sent under that id. |

Use one folder for each filing. You may move parts away once they're sent, but keep the ledger.

The exit code is 1 if the input was refused, and then nothing is recorded. It's 2 for a wrong command
line, or for trouble with a file, such as a ledger that's damaged or has no checksum. `status` exits
with 3 until every statement is accepted or withdrawn.

## Formats
Files are UTF-8, with one record on each line and `|` between fields. Input may end its lines with
LF or CR LF. Amounts are written as `1250.00`, and dates as `2026-12-31`.

A **filing** looks like this, and so do **corrections** and a file for `add`, which may hold a few
statements or all:

    FILING|id|tax year
    EMPLOYER|id|name
    PERIOD|first day|last day
    EMPLOYEE|reference|tax id|name|wages|withheld
    DETAIL|code|amount
    TOTAL|statements|wages|withheld|details

A statement is an EMPLOYEE and any DETAILs after it. It belongs to the last EMPLOYER and PERIOD, and
each EMPLOYER needs a PERIOD of its own. The reference is unique in the filing, and is how a
correction finds its statement, so it has to stay the same in every export, and anything else can be
corrected. TOTAL comes last, and has to match.

No id, reference or DETAIL code may begin or end with white space of any script, U+200B to U+200D,
U+2060 or U+FEFF.

A **part** is the same, but begins with `PART|submission|part|tax year`. Each batch has its own
submission, which is the filing's id, a hyphen and a stamp. The first batch's stamp differs for
another draft of the filing, another limit or other line ends. A later batch's is the first eight hex
digits of the SHA-256 of its parts, joined in order, as they would read under the first batch's
submission, with their own line ends. `status` shows the first batch's.

An **acknowledgment** answers one part, and has to give the submission in that part's PART record. A
file may have several, for any batches:

    ACK|submission|part|verdict
    ERROR|position|code|message
    END|number of errors

The verdict is ACCEPTED, with no errors; PARTIAL, which accepts the statements that no error affects;
or REJECTED, which accepts none. Position 1 is the PART record. An error in an EMPLOYEE or a DETAIL
affects that statement, one in an EMPLOYER or a PERIOD affects the statements under that record, and
one in PART or TOTAL affects the whole part.

`ack` records all of its answers or none. It refuses one that names a part or a position that doesn't
exist. A part's answer is final, so repeating it changes nothing, and a different one is refused.

## Sending corrections
Give `follow-up` just the corrected statements, or a whole new export of the filing. It sends only
statements that stand rejected, and only those that have changed, unless you add `--unchanged`.

**Always resend from the latest export.** If a correction was rejected, an older export undoes it with
no warning, since the old statement then looks like a new correction.

An export has to keep its references. `follow-up` refuses the whole file if they seem to have been
renumbered, which is in these three cases:

- A correction changes a statement's employer id, period or tax id, so that all three are those of
  another statement that isn't withdrawn. That's allowed only if the two shared all three as they were
  first sent, and the correction keeps its name.
- A correction changes a statement into a copy of an accepted or unacknowledged one, as that one was
  last sent.
- The file shows a name leaving a rejected reference for one that isn't rejected, or the other way round.

So **a tax id that was accepted on somebody else's statement can't later be given to its owner in that
employer and period.** `follow-up` refuses it even if the export corrects both people, and `add` refuses
it too.

### Duplicates
`follow-up` leaves out a rejected statement that's the same, but for its reference, as an accepted or
unacknowledged one, either as that one was last sent or as the file gives it. `--unchanged` makes no
difference. It's listed as "a copy of statement S1", and stays rejected, so **withdraw it**:

    tmp/main withdraw FOLDER S6 --reason 'duplicate of S1'

If the other is unacknowledged, wait for its answer first. Don't rely on this rule in place of
withdrawing, since it finds only an exact copy, with the same employer, period, tax id, name, amounts
and details, in the same order. It misses these cases:

- A duplicate that differs in anything goes. That includes one that has changed, as when its employer
  is renamed, in a file that doesn't have the other with the same change.
- Two identical statements that both stand rejected, as when their part was rejected whole, both go if
  one file has both.

`add` has its own rules, below. It compares a new statement with the others only as they were last sent.

## Closing a filing
Withdraw a rejected statement that should never have been filed. Its reference is never sent again, it
no longer blocks another's correction as a duplicate or a copy, and it leaves the totals.

To undo a withdrawal that was a mistake, give the statement a new reference and `add` it. It's then a
new statement, under the rules below, and the old reference stays withdrawn. So **a withdrawal can't be
undone for somebody who shares a placeholder tax id in their employer and period,** since `add` refuses
them while the other statement has that id.

Use `add` for somebody who was left out. Its file may be a whole export, since it never sends a known
reference. A new statement is refused, with its whole file, if it seems to be somebody who has gone
already:

- It has the employer id, period and tax id of a statement in the folder that isn't withdrawn. So **a
  late statement can't share even a placeholder tax id with an earlier one in its employer and
  period**, though new statements in one file may.
- It has the name that a known reference was last sent with, and the file gives that reference another.

Between "source" and "total", `reconcile` has up to three rows for a reference. "added" is the
statement as it was added, "corrected" is as last sent less as first sent, and "withdrawn" is minus the
statement as last sent. With `--employer`, one that was corrected to another employer is -1 for the
first and 1 for the second.

## Line ends
If the gateway wants CR LF, give `split`, `follow-up` or `add` the option `--line-ends crlf`. Every
record of the new batch then ends that way, including PART and TOTAL. Each CR counts toward the limit
and in the table's "bytes". Reports always have LF.

The folder keeps the choice until a `follow-up` or an `add` makes a batch with another. A command that's
refused, or has nothing to send, keeps the old one.

A part that has been written never changes, and other line ends don't make a statement a changed one.
So if parts were rejected for their line ends, record the answers and then resend the latest export:

    tmp/main follow-up FOLDER LATEST_EXPORT --unchanged --line-ends crlf

## Restoring a backup
If the folder has a batch that's later than its ledger's last, or a batch and no ledger, every command
names the earliest such batch, changes nothing and exits with 2. Only names like `batch-2` count, and
not `batch-2.zip` or `batch-2-sent`.

Beyond that, a restored folder can't know what was sent or withdrawn since the backup, and a batch from
it may hold statements that the receiver already has, or that were withdrawn. To recover:

1. Move any later batches out of the folder, and keep them as a record of what has gone.
2. Repeat the lost commands in their order, with the same files and options. That includes `withdraw`.
   Each `follow-up` or `add` gives the same bytes as before, and takes the answers that you already
   have.
3. Don't send again a remade part that had already gone.

A batch that comes out differently gets another submission, so `ack` refuses the old answers to
its part numbers. If a lost follow-up was made by an earlier build, and so carried the first batch's
submission, repeat the commands up to that one with that build.

### A batch that isn't the ledger's
After a restore, two ledgers may each have made a batch with one number. If a part's file, under its own
name in its batch, begins with a PART record that gives another submission than the ledger has for that
part, every command names the earliest such batch, changes nothing and exits with 2. Find out from the
receiver which of the two batches has gone, and then:

- **If the folder's batch was never sent,** move it out of the folder, and don't send it. If the
  ledger's wasn't sent either and you don't have it, restore the ledger from before it, and make it
  again.
- **If only the folder's was sent,** put back the ledger that made it. Failing that, restore an earlier
  one and follow the three steps above.
- **If both were sent,** move the folder's out and keep it. The ledger can't take its answers, so keep
  its statements out of every file for `follow-up` and `add`, unless the receiver has rejected them.
  Withdraw any that it accepted and that the ledger has as rejected. The totals then leave those out.
  If it accepted somebody from both, only the receiver can put that right.

Only that record is compared. Parts that were moved away or given other line ends stop nothing, and nor
do links or other files, including a part whose number the ledger has in another batch, or not at all.
So another ledger's batch can go unnoticed once its first parts are moved away. So can a follow-up from
a build that gave every batch the first one's submission.

### Hidden batches
A batch is written as `.unfinished-N`, and renamed once the ledger is saved. After a crash in between,
the next command renames it. A backup can keep such a folder too, but it never appears if `batch-N` is
there or any of its parts has been answered. The first command removes such a copy of the last batch.

Nor does it appear unless it holds the ledger's last batch, whole and byte for byte, and no other file.
Otherwise it's left alone, and commands work as usual. Don't send anything from it. If `status` lists a
batch that you know never appeared, restore the ledger from before that batch, and make it again.

**A restored folder can't show that a batch has gone if it was moved away and has no recorded answer.**
Its hidden copy then appears again. So after a restore, run `status` before you move anything, and don't
send a part that you've sent already. A backup that replaces the last one, and isn't copied over it, is
much less likely to have a hidden batch.

## Folders from earlier builds
A folder from before `--line-ends` has `lf`. An early build gave its follow-ups the first batch's
submission, and those parts are answered under that.

An earlier build may have taken an id with an invisible space at one end. Its folder still opens:

- If a statement with such a reference is rejected, withdraw it by that exact reference, and `add` it
  under a clean one.
- If it's accepted or unacknowledged, **keep it out of any file for `add`**. With its reference and its
  tax id or employer id cleaned, it would pass for a new person.
- If it's the filing's own id, files that give it are refused, so finish with the earlier build.

## What's proved, and what's tested
The proofs begin once a file has been read into statements or answers, and end before anything is
printed or written to a part's file. They cover the commands that don't panic or run out of memory.

They go by what the ledger records, so they know nothing of what a restored backup has lost. They also
compare ids and names exactly, so two that differ by an invisible character count as different.

This is proved of the parts:
- Each statement of a batch goes into exactly one part, whole and in order, and the last EMPLOYER and
  PERIOD before it are its own. No batch has a reference twice.
- No part's text is longer than the limit that its batch was given, and a batch is refused for size
  only if a statement doesn't fit in a part by itself.
- Every record of a batch, including PART and TOTAL, has the line ends that the batch was given, and
  the ledger keeps that choice. Recording an answer or a withdrawal doesn't change it.
- Each part's totals are those of its statements, and the parts' totals add up to the batch's, to
  the cent.

This is proved of the answers:
- The ledger takes an answer exactly when it gives the number and the submission of a part, and either
  repeats that part's answer, or is its first and names only records that the part has.
- The number and the submission that the ledger keeps for a new part are those in its PART record.
- A statement counts as accepted exactly when its part has an acknowledgment that isn't REJECTED and
  has no error that affects it. Every record of a part affects somebody, and one person's records
  never affect another.
- `status` exits with 0 only if every statement that isn't withdrawn has been accepted, as it was or as
  corrected, and with 3 only if a part is unacknowledged, or a statement is rejected and not withdrawn.
- The totals that are worked out for `status` count each reference once, under its standing, and a
  withdrawn one not at all.

This is proved of a follow-up:
- The statements chosen for it are exactly the corrections that differ from the rejected statement
  that was last sent, or with `--unchanged`, all whose statement stands rejected, less the copies
  under "Duplicates".
- It has no reference that was ever accepted, is withdrawn or is in an unacknowledged part.
- No correction in it makes two statements newly share an employer id, period and tax id, unless the
  other is withdrawn, or the two shared all three as first sent and the corrected one keeps its name.
- It has no copy of a statement that was accepted or unacknowledged before it, and nor has a batch from
  `add`. It's refused if a correction changes a statement into a copy of one as that was last sent.
- It's refused if its file shows a name moving between a rejected reference and one that isn't.
- Corrections are refused as duplicated or renumbered only in those cases, which count the copies both
  as sent and as left out. A statement that was both renumbered and changed can still get through, if
  its file shows no name moving, so an export must keep its references.

This is proved of `add`:
- The statements chosen are exactly those whose references no part has, in their order.
- They're refused as duplicated or renumbered in exactly the two cases under "Closing a filing".

This is proved of a withdrawal:
- The ledger takes it exactly when every reference stands rejected or is withdrawn already, and records
  the reason for just those that are newly withdrawn. A withdrawal that's refused records nothing.
- The receiver has rejected a withdrawn statement every time that it was sent, and no later batch,
  answer or withdrawal changes that. So its reference is never sent again, or counted as accepted.

This is proved of the figures that are worked out for `reconcile`:
- The source and the changes add up to the total, in all four columns, for one employer or for all.
- The total is that of `status`, and the sum of every employer's.

This is proved of the ledger:
- Between loading the ledger and saving it, no command changes or drops a statement, a submission, an
  acknowledgment or a withdrawal that it already had.
- A ledger's bytes read back as the same ledger, and are refused if any one of them has changed.
- A ledger is loaded only from a file that has a valid checksum.
- No ledger is loaded, and no interrupted run is finished, if the folder has a batch later than the
  ledger's last. Nor does a folder with a batch and no ledger pass for a new one.
- Nor is one loaded, or a run finished, until every part's file has been looked for, and none was found
  to give another submission than the ledger's. Opening the file and reading that from it is only
  tested.
- A new batch appears as `batch-N` only after its files are synced and the ledger is saved.
- A hidden batch that a command finds appears only if none of its parts has been answered, each has just
  been read and has the bytes that the ledger gives it, and its folder has no more files than that.
- No command reads an input file once it has locked the folder.

The ledger's checksum is checked on every run. It's a CRC-32, which misses about one in four billion
cases of wider damage. It can't show that a ledger was forged or is an older copy.

The rest is only tested:
- The three kinds of input are read rightly. That includes that no field of a filing can end a record,
  and that no id has a space at either end.
- Each record is spelled rightly, and each part reaches its file, which never changes once it's written.
- Everything that's printed is right, including which error is listed under which person, and which
  statement is named for a copy.
- `reconcile` takes its source from the first batch, divides the rest rightly among its rows, puts them
  in order, and refuses an employer id that no part has.
- `withdraw` refuses a reason that's blank or has a control character, and withdrawals keep their order.
- Each command joins the proved steps up. It passes its options on, sends what was chosen, keeps a new
  limit and refuses a damaged ledger, and `ack` records all of its answers or none.
- What a command records reaches the ledger's file, and is what the next command loads.
- A command uses the folder's line ends if it's given none. One that's refused, or has nothing to send,
  keeps the old choice.
- The stamps are worked out as "Formats" says, so an answer from before a restore is taken only for a
  part with the same bytes. Two different batches get one stamp about once in four billion times.
- The right batch is named when one is later than the ledger or isn't the ledger's, and no other name or
  file stops a command.
- The program recovers from a kill, a power loss or a failing disk, and the interrupted batch does
  appear. Two runs at the same time act as if one came after the other.
- A hidden copy of a batch that has appeared is removed.

Generated histories are compared with a separate model, for the exact text of every part and each
line that a command prints. They have repeated and contradictory answers, answers under another
batch's submission, new limits and line ends, partial corrections, shared tax ids, duplicates,
renumbered references, additions, withdrawals and interrupted batches.

## Large filings
The whole filing is held in memory. With a million statements, the slowest command took about 4
seconds and 1.2 GB, or 6 to 8 seconds and 2 GB to correct the employer of every one. Adding a million
more took 7 seconds and 1.8 GB, and reconciling those 3 seconds and 1.3 GB. Every command opens
each part that's still in the folder, which took half a second for 120,000.

An error in a header is listed under every person beneath it, so many such errors make a huge report.
With 5,000 errors on the EMPLOYER of 5,000 statements, `ack` and `status` each printed 2 GB.
