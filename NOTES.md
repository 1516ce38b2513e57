# Notes

## Rules that must always hold
1. An employee's statement is never split, and it's always sent under its own employer and period.
2. No part is larger than the limit.
3. Every record of a batch ends in the way that was chosen for that batch.
4. Every statement of the filing is sent once in the first batch, and the parts' totals add up to the
   source's, to the cent.
5. An error is blamed on the people whose records it points at, and on nobody else.
6. An answer counts only for the very part that it answered, and a statement that the receiver hasn't
   acknowledged is never taken to be accepted.
7. A statement that's accepted or unacknowledged is never withdrawn or sent again, even as a copy under
   another reference. That relies on exports keeping their references, and on a restored folder being
   brought up to date as README.md says.
8. A withdrawn reference is never sent again, or counted as accepted. In a restored folder, that relies
   on lost withdrawals being repeated.
9. The rows of `reconcile` add up to its total, to the cent. That's the total of `status`, and the sum
   of every employer's.
10. A batch that appears is exactly the ledger's, and a part that has been written never changes.
11. A crash, or a second run at the same time, never loses a part or hands one out twice. A batch with
    an answered part never appears again.
12. No command acts on a ledger that has no valid checksum.
13. No command acts on a ledger that the folder shows to be out of date, whether by a later batch or by
    a part, under its own name in its batch, with another submission than the ledger's.

## Other rules
These are the ones that neither SPEC.md nor README.md gives.

### Input
- Input may have blank lines and a byte-order mark.
- A filing's fields can't be blank or hold `|` or a control character. An error's code and message have
  to be UTF-8, but may be blank or hold control characters, and the message may hold `|`.
- Amounts may be negative. Whether a tax id, an amount or a period makes sense is the receiver's
  question, except that a period can't end before it starts.
- A filing may have two statements with one employer, period and tax id.
- `split` refuses a filing with no statements, and a folder that already has a ledger.
- A file for `follow-up` or `add` must have the filing's id and tax year.
- `ack` refuses an answer that's incomplete.
- `--line-ends` has to be in lower case. `withdraw` and `--employer` take an id as it's typed.

### Parts
- The limit counts every byte of a part, and a part may be exactly that large.
- A new part starts only when the next statement doesn't fit. If one can't fit in a part by itself, the
  whole batch is refused.
- Part numbers run on from one batch to the next.
- A header with no statements under it isn't sent, and nor is one that repeats the header in force.
- A part that's never acknowledged stays open for good, since the receiver may have it.

### Follow-ups and additions
- Nothing that's accepted is amended. If it has changed since, `follow-up` lists it as left out, as it
  does a reference that the folder has never had.
- `add` lists a known reference as left out if it differs from what was last sent. Both commands always
  list a withdrawn one.
- For the rules about names moving, a withdrawn reference counts as known, and as not rejected. If a
  follow-up is refused for a move that's a coincidence, leave out the statement that isn't rejected.
- A copy that's left out keeps its old employer, period and tax id, so no other correction may take them
  until it's withdrawn. It needn't fit the limit.
- If a copy is of several statements, the one whose reference was first sent is named.
- An added statement is then like any other, as if the filing had held it as it was added.
- A `follow-up` or an `add` with nothing to send makes no batch, keeps the old limit, and exits with 0.

### Withdrawals and reports
- A `withdraw` that's refused names the first reference that's unknown, accepted or unacknowledged.
  Otherwise it lists each reference once, in the order given, with its recorded reason.
- A reason is kept as it was typed. One that's only white space, of any script, is blank. Withdrawing
  again keeps the first reason and place.
- `ack` reports what the receiver said, so it still lists a withdrawn statement as rejected.
- `status` totals each statement as it was last sent, so corrected amounts replace the source's. It
  lists withdrawn statements in the order withdrawn.
- `reconcile` lists references in the order first sent, under the name last sent, and omits a
  reference's row whose four figures are all zero.
- `reconcile --employer` takes any id that a part has, even if nothing is left under it.

### The folder
- Only their owner can read the parts, and the ledger that `split` makes. A restored ledger keeps
  whatever file mode it was given.
- Anything that's named `batch-` and a number from 1 up, with no sign or leading zero, counts as a
  batch, even an empty folder or a file. A hidden `.unfinished-N` never does.
- A batch that isn't the ledger's is named before one that's later than the ledger. A byte-order mark
  doesn't hide its PART record.
- A part's file that's there and can't be read stops every command with 2, since it may be another's.
- Input that's wrong in itself is reported before a ledger that's damaged or out of date.
- A build from before `--line-ends` refuses a ledger that this one has saved.
