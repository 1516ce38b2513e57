# Notes

## Open questions
- Should a hidden `.unfinished-N` count as a later batch? Here it never does, since it was never handed
  out. But if N is two or more past the ledger's last, it does suggest that the ledger is an older
  copy. That matters only if the batches between have been moved away.

## Rules that must always hold
1. An employee's statement is never split, and it's always sent under its own employer and period.
2. No part is larger than the limit.
3. Every statement is sent once in the first batch, and the parts' totals add up to the source's, to
   the cent.
4. An error is blamed on the people whose records it points at, and on nobody else.
5. A statement that the receiver has accepted is never sent again. That relies on exports keeping their
   references, and on a restored folder being brought up to date as README.md says.
6. A statement that the receiver hasn't acknowledged is never taken to be accepted.
7. A crash, or a second run at the same time, never loses a part or hands one out twice.
8. No command acts on a ledger that has no valid checksum.
9. An answer counts only for the very part that it answered.
10. No command acts on a ledger that the folder shows to be out of date.

## Other rules
- The limit counts every byte of a part, whose lines end with LF. A part may be exactly that large.
- Statements keep the order of their file, and a new part starts only when the next one doesn't fit.
- If a statement can't fit in a part by itself, the whole batch is refused.
- Part numbers run on from one batch to the next.
- `split` refuses a filing with no statements, and a folder that already has a ledger.
- A filing may have two statements with one employer, period and tax id.
- A header with no statements under it isn't sent, and nor is one that repeats the header in force.
- Input may have blank lines, CR LF and a byte-order mark.
- A filing's fields can't be blank or hold `|` or a control character, and an id can't begin or end
  with a space. An error's message may hold anything.
- Amounts may be negative. Whether a tax id, an amount or a period makes sense is the receiver's
  question, except that a period can't end before it starts.
- `ack` records all of its files or none. It refuses an answer that's incomplete, that gives another
  submission than its part's, or that names a part or a position that doesn't exist. A repeated answer
  changes nothing.
- A part's answer is final, since a follow-up may have relied on it.
- A part that's never acknowledged stays open for good. The receiver may have it, so its statements
  never go into a follow-up.
- Nothing that's accepted is amended. If it has changed since, it's listed as left out, and isn't sent.
- Nothing is withdrawn, so a rejected statement that should never have been filed stays rejected.
- A follow-up that an earlier build wrote carries the first batch's submission, and is answered under
  that. Earlier builds refuse a ledger that this one has saved.
- Corrections must have the filing's id and tax year. A reference that the filing doesn't have is
  listed as left out.
- A follow-up is refused if a correction changes a statement's employer, period or tax id so that all
  three are another statement's, since that suggests that the references were renumbered. It's
  allowed if the two shared all three in the filing, and the correction keeps its name.
- It's also refused if a correction changes a statement into a copy, but for the reference, of one
  that's accepted or unacknowledged.
- It's refused too if its file shows a name leaving a rejected reference for one that isn't rejected,
  or the other way round. If that's a coincidence, leave out the statement that isn't rejected.
- A follow-up with nothing to send makes no batch, keeps the old limit and exits with 0.
- `status` totals each statement as it was last sent, so corrected amounts replace the source's.
- Anything that's named `batch-` and a number from 1 up, with no sign or leading zero, counts as a
  batch, even an empty folder or a file.
- Any command finishes a batch that an interrupted run had saved, and a batch is never written twice.
- A command reads all of its input before it locks the folder, so a slow pipe holds up no other run.
  Input that's wrong in itself is therefore reported before a ledger that's damaged or out of date.
- Only their owner can read the ledger and the parts.
