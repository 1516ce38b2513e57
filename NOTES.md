# Notes

## Open questions
- Should a follow-up send only one of two identical statements that both stand rejected? It sends
  both, since neither is accepted or unacknowledged.
- Should a folder whose own filing id has an invisible space at one end still take files? It opens, but
  every file that gives such an id is refused, so README.md says to finish it with the earlier build.

## Rules that must always hold
1. An employee's statement is never split, and it's always sent under its own employer and period.
2. No part is larger than the limit.
3. Every statement of the filing is sent once in the first batch, and the parts' totals add up to the
   source's, to the cent.
4. An error is blamed on the people whose records it points at, and on nobody else.
5. A statement that the receiver has accepted is never sent again. That relies on exports keeping their
   references, and on a restored folder being brought up to date as README.md says.
6. A statement that the receiver hasn't acknowledged is never taken to be accepted.
7. A crash, or a second run at the same time, never loses a part or hands one out twice.
8. No command acts on a ledger that has no valid checksum.
9. An answer counts only for the very part that it answered.
10. No command acts on a ledger that the folder shows to be out of date.
11. A withdrawn reference is never sent again, or counted as accepted. In a restored folder, that
    relies on lost withdrawals being repeated.
12. Nothing that's accepted or unacknowledged is withdrawn or sent again.
13. The rows of `reconcile` add up to its total, to the cent. That's the total of `status`, and the sum
    of every employer's.
14. Every record of a batch ends in the way that was chosen for that batch.
15. A part that has been written never changes.
16. Where `crlf` is never chosen, having that choice changes no part or report by a byte.
17. No follow-up sends a copy of a statement that's accepted or unacknowledged.
18. A batch that appears is exactly the ledger's, and one with an answered part never appears again.
19. No command acts on a folder that holds a part, under its own name in its batch, with another
    submission than the ledger's.

## Other rules
- The limit counts every byte of a part, including each CR and LF. A part may be exactly that large.
- `--line-ends` is `lf` or `crlf`, in lower case. A folder starts with `lf` unless `split` is told
  otherwise, and keeps the choice of its last batch. A change of line ends changes no statement.
- The first batch's stamp differs between `lf` and `crlf`, since they may divide differently (rule 9).
- Statements keep the order of their file, and a new part starts only when the next one doesn't fit.
- If a statement can't fit in a part by itself, the whole batch is refused.
- Part numbers run on from one batch to the next.
- `split` refuses a filing with no statements, and a folder that already has a ledger.
- A filing may have two statements with one employer, period and tax id.
- A header with no statements under it isn't sent, and nor is one that repeats the header in force.
- Input may have blank lines, CR LF and a byte-order mark.
- A filing's fields can't be blank or hold `|` or a control character. An error's code and message may
  hold anything, and `withdraw` and `--employer` take an id as it's typed.
- Amounts may be negative. Whether a tax id, an amount or a period makes sense is the receiver's
  question, except that a period can't end before it starts.
- `ack` records all of its files or none. It refuses an answer that's incomplete, that gives another
  submission than its part's, or that names a part or a position that doesn't exist. A repeated answer
  changes nothing.
- A part's answer is final, since a follow-up may have relied on it.
- A part that's never acknowledged stays open for good. The receiver may have it, so its statements
  never go into a follow-up.
- Nothing that's accepted is amended. If it has changed since, it's listed as left out, and isn't sent.
- `withdraw` takes all of its references or none, and names the first that's unknown, accepted or
  unacknowledged. It lists each reference once, in the order given, with its recorded reason.
- A reason is kept as it was typed. One that's only white space, of any script, is blank. Withdrawing
  again keeps the first reason and place.
- A withdrawn reference in a file for `follow-up` or `add` is always listed as left out.
- A withdrawn statement that comes back under a new reference is new, and `add` sends it.
- A withdrawn statement blocks no correction as a duplicate or a copy. For the rule about names moving,
  it counts as not rejected.
- `ack` reports what the receiver said, so it still lists a withdrawn statement as rejected.
- A follow-up that an earlier build wrote carries the first batch's submission, and is answered under
  that. Earlier builds refuse a ledger that this one has saved.
- A file for `follow-up` or `add` must have the filing's id and tax year. `follow-up` lists a reference
  that the folder has never had as left out.
- A follow-up is refused if a correction changes a statement's employer, period or tax id so that all
  three are another statement's, since that suggests that the references were renumbered. It's
  allowed if the two shared all three as they were first sent, and the correction keeps its name.
- It's also refused if a correction changes a statement into a copy, but for the reference, of one
  that's accepted or unacknowledged, as that was last sent.
- It's refused too if its file shows a name leaving a rejected reference for one that isn't rejected,
  or the other way round. If that's a coincidence, leave out the statement that isn't rejected.
- Those three refusals count a correction that would be left out as a copy. Such a copy also keeps its
  old employer, period and tax id, so no other correction may take them until it's withdrawn. It needn't
  fit the limit.
- If a copy is of several statements, the one whose reference was first sent is named.
- `add` never sends a known reference, and lists it as left out if it differs from what was last sent.
- `add` compares a new statement with the others as they were last sent. A name that leaves a
  withdrawn reference for a new one refuses the file too.
- An added statement is then like any other, as if the filing had held it as it was added.
- A `follow-up` or an `add` with nothing to send makes no batch, keeps the old limit and line ends,
  and exits with 0.
- `status` totals each statement as it was last sent, so corrected amounts replace the source's. A
  withdrawn statement is in no row, and is listed in the order withdrawn.
- `reconcile` lists references in the order first sent, under the name last sent, and omits a
  reference's row whose four figures are all zero.
- `reconcile --employer` takes any id that a part has, even if nothing is left under it.
- Anything that's named `batch-` and a number from 1 up, with no sign or leading zero, counts as a
  batch, even an empty folder or a file. A hidden `.unfinished-N` never does.
- A batch that isn't the ledger's is named before one that's later than the ledger. A byte-order mark
  doesn't hide its PART record.
- A part's file that's there and can't be read stops every command with 2, since it may be another's.
- Any command finishes a batch that an interrupted run had saved, and a batch is never written twice.
  If the last batch is in the folder or has an answered part, any command removes its hidden copy.
- A command reads all of its input before it locks the folder, so a slow pipe holds up no other run.
  Input that's wrong in itself is therefore reported before a ledger that's damaged or out of date.
- Only their owner can read the ledger and the parts.
