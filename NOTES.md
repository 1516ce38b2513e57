# Notes

## Open questions
- SPEC.md gives no formats, so the filing, the part and the acknowledgment are invented here.
- If a statement is changed after the receiver accepted it, that's an amendment, which SPEC.md
  doesn't describe. It isn't sent.
- A part that's never acknowledged stays open for good. The receiver may have it, so its statements
  never go into a follow-up.

## Rules that must always hold
1. An employee's statement is never split, and it's always sent under its own employer and period.
2. No part is larger than the limit.
3. Every statement is sent once in the first batch, and the parts' totals add up to the source's, to
   the cent.
4. An error is blamed on the people whose records it points at, and on nobody else.
5. A statement that the receiver has accepted is never sent again.
6. A statement that the receiver hasn't acknowledged is never taken to be accepted.
7. A crash, or a second run at the same time, never loses a part or hands one out twice.
