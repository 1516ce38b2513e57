# Reviews
Bugs 1 to 3 and gaps 2, 8 and 9 have since been fixed. README.md gives the limits that remain.

## 2027-01-07, of commit 5f19423
Two bugs, which both need unusual circumstances. None was found in `--line-ends` itself.

### What was tried
All of it was on the built program.
- 400 random histories against a new model, for each part's bytes, the stamps, the kept limit and line
  ends, who is rejected, and the totals. A third never chose `crlf`, and matched the previous build in
  every part and report, including `withdraw`'s.
- 120 follow-ups that were killed at random, and 30 races of four with mixed line ends.
- Wrong option values, odd text and dates, the largest amounts, pipes, links, a folder inside another,
  a file given twice, a ledger cut short, and restored backups.
- A million statements in one part with an error on every record, 30,000 parts, and one statement with
  300,000 details. No command took over 4 seconds.

### Bug 1: a failed run's parts are handed out as a batch that has already gone
An older ledger is restored, a follow-up fails while saving, and then the newer ledger is put back:

    tmp/main split d example/filing.txt --limit 300
    tmp/main ack d example/acks.txt
    cp d/ledger older
    tmp/main follow-up d example/corrections.txt --line-ends crlf
    cp d/ledger newer; mv d/batch-2 sent
    cp older d/ledger
    sh -c 'ulimit -f 1; tmp/main follow-up d example/corrections.txt --limit 400'  # can't save
    cp newer d/ledger
    tmp/main status d

**Right answer:** no batch-2 appears, or the command stops. The ledger's batch 2 is the two parts in
sent/. By NOTES.md, a crash never hands a part out twice (rule 7), a batch has its chosen line ends
(14), and a written part never changes (15).

**What it did:** with no warning, `status` made d/batch-2/ appear, and listed batch-2/part-0004.txt as
unacknowledged, with 1 statement. That file has 2 statements, LF, and submission PAY26-3014d2a2, where
the ledger's is PAY26-8f44acc2. Sending it files Ben and Di a second time, and `ack` refuses its answer.
A kill in place of the failed save did the same, and gave a batch-2 with 3 parts of 69.

### Bug 2: an id may end with a no-break space, so an accepted statement goes again
Text that was pasted from a web page can have one (U+00A0). Here Ann has been accepted:

    tmp/main split e example/filing.txt --limit 300
    tmp/main ack e example/acks.txt
    sed 's/|S1|900-01-0001|/|S1\xc2\xa0|900-01-0001\xc2\xa0|/' example/filing.txt > padded
    tmp/main add e padded

**Right answer:** exit 1 with "the reference begins or ends with a space", as for a plain space.
NOTES.md says that an id can't begin or end with a space, and that nothing accepted is sent again.

**What it did:** it exited with 0, and wrote Ann's statement to batch-2/part-0004.txt. The total wages
went from 191151.45 to 243151.45. U+3000 and U+200B get through too. So does a new reference with only
the tax id padded, and `split` also takes the padded file.

### Gaps for the owner to decide
Each was seen. None is counted as a bug.
1. **README.md's command for resending with CR LF can undo a correction.** Ben's wages were corrected
   from 1000.00 to 50.00, and that part was rejected whole. Then `follow-up FOLDER FILING --unchanged
   --line-ends crlf`, with the original filing, sent 1000.00 again without a warning. Should README.md
   ask for the latest export?
2. **That command also resends a rejected duplicate** of an accepted statement, unless it has been
   withdrawn first. `--unchanged` takes every rejected statement in its file, whatever the error was.
3. **A mistaken withdrawal can't always be undone.** Ann and Ben shared a placeholder tax id, and Ben
   was withdrawn. `add` refused him under a new reference, so he can't be filed with that tax id.
4. **A ledger that's restored with mode 644 keeps it** when `ack` saves it, though NOTES.md says that
   only its owner can read it. It holds everybody's tax id and pay.
5. **An export that changes its references can resend somebody who was accepted.** `follow-up` sent Ann
   under Ben's rejected reference with a new tax id. `add` sent Ben under a new reference with the tax
   id that he had before his accepted correction. The owner has already ruled that exports must keep
   their references.
6. **A restored folder forgets.** It sent a statement that had been withdrawn since the backup, and
   one that had been accepted since, once the later batch was removed. README.md warns of both.

## 2027-01-07, a second review, of commit a771eea
One more bug. The code is as it was for the first review, so bugs 1 and 2 are still open, and the
numbers below run on from that review's.

### What was tried
All of it was on the built program.
- 2,880 runs of the five commands that save, with an error or a signal at each file operation in turn.
  Each left all of its change or none, and running it again gave the right files.
- 300 random histories against a new model, for every row of `reconcile`, with and without
  `--employer`, and for which error `status` lists under whom. Each was also restored from a random
  point and recovered as README.md says, which gave the same reports and the same folder.
- Folders from three earlier builds, carried on by this one and then given back to those builds.
- Backups that are copied over an older one or taken during a run, a ledger that's a link, and closed
  or full output.
- References that look like options, odd limits, paths and names, and errors that imitate records.
- 300,000 statements with one name and tax id, 80,000 withdrawals at once, and 120,000 parts. None of
  these took over 8 seconds.

### Bug 3: an up-to-date backup stops every command, and then hands out an accepted part again
The backup is kept by copying the folder over the last copy. No older ledger is ever restored:

    tmp/main split d example/filing.txt --limit 300
    tmp/main ack d example/acks.txt
    sh -c 'ulimit -f 1; tmp/main follow-up d example/corrections.txt'  # can't save
    cp -a d/. backup
    tmp/main follow-up d example/corrections.txt
    printf 'ACK|PAY26-3014d2a2|4|ACCEPTED\nEND|0\n' > answer; tmp/main ack d answer
    cp -a d/. backup
    rm -r d; cp -a backup d
    tmp/main status d
    mv d/batch-2 sent; tmp/main status d

**Right answer:** the first `status` reports as usual and exits with 3, since the folder has the latest
ledger and both of its batches, whole. After that, batch-2 stays away. README.md lets parts be moved
once they're sent, and by NOTES.md a crash never hands one out twice (rule 7).

**What it did:** `status`, `reconcile`, `ack`, `follow-up`, `add` and `withdraw` all exited with 2 and
"d/batch-2: it already exists". Once that was moved, `status` made d/batch-2/ appear again with no
warning. It held Ben's and Di's accepted statements, though `status` didn't list it as unacknowledged.

No run has to fail. A first copy that was taken during a healthy `split` ended the same way, with a
new batch-1 that had 176 files for 3,967 parts. This is like bug 1, but in the commands above the part
that comes back is the ledger's own, byte for byte.

### Gaps for the owner to decide
Each was seen. None is counted as a bug.

7. **Somebody whose tax id was accepted on another's statement can't be filed with it.** Ann was
   accepted with Ben's tax id by mistake, in the same employer and period, and Ben was rejected.
   `follow-up` refuses his right tax id, even from an export that corrects Ann's too. So does `add`,
   once he's withdrawn.
8. **A batch is never compared with the ledger.** Batch 2 had Ben alone. After a restore it was made
   again with Ben and Di, and then the newer ledger was put back. With Di's correction in d/batch-2/,
   `status` listed her as rejected, and `follow-up` wrote her to batch-3 too, with no warning.
9. **A rejected duplicate can go again without `--unchanged`** (compare gap 2). Ann was filed twice,
   and one was rejected. In a later export the employer's name had changed, so `follow-up` left out the
   accepted Ann and sent the other. Withdrawing the duplicate first prevents that.
10. **Many errors on one header make a huge report,** since each is listed under every person. With
    5,000 errors on the EMPLOYER of 5,000 statements, an answer of 289 KB made `ack` and `status` each
    print 2 GB and use 4 GB of memory. Could the receiver answer like that?
11. **An error's message can't "hold anything",** as NOTES.md puts it. One Latin-1 `é` in a message
    refuses the whole `ack`. README.md does say that files are UTF-8.
