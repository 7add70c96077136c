# Reviews

## 2027-01-08, of eae11f4

I ran the built server with a mail relay, called it directly, and used the page in Chromium. I tried:
- a visitor, a candidate and a chief who sat the exam, on each of the examiners' queries, and open pages after a move, a demotion and a sign-out
- requests, cancellations and releases sent several at once, two chiefs demoting each other, and restarts
- requesting, cancelling, amending and publishing through the page, held grades, and the tabs on a phone
- odd addresses, dates, boundaries and question numbers, 26 layouts of an import, and formulas in the download
- mail that waits for its settings, and a relay that defers or rejects some addresses
- 3,000 to 30,000 candidates, with one release after another

I found no wrong mark, no lowered grade on a sheet, and no leak that NOTES.md doesn't allow.

### Bugs

**1. After enough releases, a large exam can never be published again.**
- Input: import 10,000 candidates on 100 questions, and publish. Then repeatedly draft one amendment, to a different sheet each time, and publish it.
- Right answer: each is published. Neither the candidates nor the releases have a limit, and a release is the only way to put right a key or an answer.
- What it did: release 64 was refused with 413, "this needs more than a request's memory limit of 268435456 bytes: nothing was saved, so ask for less at once". The chief can't ask for less than one amendment. It was refused again after a restart, and so was a release with only a drop. Nothing is lost, but nothing warns of it, and the exam still takes drafts.
- With 30,000 candidates on 100 questions it's release 20. With README.md's 3,000 on 500, it's release 215.

**2. A double click on a grade's ✕ removes two grades.** This one is small, since it shows before it's saved.
- Input: under a new exam's Setup, double-click the ✕ beside B, and press "Save boundaries".
- Right answer: only B goes, since that's the one that was pressed.
- What it did: C went too, and A, D and F were saved. If that's released unnoticed, 65% is a D, and the boundaries can't be changed.

### For the owner to decide

I saw each of these. The first five are gaps that README.md or NOTES.md names.
1. **A draft outlives a cancelled request, and the chief isn't told.** Ann asks for B on question 1, Eve drafts that, and Ann cancels. The draft stays ticked, and neither Regrade nor the dialog that publishes mentions the cancellation. Publishing took Ann from 7 marks to 6, with her B held. This bears on the open question in NOTES.md.
2. **A chief can examine an exam that they sat.** Bo, made a chief, invited a second address of his own as a chief. From that he amended his own sheet and published it, going from 8 marks to 9, with nobody else involved.
3. **A person's grade can fall, though a sheet's can't.** The chief moved Ann's B to another address, and a new sheet was entered and released at hers. She now has an F, beside the notice of a withdrawal.
4. **A sheet's new address reads what was written to its old one.** After that move, the new address saw the amendment's reason, "Ann says she marked B."
5. **No examiner learns that a result's mail was rejected,** as for a mistyped address. The log's line has a job's id, but not the address or the exam.
6. **The first release doesn't warn of an unsaved edit to the key.** The chief changed question 8 under Setup, went to Regrade without saving, and published. Ann was marked by the old key, which can then only be corrected and not replaced.
7. **Two examiners can't both keep their edits to different questions.** Eve saves question 2 while the chief is editing question 1. The chief is told that the questions changed, but not which, and "Keep mine" undoes Eve's.
