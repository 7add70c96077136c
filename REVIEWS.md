# Reviews

## 2027-01-08, of eae11f4

I ran the built server with a mail relay, called it directly, and used the page in Chromium. I tried:
- a visitor, a candidate and a chief who sat the exam, on each of the examiners' queries, and open pages after a move, a demotion and a sign-out
- requests, cancellations and releases sent several at once, two chiefs demoting each other, and restarts
- requesting, cancelling, amending and publishing through the page, held grades, and the tabs on a phone
- odd addresses, dates, boundaries and question numbers, 26 layouts of an import, and formulas in the download
- mail that waits for its settings, and a relay that defers or rejects some addresses
- 3,000 to 30,000 candidates, with one release after another

I found no wrong mark, no lowered grade on a sheet, and no leak that NOTES.md doesn't allow.

### Bugs

**1. After enough releases, a large exam can never be published again.**
- Input: import 10,000 candidates on 100 questions, and publish. Then repeatedly draft one amendment, to a different sheet each time, and publish it.
- Right answer: each is published. Neither the candidates nor the releases have a limit, and a release is the only way to put right a key or an answer.
- What it did: release 64 was refused with 413, "this needs more than a request's memory limit of 268435456 bytes: nothing was saved, so ask for less at once". The chief can't ask for less than one amendment. It was refused again after a restart, and so was a release with only a drop. Nothing is lost, but nothing warns of it, and the exam still takes drafts.
- With 30,000 candidates on 100 questions it's release 20. With README.md's 3,000 on 500, it's release 215.

**2. A double click on a grade's ✕ removes two grades.** This one is small, since it shows before it's saved.
- Input: under a new exam's Setup, double-click the ✕ beside B, and press "Save boundaries".
- Right answer: only B goes, since that's the one that was pressed.
- What it did: C went too, and A, D and F were saved. If that's released unnoticed, 65% is a D, and the boundaries can't be changed.

### For the owner to decide

I saw each of these. The first five are gaps that README.md or NOTES.md names.
1. **A draft outlives a cancelled request, and the chief isn't told.** Ann asks for B on question 1, Eve drafts that, and Ann cancels. The draft stays ticked, and neither Regrade nor the dialog that publishes mentions the cancellation. Publishing took Ann from 7 marks to 6, with her B held. This bears on the open question in NOTES.md.
2. **A chief can examine an exam that they sat.** Bo, made a chief, invited a second address of his own as a chief. From that he amended his own sheet and published it, going from 8 marks to 9, with nobody else involved.
3. **A person's grade can fall, though a sheet's can't.** The chief moved Ann's B to another address, and a new sheet was entered and released at hers. She now has an F, beside the notice of a withdrawal.
4. **A sheet's new address reads what was written to its old one.** After that move, the new address saw the amendment's reason, "Ann says she marked B."
5. **No examiner learns that a result's mail was rejected,** as for a mistyped address. The log's line has a job's id, but not the address or the exam.
6. **The first release doesn't warn of an unsaved edit to the key.** The chief changed question 8 under Setup, went to Regrade without saving, and published. Ann was marked by the old key, which can then only be corrected and not replaced.
7. **Two examiners can't both keep their edits to different questions.** Eve saves question 2 while the chief is editing question 1. The chief is told that the questions changed, but not which, and "Keep mine" undoes Eve's.

## 2027-01-08, a second review, of ccdda92

The code is the same as above, and I didn't repeat that review. With the built server, a mail relay and Chromium, I tried:
- the keyboard under Setup, double clicks, a slow network, dialogs left open while someone else saves, eight tabs, another time zone, and a candidate signing in after an examiner on one device
- the figures that are only tested (flags, trials, means, counts, Releases and the download) against a model of my own, on 120 random exams with weighted marks, amendments and late sheets
- upgrading from two earlier versions with mail waiting and a request open, and going back again
- a data file that's cut short, changed, empty or missing, two servers on one folder, and three kills while 3,000 mails were going out
- invitations that are repeated, disabled or outrank the examiner, and imports with stray quotes and other encodings
- the page with 3,000 candidates on 500 questions and 3,000 drafts, and an upgrade after 41 releases

The figures all agreed, damaged data was refused, and every candidate was mailed, though one mail came twice after a kill. I didn't try `stet release` or a backup.

### Bugs

**3. The arrow keys in one question's bubbles change other questions' answers in the key.**
- Input: take TICKET.md's Biology, before its first release. Under Setup, click question 2's B, press ← twice and → twice, and press "Save key". Then publish.
- Right answer: the key is still ABCDABCDAB, so Ann has a B and Bo an A. Each question's bubbles are a radio group of their own, so the arrows should go round its four choices.
- What it did: the second ← went into question 1 and changed its answer from A to D, which stayed when → came back. DBCDABCDAB was saved and published, and Ann was given a C and Bo a B. The wrong bubble is filled in on the form, but nothing else points to it, and a released key can't be replaced.
- Clicking question 1's A and pressing ↓ 15 times, as if to scroll, saved DDDDABCDAB. I only tried Chromium.

**4. A new draft starts out unticked if an earlier one like it was.** This one is small, since the dialog that publishes lists what's in the release.
- Input: under Regrade, with drafts that drop questions 9 and 10, the chief unticks the first and withdraws it. While that screen is open, Eve drafts a drop of question 9, with a new reason.
- Right answer: it's ticked, since NOTES.md says that drafts start out ticked, and nobody has unticked this one.
- What it did: it appeared unticked, and the release went out without it. It stayed as a draft.

### For the owner to decide

I saw each of these. They're numbered on from the first review's.

8. **An import ignores what its heading row says.** With the columns headed Q1, Q10, Q2 and so on to Q9, as sorting them by name leaves them, a perfect sheet was entered as 2 of 10, with no warning.
9. **A late sheet can get a lower grade than the same answers entered on time.** Cy was entered after release 1 with Ann's answers, and release 2 dropped question 1. Both have 66.7%, but Ann has a held B and Cy a C. NOTES.md allows it.
10. **An examiner can change what the first release fixes while the chief is confirming it,** so long as no total changes. With that dialog open, Eve changed six of Ann's answers, leaving her 7 marks, and set a topic to "CHECK: key wrong?". Both were published, and nobody can edit a topic after that.
11. **Disabling a chief leaves their invitations working.** One who had invited another address as a chief was disabled. The link still worked, and that address signed in as a chief. It's listed under People, but not with who invited it.
12. **An invited candidate can't create an account, though their result's mail says that they can.** Bo, invited by Eve, was refused after entering his mailed code, and told to use the invitation or ask for another. That lasts a week, so he may need an examiner before he can see his result.
13. **A name with quotes in it stops a pasted import.** A row with tabs and the name `Ann "Nan" Lee` is refused, with advice to double the quotes.
