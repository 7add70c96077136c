# Notes

## Rules that must always hold
Who may see and do what:
- A visitor sees only the forms for signing in. Anyone who joins is a candidate.
- A candidate sees only their own results, and only once they've been released.
- A candidate sees nothing of a correction or an amendment until it's published, not even that there is one.
- A candidate learns nothing of another sheet's amendments, though their release numbers may skip.
- Apart from examiners, only the address that made a request for a recheck sees it, and only while it has that sheet.
- A candidate learns nothing of a withdrawn result but its exam and the date.
- Only the address that made a request can cancel it, and only while it has that sheet.
- Only examiners see the desk, enter keys, boundaries and answers, and draft corrections and amendments.
- Only its author or a chief examiner can reword or withdraw a draft.
- Only a chief examiner publishes, declines a request, gives out roles, and changes a released exam or sheet.
- Nobody examines an exam that they sat: one with a sheet at their address, or a released result that's on record as having been there. A candidate who becomes an examiner still sees only their own result for it, and can request a recheck of that, or cancel their request.

Marks and grades:
- A percentage is worked out from whole marks, and rounded once.
- No correction or amendment lowers a grade that has been released.
- Accepting another choice costs nobody a mark.
- The key and the results are released together: every candidate gets the result that the new key gives them, or nothing is released.
- What's published is what the chief examiner previewed.
- The marks in a candidate's account add up to its scores, and the score before is the one that they were last given.
- What has been released is never rewritten or deleted. That covers the original key, the boundaries, the original answers, the corrections, the amendments and the results.
- A released answer changes only by a published amendment, and every earlier result and account stays as it was given.
- A request is open, amended, declined, question dropped, lapsed or cancelled. Every state but open is final, and a cancelled request stays on record.
- Cancelling a request changes no answer, result or draft.
- A released result never leaves an address without a record of the move, and no such record is ever changed or removed.
- Every candidate has one answer or blank for each question, and is entered for an exam only once.
- At least one question always counts.
- Editing one question or grade under Setup changes no other.
- An import never enters an answer for a different question from the one that its column's heading numbers. The exception is a lone heading over the first answer column, which is taken as a title for all the answers, even if it says "Q10".

## Other rules that a user would notice
- Who sat an exam goes by address alone, and a grade goes with its sheet.
- A result belongs to whoever has confirmed the email address that the examiners entered, in capitals or not. They can join before or after it's released.
- Every examiner can work on every exam that they didn't sit. An examiner's address can't be entered as a candidate's. But a chief can move a sheet back to any address that it was moved from, unless that has another sheet for the exam.
- Examiners can invite and disable candidates. A chief examiner can demote or disable any other chief.
- Only a chief can delete an exam, and only before its first release.
- A paper has 1 to 500 questions, which all have the same 2 to 8 choices. Each is worth 1 to 100 marks, and a wrong answer or a blank earns none.
- An exam has 2 to 15 grades, the lowest from 0%. A new one starts with A to D at 80, 70, 60 and 50%, and F below.
- An exam's title and date are only labels. Nothing has a deadline. From the first release only a chief can edit them, and other examiners are told why.
- Under Setup, the arrow keys go round one question's choices, and a double click removes only one grade or question.
- An edit to the paper is refused if a candidate's answers or a draft would no longer fit it.
- Unsaved edits to the key, the boundaries, the details or a draft's reason are kept on the examiner's device, and are back when they next open that form. Signing out erases them.
- An import enters all of its rows or none, and never replaces a candidate. One import or removal can be up to about 2 MB, so 3,000 sheets of 500 answers have to be removed in two halves.
- After a release, only a chief can mend a candidate's name or address. The result moves with the address: the new one is mailed a link, and mail about the result that's waiting for the old one is dropped.
- Changing a released sheet's address is a *move*, and needs a reason that isn't blank, of up to 500 characters. Mending only the name or the address's capitals is no move, and nor is any edit to an unreleased sheet.
- A move's record has its time, the chief, the candidate's name, both addresses, the grade and the reason. The names and the grade stay as they were then. If the same edit changes the candidate's name, both names are kept. Examiners see an exam's moves under Releases, newest first.
- Under "Your results", an address has one notice for each released sheet that was moved from it. That gives the exam's present title and the date when the sheet last left, in UTC, since the time of day isn't sent. It stays beside any later result, and goes only if that same sheet comes back.
- If the old address has an account, even one that's disabled or only invited, it's mailed a link to the notice. That mail is dropped if it's still waiting when the sheet comes back.
- A candidate who is entered late gets their first result at the next release, which needn't have a correction. They have no earlier grade to hold.
- Drafts start out ticked. Unticking one affects only your own preview, and only the ticked ones are published.
- One release can't both drop a question and accept another choice for it. Publishing a drop removes that question's other drafts.
- A correction that takes a score below its released grade is still published. The candidate is shown their true new percentage, and their grade is *held*.
- A grade goes by the rounded percentage. That has one decimal place, and a half rounds up, so 69.95% is 70.0% and reaches a boundary of 70%.
- A dropped question leaves both the candidate's marks and the total.
- Corrections can come before the first release. No grade is held then, and the preview shows who would go down.
- A published correction can't be undone, though a question that accepts another choice can still be dropped.
- Nothing is published if the marks, the candidates, the ticked drafts or an unreleased sheet's answers differ from the chief's preview. At the first release, that also goes for the title, the date, the boundaries and the whole paper. After it, a chief's edit to the title or date doesn't put a preview out of date.
- With ten candidates or more, a question is flagged if the stronger half chose one wrong choice at least half as often as the key, or if fewer were right than would be by guessing.
- A published correction is worded as something that has happened, such as "Question 12 was dropped". A draft says what it would do.
- Candidates are emailed a link at their first result, once for each release that corrects the key or amends their sheet, and when a request is declined. The mail never has the result or a reason. If mail isn't set up, it waits until it is. A mail is given up if the relay rejects it, or can't be reached for three days, and only the log says so.
- A release with no correction leaves the results of the sheets that it doesn't amend standing. They count as that release's under Releases, and in the download.
- In the downloaded results, a ' comes before any name or grade that a spreadsheet would change, such as 2:1 or 02.
- A new version of the server won't start if a saved result isn't what its release earned by that version's marking.

Amendments:
- An amendment is a draft that sets one answer on one released sheet to a different choice, or blank. It needs a reason that isn't blank, of up to 500 characters. Examiners draft one from a request under Rechecks, or with no request under Candidates.
- An answer has one draft at most, and can be amended again once that's published. A dropped question can't be amended.
- It's reworded, withdrawn, ticked, previewed and published like any draft, and is counted among the exam's drafts. The preview marks the amended answers by the new key. If it costs marks, the grade is held.
- One release can't both drop a question and amend an answer to it. Publishing a drop removes that question's draft amendments.
- The amended candidate gets one account for the release, with each old and new answer, its marks and the reason. Others get one only if they would have anyway.
- Releases lists each amendment, under its sheet's present name and address. Candidates, Questions and all later marking use the amended answers.
- Amendments and their drafts go with a sheet that's moved, so its new address reads their reasons.

Requests:
- From their released result, a candidate can request a recheck of a question that hasn't been dropped. They give the choice, or blank, that they say they marked, which must differ from their present answer. A request can't be edited.
- An address can ask once for each question of a sheet, unless that request lapsed or was cancelled. Someone who has no result yet is refused in the same words as someone who has no sheet.
- A candidate can cancel an open request from their result. The page asks first, no reason is needed, and nobody is mailed. An address can cancel only once for each question of a sheet, even if the sheet leaves and comes back.
- A candidate never learns of a draft, so a draft amendment doesn't stop a cancellation. The draft stays, and can still be published.
- A request that can't be cancelled has no button. Trying anyway is refused with "That request can no longer be cancelled.", and so is trying one that isn't theirs or doesn't exist.
- The Rechecks tab counts the open requests. It lists those and then the rest, each oldest first, with the address that asked and the name that the sheet last had there. An examiner's copy of a candidate's result leaves them out.
- Only a chief declines a request, with a reason that isn't blank, of up to 500 characters, and not while that answer has a draft amendment. The candidate sees the reason at once.
- Publishing an amendment closes that answer's open request as amended, whatever it claimed. Publishing a drop closes that question's. Making or cancelling a request never puts a preview out of date.
- A move lapses the sheet's open requests. If the sheet comes back, the address sees its earlier requests again, and the lapsed ones stay lapsed.
