# Notes

README.md explains the words that are used here.

## Rules that must always hold
Who may see and do what:
- A visitor sees only the forms for signing in. Anyone who joins is a candidate.
- A candidate sees only their own results, and only once they've been released. They learn nothing of another sheet's amendments, though their release numbers may skip.
- A candidate sees nothing of a correction or an amendment until it's published, not even that there is one.
- Only examiners see the desk, enter keys, boundaries and answers, and draft corrections and amendments. Only its author or a chief can reword or withdraw a draft.
- Only a chief publishes, declines a request, gives out roles, and changes a released exam or sheet.
- Nobody examines an exam that they sat: one with a sheet at their address, or a released result that's on record as having been there. They still see their own result for it, and can make and cancel requests about that.

Marks and releases:
- A percentage is worked out from whole marks, and rounded once.
- No correction or amendment lowers a grade that has been released, and accepting another choice costs nobody a mark.
- At least one question always counts.
- The key and the results are released together: every candidate gets the result that the new key gives them, or nothing is released.
- What's published is what the chief previewed.
- The marks in a candidate's account add up to its scores, and the score before is the one that they were last given.
- What has been released is never rewritten or deleted. That covers the original key, the boundaries, the original answers, the corrections, the amendments, and every earlier result and account. A released answer changes only by a published amendment.

Entering an exam:
- Every candidate has one answer or blank for each question, and is entered for an exam only once.
- Editing one question or grade under Setup changes no other. So the arrow keys go round one question's choices, and a double click removes only one grade or question.
- An import never enters an answer for a different question from the one that its column's heading numbers. The exception is a lone heading over the first answer column, which is taken as a title for all the answers, even if it says "Q10".

Moves and requests:
- A released result never leaves an address without a record of the move, and no such record is ever changed or removed. The old address learns nothing of that result but its exam and the date.
- Apart from examiners, only the address that made a request sees it, and only while it has that sheet. Only that address can cancel it, and only then.
- A request is open, amended, declined, question dropped, lapsed or cancelled, and every state but open is final. A cancelled request stays on record, and cancelling changes no answer, result or draft.

## Other rules that a user would notice
People:
- A result belongs to whoever has confirmed the email address that the examiners entered, in capitals or not. They can join before or after it's released.
- An examiner's address can't be entered as a candidate's, other than by moving a sheet back to it.
- Examiners can invite and disable candidates. A chief can demote or disable any other chief.

Setting up:
- A paper has 1 to 500 questions, which all have the same 2 to 8 choices. Each is worth 1 to 100 marks, and a wrong answer or a blank earns none. An edit to the paper is refused if a candidate's answers or a draft would no longer fit it.
- An exam has 2 to 15 grades, the lowest from 0%. A new one has F below its A to D.
- An exam's title and date are only labels, and nothing has a deadline. After a release, other examiners are told why only a chief can edit them.
- Only a chief can delete an exam, and only before its first release.
- Unsaved edits to the key, the boundaries, the details or a draft's reason are kept on the examiner's device, and are back when they next open that form. Signing out erases them.
- An import enters all of its rows or none, and never replaces a candidate. Its columns are always read in order: a name, an email address, and then the answers from question 1 on. A heading goes by the first number in it, and one with no number isn't checked.
- With ten candidates or more, a question is flagged if the stronger half chose one wrong choice at least half as often as the key, or if fewer were right than would be by guessing.

Drafts and releases:
- An amendment, a move and declining a request each need a reason that isn't blank, of up to 500 characters.
- Corrections and amendments are counted together as an exam's drafts, and start out ticked. Unticking one affects only your own preview.
- A dropped question leaves both the candidate's marks and the total, and can't be amended or asked about. So one release can't both drop a question and accept another choice for it or amend an answer to it. Publishing a drop removes that question's other drafts of both kinds, and closes its open requests.
- An amendment sets one answer to a different choice, or blank. Examiners draft one from a request under Rechecks, or with no request under Candidates. An answer has one draft at most, and can be amended again once that's published.
- The preview marks amended answers by the new key. Once they're published, Candidates, Questions and all later marking use them, and Releases lists each amendment under its sheet's present name and address.
- A correction or an amendment that takes a score below its released grade is still published. The candidate is shown their true new percentage beside the held grade.
- Corrections can come before the first release. No grade is held then, and the preview shows who would go down. A late sheet gets its first result at the next release, which needn't have a correction.
- A published correction can't be undone, though a question that accepts another choice can still be dropped. It's worded as something that has happened, such as "Question 12 was dropped", where a draft says what it would do.
- Nothing is published if the marks, the candidates, the ticked drafts or an unreleased sheet's answers differ from the chief's preview. At the first release, that also goes for the title, the date, the boundaries and the whole paper. A later edit to the title or date doesn't put a preview out of date, and nor does making or cancelling a request.
- A result that a release leaves standing counts as that release's under Releases, and in the download.
- In the download, a ' comes before any name or grade that a spreadsheet would change, such as 2:1 or 02.
- A candidate is mailed a link for each breakdown that they get, and when a request is declined. The mail never has the result or a reason. If mail isn't set up, it waits until it is.

Moves:
- Mending only a name or an address's capitals is no move, and nor is any edit to an unreleased sheet. A sheet can go back to any address that it was moved from, unless that has another sheet for the exam.
- The result goes with the sheet, and so do its amendments and their drafts, so the new address reads their reasons. Its open requests lapse. If it comes back, the address sees its earlier requests again, and the lapsed ones stay lapsed.
- A move's record keeps its reason, and the names and the grade as they were then. If the same edit changes the candidate's name, both names are kept. Examiners see an exam's moves under Releases, newest first.
- The old address's notice is under "Your results". It gives the exam's present title and the date when the sheet last left, in UTC. It stays beside any later result, and goes only if that same sheet comes back.
- The new address is mailed a link, and mail about the result that's waiting for the old one is dropped. If the old one has an account, even one that's disabled or only invited, it's mailed a link to the notice. That mail is dropped if it's still waiting when the sheet comes back.

Requests:
- A candidate makes a request from their result, and can't edit it. They give the choice, or blank, that they say they marked, which must differ from their present answer. Someone who has no result yet is refused in the same words as someone who has no sheet.
- An address can ask once for each question of a sheet, unless that request lapsed or was cancelled. It can cancel only once for each, even if the sheet leaves and comes back.
- Before a request is cancelled, the page asks, but needs no reason and mails nobody. A draft amendment doesn't stop it, and can still be published. A request that can't be cancelled has no button. Trying anyway is refused with "That request can no longer be cancelled.", and so is trying one that isn't theirs or doesn't exist.
- The Rechecks tab counts the open requests. It lists those and then the rest, each oldest first, with the address that asked and the name that the sheet last had there. An examiner's copy of a candidate's result leaves them out.
- Publishing an amendment closes that answer's open request as amended, whatever it claimed. If a request is declined, the candidate sees the reason at once.
