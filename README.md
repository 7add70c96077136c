# Answer Key Errata

A regrading desk for multiple-choice exams. Examiners enter the key, the grade boundaries and the candidates' answers, see which questions look faulty, and draft corrections that accept another choice or drop a question. The app previews who would cross a boundary. When the chief examiner publishes, each candidate gets the new key and a question-by-question account of their score. A candidate who thinks that an answer was misread can request a recheck, which the examiners answer with an amendment or a reason. The candidate can cancel it while it's open, once for each question.

    ADMIN_EMAIL=you@example.com ADMIN_PASSWORD=a-long-password stet run --watch

That needs Node 22.15 or later. Open http://127.0.0.1:8081 and sign in, as the chief examiner. Add an exam and work through its tabs from left to right. Invite other examiners under People. Candidates create their own accounts, with the address that they were entered under. `stet run` prints any mail in place of sending it.

NOTES.md has the rules, and what was decided where SPEC.md is silent.

## What's proved and what's tested
Check it with `stet prove --thorough`, and then `stet test --thorough --scripts`. The proofs take the word of Stet's store and sign-in, and say nothing of a call that panics.

**Proved for every mutation** (src/state.stet), and also checked as each is saved. That a valid change is accepted is only tested.
- The released grade on an answer sheet is never lowered, by a correction or an amendment. That's about the sheet and not the person. The app can't know whose a sheet really is, so a grade goes with its sheet if a chief moves that to another address.
- A released result never leaves an address without a record of the move, which has the true time, chief, names, addresses and grade. No such record is changed, removed or added without a move. That it has the reason which the chief typed is only tested. Moves that were made before the app kept records have none.
- Once they're released, the original key, the boundaries, the original answers, the corrections, the amendments and the results are never rewritten or deleted.
- A released answer changes only by an amendment that was a draft for that sheet, and came with a release.
- The key and the results are released together. Each release gives every sheet of its exam one result, and nothing else gives any.
- Every sheet and amendment fits its paper. Each result is what the answers earn from the paper, with the amendments and the corrections up to that release. Rows that another build saved are checked for this when the server starts.
- No release drops an exam's last question.
- Only an examiner changes an exam, a sheet or a draft, and only its author or a chief rewords or withdraws a draft.
- A request is only made by the address that has that released sheet. It's never removed, and only changes when a chief closes it or it's cancelled, either of which is final.
- Only the address that made a request cancels it, and only while it has that sheet. Cancelling changes no exam, answer, result or draft.
- Nobody changes an exam, its sheets or its drafts, or closes a request about it other than by cancelling their own, if one of those sheets has their account's address, or is on record as having been moved from it. Who sat an exam goes by address, so this doesn't cover someone who sat under another, such as a chief who invites a second address of their own. That an examiner's address can't be entered, other than by moving a sheet back to it, is only tested.
- Only a chief adds a release, or changes a released exam or sheet in any way. That includes the title, the date, and a candidate's name and address.

**Proved of the marking** (share/ and src/records.stet):
- A key accepts just the paper's answers and the choices that its corrections name, and drops just the questions that they drop. Accepting another choice costs nobody a mark.
- A score is the sum of its questions' marks. Its percentage is the nearest tenth to the exact share, and a half goes up.
- The grade is the best whose boundary that percentage reaches, unless the released one is better.

**Proved of publishing** (src/publishing.stet and src/regrade.stet): a release carries out a preview that has the fingerprint which the chief sent. It has that preview's corrections, the preview lists every candidate, and each is given the outcome and the amendments that it showed. Both the preview and the release have every draft of that exam which was ticked, and no other correction or amendment. A preview says that a candidate goes up or down just when the new key and their amendments give them a better or a worse grade than the present one. That different previews have different fingerprints is only tested, and so is that the page sends the ticks that it shows.

**Proved of what a candidate is sent** (src/results.stet, src/statement.stet and src/requests.stet):
- Each of their released results is listed and can be opened, with the outcome that they were last given.
- They get an account of each release that gave them a result and either corrected the key or amended their sheet. No account after their first is without such a change. It has their own answers and the key, as they last had them and as that release left them, and lists just the changes in between. The reasons that it gives for corrections are only tested.
- An account's marks add up to the scores that are shown before and after. The score and the grade before are the ones that they were last given, and a first result is compared with the paper's own key.
- They get one notice for each sheet that's on record as having left their address and hasn't come back, and no other. It has the exam's id and title, and the date when that sheet last left.
- They see every request that their address made about a sheet that it has now, and no other.
- A cancellation is accepted just if it names one of those that's open, and none of them for that question has been cancelled. That the Cancel button is on just those requests is only tested.

**Proved about privacy** (src/secrecy.stet, src/access.stet and src/main.stet). None of this covers mail, or how long a reply takes.
- What the queries for a candidate's account and results send or refuse depends only on the caller's account, their own released sheets and those sheets' exams. So it doesn't depend on a draft of either kind, a request, anyone else's sheet or its amendments, an unreleased exam, or a late sheet that has no result yet. A skipped release number does show that there was a release for someone else.
- Their list of requests depends only on those requests. The check that accepts or refuses a new one depends only on those and on their own released results, and nothing else refuses one. Whether they can cancel one depends only on those requests, and so not on a draft.
- Their notices depend only on which sheets were withdrawn from their address, on what dates, and those exams' titles. So they don't depend on a name, another address, marks, a grade or a reason.
- Apart from the store's rules, a saved sheet or request is only opened for the account with its address or at an examiner's desk, and a move's details only at a desk. Asking for an exam's desk is refused if one of its sheets has the examiner's address or is on record as having left it, and otherwise succeeds. That each examiner's query asks for the right desk is only tested.

**Checked on every change, and not proved:** an account keeps its address, only an examiner sets up someone else's account, a draft belongs to an exam, a draft amendment is for a released sheet, and an address is entered for an exam only once. So is a request's state: it's closed as amended, dropped or lapsed just when that happens, and isn't declined while its answer has a draft.

**Only tested:** everything on the page, a preview's means, its counts and whom it calls newly held, the examiners' history and lists of moves and requests, which new requests and amendments are refused, that a release never both drops and amends a question, which drafts a release removes, that an account has the address that its owner confirmed, who gives out roles, that no other route leaks to a candidate, the flags on questions, spreadsheets and mail. The tests include screens that are out of date, two chiefs at once, lost replies, crashes, a plain model of rechecks, and 3,000 candidates on 500 questions, with every sheet amended.

## Reading the code
Start with share/grading.stet and share/answer_key.stet, which do the marking. src/records.stet and src/state.stet have the saved data and its rules, and src/access.stet says who may see what. src/regrade.stet works out a preview, src/publishing.stet releases it, and src/statement.stet is what a candidate is told. src/requests.stet is a candidate's side of a recheck, and src/rechecks.stet and src/amendments.stet are the examiners'. src/plain_marking.stet is the plain account of the marking that the claims judge those by. The screens are in site/src/.

The page uses Stet's look, data_table, tabs, dialog, menus, toasts, uploads and icons. It leaves two parts that might have fitted. data_table's grid edits a record's fixed fields, where a sheet has as many answers as its paper has questions. diff_view compares text, and a corrected key reads better as an answer sheet's bubbles.

## Putting it online
Stet's pages are experimental, and `stet doc KNOWN.pages` lists their known bugs.

For a hosting service, run `stet release --verify --target x86_64-linux-gnu` and then `stet deploy docker`, which adds a Dockerfile and out/backup. Ship everything in out/, and give it these settings. `stet doc DEPLOY BACKUPS` has the rest.
- HOST=0.0.0.0 serves other machines, and PORT is 8080 by default. HOSTS lists the names that people call it by, separated by commas, such as notes.example.com or a router's nas.lan or nas.fritz.box. The server refuses any other, apart from an address or a local name such as localhost.
- STET_BEHIND_PROXY=https says that a proxy in front of it handles TLS. With no proxy, as on a local network, set it to `none`. Passwords and cookies then travel unencrypted.
- DATA is the folder that it saves in, which has to be on a disk that lasts. After the first start, set DATA_THERE=1, so that it won't start empty if that disk is missing. Back it up with `out/backup --from FOLDER --to NEW_FOLDER`, and never with cp.
- ADMIN_EMAIL and ADMIN_PASSWORD add a chief examiner. Use an address that's yours, since its mail can reset the password. If no chief can sign in, a new address adds another.
- SMTP is the mail relay's HOST:PORT, and SMTP_LOGIN is user:password@HOST if it needs a login. MAIL_FROM is the sender's address, and SITE_URL is where a mail's links lead.
