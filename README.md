# Answer Key Errata

A regrading desk for multiple-choice exams. Examiners enter the key, the grade boundaries and the candidates' answers, see which questions look faulty, and draft corrections that accept another choice or drop a question. The app previews who would cross a boundary. When the chief examiner publishes, each candidate gets the new key and a question-by-question account of their score. A candidate who thinks that an answer was misread can request a recheck, which the examiners answer with an amendment or a reason. The candidate can cancel it while it's open, once for each question.

    ADMIN_EMAIL=you@example.com ADMIN_PASSWORD=a-long-password stet run --watch

That needs Node 22.15 or later. Open http://127.0.0.1:8081 and sign in, as the chief examiner. Add an exam and work through its tabs from left to right. Invite other examiners under People. Candidates create their own accounts, with the address that they were entered under. `stet run` prints any mail in place of sending it.

An import's columns are always read in order: a name, an email address, and then the answers from question 1 on. Only numbered headings are checked. If the first number in one isn't its column's question, nothing is entered. A single heading over all the answers, such as "All 10 answers", isn't checked.

NOTES.md has the rules, and what was decided where SPEC.md is silent.

## What's proved and what's tested
Check it with `stet prove --thorough`, and then `stet test --thorough --scripts`.

A *sheet* is one candidate's answers. A *correction* changes the key, an *amendment* changes one answer on a released sheet, and each is a *draft* until it's published. A *move* takes a released sheet to another email address. A *breakdown* is the question-by-question account that a candidate gets of one release.

All the proofs have these limits:
- They take the word of Stet's store and sign-in, and say nothing of a call that panics.
- They go by what's saved. That it's what someone typed or imported is only tested, whether it's a key, an answer, an address, a draft, a request or a reason.
- They rule out wrong changes. That a valid change is accepted and saved is only tested.
- They go by address, since the app can't know whose a sheet really is. So a grade goes with its sheet if a chief moves that, and someone with a second address, such as a chief who invites one, can examine an exam that they sat.

**Proved of every change** (src/state.stet), and also checked as each is saved:
- The released grade on a sheet is never lowered, by a correction or an amendment.
- Once they're released, the original key, the boundaries, the original answers, the corrections, the amendments and the results are never rewritten or deleted.
- A released answer changes only when a release publishes an amendment that was drafted for that sheet.
- The key and the results are released together. After each release, every sheet of its exam has a result, and only a release gives one.
- Every sheet and published amendment fits its paper. Each result is what the answers earn, with the amendments and the corrections up to that release, and up to each later one until it's replaced. Results that another version saved are checked for this when the server starts.
- Every release leaves at least one question that counts.
- Every move is recorded, with the true time, chief, names, addresses and grade. A record is never changed or removed, and none is added without a move. Moves from before the app kept records have none.
- Only an examiner changes an exam, a sheet or a draft. Only its author or a chief rewords or withdraws a draft.
- Only a chief publishes, or edits a released exam or sheet, even its title or a candidate's name. Any examiner can still add drafts and late sheets.
- Nobody works on an exam that has a sheet at their address, or a record of a move from it. They can only make and cancel their own requests.
- Only the address that has a released sheet requests a recheck of it. A request is never removed. It changes at most once, when a chief closes it or it's cancelled.
- Only the address that made a request cancels it, and only while it has that sheet. Cancelling changes no exam, answer, result or draft.

**Proved of the marking** (share/ and src/records.stet):
- A key accepts just the paper's answers and the choices that its corrections name, and drops just the questions that they drop. Accepting another choice costs nobody a mark.
- A score is the sum of its questions' marks. Its percentage is the nearest tenth to the exact share, and a half goes up.
- The grade is the best whose boundary that percentage reaches, unless the released one is better.

**Proved of publishing** (src/publishing.stet and src/regrade.stet):
- A release carries out the preview that the chief saw. That preview lists every sheet, and each then has the score, the grade and the amendments that it showed.
- A sheet's first result is for the answers that it had at that preview. The first release also has the title, the date, the paper and the boundaries as they were then. For this and the line above, the server knows a preview by its fingerprint, and that different previews have different ones is only tested.
- The preview and the release have every ticked draft of that exam, and no other correction or amendment. That the page sends the ticks that it shows is only tested.
- A release with no correction saves nothing on a released sheet that it doesn't amend. That sheet's last result stands.
- A preview says that a sheet goes up or down just when the ticked drafts would give it a better or a worse grade than it has. The name and the address beside it are only tested.

**Proved of what a candidate is sent** (src/results.stet, src/statement.stet and src/requests.stet):
- Each of their released results is listed and can be opened, with the score and the grade that they were last given.
- From their first result on, they get a breakdown of each release that corrected the key or amended their sheet. After that first result, they get no others.
- A breakdown has their own answers and the key, before and after, and lists just the changes in between. The reasons that it gives for corrections are only tested.
- A breakdown's marks add up to its scores. The score and the grade before are the ones that they were last given, and a first result is compared with the paper's original key.
- They get one notice for each sheet that's on record as having left their address and hasn't come back, and no other. It names the exam, and the date when that sheet last left.
- They see every request that their address made about a sheet that it has now, and no other.
- They can cancel one of those just if it's open, and they haven't cancelled another for that question. What's proved is the check that decides this. That cancelling follows the check, and that the Cancel button does, is only tested.

**Proved about privacy** (src/secrecy.stet, src/access.stet and src/main.stet). None of this covers mail, or how long a reply takes.
- What a candidate is sent or refused about their account and results depends only on that account, their own released sheets and those sheets' exams. So it shows nothing of a draft, anyone else's sheet, an unreleased exam, or a late sheet that has no result yet. A skipped release number does show that there was a release for someone else.
- Their list of requests depends only on those requests, and so does the check on cancelling one. The check on a new request depends only on those and on their own released results. So neither check gives away a draft. That nothing else about asking or cancelling gives one away is only tested.
- Their notices depend only on which sheets left their address, on what dates, and those exams' titles. So they show no name, other address, marks, grade or reason.
- Apart from the store's own checks, a sheet or a request is only read for the account with its address, or for an examiner of that exam. A move's details are only read for those examiners.
- An examiner can open every exam but those that they sat, and none of those. That each of their queries opens the exam that was asked for is only tested.

**Checked on every change, and not proved:**
- An account keeps its address, and only an examiner sets up someone else's.
- An address is entered for an exam only once.
- A draft belongs to an exam, and a draft amendment fits a released sheet.
- A request is closed as amended, dropped or lapsed just when that happens, and isn't declined while its answer has a draft.

**Only tested:**
- Everything on the page, the mail, imports with their headings, and the downloaded results.
- The examiners' figures and lists: the scores under Candidates, the flags on questions, the trial of one correction, a preview's means, counts and newly held grades, and the lists of releases, moves and requests.
- Which new requests and amendments are refused, that a release never both drops and amends a question, and which drafts a release removes.
- That an account has the address that its owner confirmed, who gives out roles, that an examiner's address can't be entered other than by moving a sheet back to it, and that no other route leaks to a candidate.

The tests include screens that are out of date, two chiefs at once, lost replies, crashes, a plain model of rechecks, the keyboard and double clicks in Chromium, 3,000 candidates on 500 questions with every sheet amended, and 200 releases to 10,000 candidates.

slow/stuck_exam.py opens a large exam that an earlier version saved and could no longer publish. Run it by hand.

## How many releases an exam can have
These were measured with 10,000 candidates on 100 questions.
- **Releases with no correction** only save the sheets that they amend or mark for the first time, and no limit was found. Release 2,000 took a tenth of a second, as release 2 did.
- **Releases that correct the key** add a result to every sheet, and have to hold them all in a request's 256 MB. With a correction in every release, 237 were published and release 238 was refused. Amendments could still be published. By then the server used 1.5 GB, and took 40 seconds to start.

That limit is about 2.3 million saved results in one exam, so expect three times the candidates to get a third as many. Earlier versions saved a result on every sheet at every release, and those count toward it.

## Reading the code
Start with share/grading.stet and share/answer_key.stet, which do the marking. src/records.stet and src/state.stet have the saved data and its rules, and src/access.stet says who may see what. src/regrade.stet works out a preview, src/publishing.stet releases it, and src/statement.stet is what a candidate is told. src/requests.stet is a candidate's side of a recheck, and src/rechecks.stet and src/amendments.stet are the examiners'. src/plain_marking.stet is the plain account of the marking that the claims judge those by. The screens are in site/src/.

The page uses Stet's look, data_table, tabs, dialog, menus, toasts, uploads and icons. It leaves two parts that might have fitted. data_table's grid edits a record's fixed fields, where a sheet has as many answers as its paper has questions. diff_view compares text, and a corrected key reads better as an answer sheet's bubbles.

## Putting it online
Stet's pages are experimental, and `stet doc KNOWN.pages` lists their known bugs.

For a hosting service, run `stet release --verify --target x86_64-linux-gnu` and then `stet deploy docker`, which adds a Dockerfile and out/backup. Ship everything in out/, and give it these settings. `stet doc DEPLOY BACKUPS` has the rest.
- HOST=0.0.0.0 serves other machines, and PORT is 8080 by default. HOSTS lists the names that people call it by, separated by commas, such as notes.example.com or a router's nas.lan or nas.fritz.box. The server refuses any other, apart from an address or a local name such as localhost.
- STET_BEHIND_PROXY=https says that a proxy in front of it handles TLS. With no proxy, as on a local network, set it to `none`. Passwords and cookies then travel unencrypted.
- DATA is the folder that it saves in, which has to be on a disk that lasts. After the first start, set DATA_THERE=1, so that it won't start empty if that disk is missing. Back it up with `out/backup --from FOLDER --to NEW_FOLDER`, and never with cp.
- Take a backup before you upgrade. A version that saved every result again at each release won't start once this one has published a release with no correction to an exam that already had results.
- ADMIN_EMAIL and ADMIN_PASSWORD add a chief examiner. Use an address that's yours, since its mail can reset the password. If no chief can sign in, a new address adds another.
- SMTP is the mail relay's HOST:PORT, and SMTP_LOGIN is user:password@HOST if it needs a login. MAIL_FROM is the sender's address, and SITE_URL is where a mail's links lead.
