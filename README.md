# Answer Key Errata

This is a web app for regrading a multiple-choice exam, when a question turns out to have two right answers or none. Three kinds of people sign in to it:
- **Examiners** enter the key, the grade boundaries and the candidates' answers. They see which questions look faulty, draft corrections, and preview who would cross a boundary.
- **Chief examiners** do all that, and also publish the key and the results together. A grade that has been released is never lowered.
- **Candidates** see their own result, with a question-by-question account of how it changed. If they think that an answer was misread, they can request a recheck.

The app, its code and these notes use a few words in a fixed way:
- A *sheet* is one candidate's answers, and a *release* is one publication of the key and the results.
- A *correction* changes the key, and an *amendment* changes one answer on a released sheet. Each is a *draft* until it's published.
- A grade is *held* when the score has fallen below it since it was released.
- A *breakdown* is the account that a candidate gets of one release.
- A *move* takes a released sheet to another email address. The old address then sees a *notice* that a result was withdrawn.

## Try it
You need Stet, and Node 22.15 or later. Start the server in this folder:

    ADMIN_EMAIL=you@example.com ADMIN_PASSWORD=a-long-password stet run --watch

1. Open http://127.0.0.1:8081, and sign in with that address and password. You're the chief examiner.
2. Press **Add an exam**. Call it Biology, give it any date and the answer key `ABCDABCDAB`, and press **Add exam**. Each question is worth one mark, and the grades A to D start at 80, 70, 60 and 50%.
3. Under **Candidates**, press **Import a spreadsheet**, paste these rows, and press **Import**. A hyphen is a blank. Ann has 7 of 10 and a B, and Bo and Cy each have 8 and an A.

   ```
   Ann,ann@example.com,ABCDABC-CC
   Bo,bo@example.com,ABCDABCDCC
   Cy,cy@example.com,ABCDAB-DAC
   ```

4. Under **Regrade**, press **Publish release 1**, and then **Publish**. The candidates' mail is printed in your terminal, in place of being sent.
5. Under **Questions**, press **Correct** beside question 8. Choose **Drop the question**, give a reason, and press **Save draft**. Do the same for question 9, but choose **Also accept C**.
6. Go back to **Regrade**. The preview says that one candidate goes up, one is newly held, and the mean rises from 76.7% to 85.2%. Bo keeps his A, so it lists only these two:

   | Candidate | Before | After | Grade |
   |-|-|-|-|
   | Cy | 8 / 10, 80.0%, A | 7 / 9, 77.8%, A (held) | Held |
   | Ann | 7 / 10, 70.0%, B | 8 / 9, 88.9%, A | Goes up |

7. Press **Publish release 2**, and then **Publish**.
8. Under **Candidates**, click Ann's name to see her account. It says "You had 7 of 10 (70.0%), and the grade B. Your grade has gone up to A." Below that are the two corrections, your reasons, and her marks for each question.

To see it as Ann would, open the same address in a private window, and press **Create an account**. Join as ann@example.com, with the code that's then printed in your terminal, and open Biology. To add examiners, invite them under **People**.

NOTES.md has the rest of the rules.

## What's proved and what's tested
In short, it's proved that the marks and grades are right, that a released grade never falls, that a release is what the chief previewed, and that a candidate is sent only their own released results. The page, the mail and the imports are only tested. To check it all, run `stet prove --thorough`, and then `stet test --thorough --scripts`.

Every proof has these four limits:
- It takes the word of Stet's store and sign-in, and says nothing of a call that panics.
- It goes by what's saved. That this is what someone typed or imported is only tested.
- It rules out wrong changes. That a valid change is accepted and saved is only tested.
- It goes by email address, since the app can't know whose a sheet really is. So a person's grade can fall if a chief moves their sheet away, and a chief who invites a second address of their own can examine an exam that they sat.

Each subject below gives what's proved, and then where the proofs stop. A rule that's *checked* isn't proved, but a change that would break it is never saved. The proved rules about saved data are checked in that way too.

**Marks and grades**
- A key accepts just the paper's answers and the choices that its corrections name, and drops just the questions that they drop. At least one question always counts, and accepting another choice costs nobody a mark.
- A score is the sum of its questions' marks, and its percentage is the nearest tenth, with a half going up. The grade is the best that this reaches, unless the sheet's released grade is better, so no change ever lowers that.
- Every sheet and published amendment fits its paper, and every result is right for as long as it stands.

Results that another version saved are checked when the server starts, and it won't start if one is wrong. The examiners' figures are only tested: the scores under Candidates, the flags on questions, the trial of one correction, the list of releases and the download.

**Publishing**
- A preview lists every sheet, and says that one goes up or down just when the ticked drafts would give it a better or a worse grade.
- The key and the results are released together. A release has just the ticked drafts, and leaves every sheet with the score, the grade and the amendments that the preview showed. A first result is for the answers as they were then, and so are the first release's title, date, paper and boundaries.
- Only a release gives a result or changes a released answer, and it changes one only as a draft for that sheet says. With no correction, it saves nothing on a released sheet that it doesn't amend.
- Once they're released, the original key and answers, the boundaries, the corrections, the amendments and the results are never rewritten or deleted.

The server knows a preview by its fingerprint, and that different previews have different ones is only tested. So are the ticks that the page sends, and a preview's names, addresses, means, counts and newly held grades. It's also only tested which new amendments are refused, which drafts a release removes, and that it never both drops and amends a question. That a draft belongs to an exam, and a draft amendment fits a released sheet, is checked.

**Who may do what**
- Only an examiner changes an exam, a sheet or a draft, and only its author or a chief rewords or withdraws a draft.
- Only a chief publishes, or edits a released exam or sheet. Any examiner can still add drafts and late sheets.
- An examiner can open every exam but those that they sat. On those, they can only make and cancel their own requests.
- Apart from the store's own checks, a sheet or a request is only read for its own address or for that exam's examiners, and a move's details only for those examiners.

It's checked that an account keeps its address, that only an examiner sets up someone else's account, and that an address is entered for an exam only once. It's only tested that an account's address was confirmed, who gives out roles, which examiners' addresses can be entered, and that each of an examiner's queries opens the exam that was asked for.

**What a candidate is sent**
- They can list and open each of their released results, with the score and the grade that they were last given.
- They get a breakdown of their first result, and then of just those releases that corrected the key or amended their sheet.
- A breakdown has their own answers and the key, before and after, and just the changes in between, with their reasons. Its marks add up to its scores. It starts from the result that they last had, or else from the original key.
- What they're sent or refused about their account and results depends only on that account, their own released sheets and those sheets' exams. So it shows nothing of a draft, another sheet or anything unreleased, though a skipped release number shows that there was one for someone else.

No proof about privacy covers mail, or how long a reply takes. That no other route leaks to a candidate is only tested.

**Moves**
- Every move is recorded, with the true time, chief, names, addresses and grade. A record is never changed or removed, and none is added without a move.
- An address gets one notice for each sheet that's on record as having left it and hasn't come back. Its notices depend only on which sheets left, on what dates, and those exams' titles.

Moves from before the app kept records have none. The examiners' list of moves is only tested.

**Requests for a recheck**
- Only the address that has a released sheet makes a request about it. A request is never removed, and changes at most once, when a chief closes it or it's cancelled.
- Only the address that made a request cancels it, and only while it has that sheet. That changes no exam, answer, result or draft.
- A candidate sees just the requests that their address made about a sheet that it has now. The check on cancelling passes just if the request is open and they haven't cancelled another for that question.
- That list and that check depend only on those requests. The check on a new request also depends on their own released results, but on nothing else. So none of them gives away a draft.

It's checked that a request is closed as amended, dropped or lapsed just when that happens, and isn't declined while its answer has a draft. It's only tested which new requests are refused, that cancelling and the Cancel button follow the check, and that nothing else about asking or cancelling gives away a draft. So is the examiners' list of requests.

The tests include the example above, screens that are out of date, two chiefs at once, lost replies, crashes, a plain model of rechecks, and the keyboard and double clicks in Chromium. The largest have 3,000 candidates on 500 questions, and 200 releases to 10,000 candidates. The two scripts in slow/ open data that earlier versions saved, and you run those by hand.

## Known limits
**An exam can only have so many releases that correct the key.** These figures were measured with 10,000 candidates on 100 questions.
- Each such release adds a result to every sheet, and has to hold them all in a request's 256 MB. With a correction in every release, 237 were published and release 238 was refused. Amendments could still be published. By then the server used 1.5 GB, and took 40 seconds to start.
- That's about 2.3 million saved results in one exam, so expect three times the candidates to get a third as many. Earlier versions saved a result on every sheet at every release, and those count toward it.
- No limit was found for releases with no correction. Release 2,000 took a tenth of a second, as release 2 did.

**For examiners:**
- One import or removal can be up to about 2 MB, so 3,000 sheets of 500 answers have to be removed in two halves.
- A name with quotes in it, such as `Ann "Nan" Lee`, stops a pasted import, unless you put the cell in quotes and double those inside it.
- The first release doesn't warn of an unsaved edit to the key, and marks by the saved one.
- If two examiners edit the key at once, even at different questions, only one's edits can be kept.
- If you untick a draft and it's withdrawn while Regrade stays open, a new draft of the same change starts out unticked.
- The preview doesn't tell the chief that the request behind a draft amendment has been cancelled.
- A late sheet has no grade to hold, so it can get a lower one than the same answers that were entered on time.

**For accounts and mail:**
- Disabling a chief leaves their invitations working, and People doesn't say who invited whom.
- An invited candidate can't create an account, though their result's mail says that they can. They need the invitation, which lasts a week, or another.
- A mail is given up if the relay rejects it, or can't be reached for three days. Only the log says so, without the address or the exam.
- A mail can arrive twice if the server is killed while it's being sent.

## Reading the code
Read these in order. The server is in src/, the screens are in site/src/, and both use share/.

| Where | What it has |
|-|-|
| share/grading.stet and share/answer_key.stet | These do the marking. |
| src/records.stet, src/state.stet and src/rules/ | These are the saved data, and the rules that every change has to pass. |
| src/access.stet | This says who may see what. |
| src/regrade.stet and src/publishing.stet | These work out a preview, and release it. |
| src/fingerprints.stet, src/new_results.stet and src/settling.stet | These are a release's steps. They notice a preview that's out of date, give the results, and clear up the drafts and the requests. |
| share/news.stet and src/candidate_mail.stet | These decide whom a release has news for, and mail them. |
| src/statement.stet | This is what a candidate is told about an exam. |
| src/requests.stet, src/rechecks.stet and src/amendments.stet | The first is a candidate's side of a recheck, and the others are the examiners'. |
| src/plain_marking.stet, src/proofs/ and src/secrecy.stet | None of this runs. It's the plain account that the claims judge the code by, and the proofs. |

The page uses Stet's look, data_table, tabs, dialog, menus, toasts, uploads and icons. It leaves two parts that might have fitted. data_table's grid edits a record's fixed fields, where a sheet has as many answers as its paper has questions. diff_view compares text, and a corrected key reads better as an answer sheet's bubbles.

## Putting it online
Stet's pages are experimental, and `stet doc KNOWN.pages` lists their known bugs.

For a hosting service, run `stet release --verify --target x86_64-linux-gnu` and then `stet deploy docker`, which adds a Dockerfile and out/backup. Ship everything in out/, and give it these settings. `stet doc DEPLOY BACKUPS` has the rest.
- HOST=0.0.0.0 serves other machines, and PORT is 8080 by default. HOSTS lists the names that people call it by, separated by commas, such as notes.example.com or a router's nas.lan or nas.fritz.box. The server refuses any other, apart from an address or a local name such as localhost.
- STET_BEHIND_PROXY=https says that a proxy in front of it handles TLS. With no proxy, as on a local network, set it to `none`. Passwords and cookies then travel unencrypted.
- DATA is the folder that it saves in, which has to be on a disk that lasts. After the first start, set DATA_THERE=1, so that it won't start empty if that disk is missing. Back it up with `out/backup --from FOLDER --to NEW_FOLDER`, and never with cp.
- Take a backup before you upgrade. A version that saved every result again at each release won't start once this one has published a release with no correction to an exam that already had results. Mail about a result that this version queued isn't sent by any earlier one, and waits until this one is back.
- ADMIN_EMAIL and ADMIN_PASSWORD add a chief examiner. Use an address that's yours, since its mail can reset the password. If no chief can sign in, a new address adds another.
- SMTP is the mail relay's HOST:PORT, and SMTP_LOGIN is user:password@HOST if it needs a login. MAIL_FROM is the sender's address, and SITE_URL is where a mail's links lead.
