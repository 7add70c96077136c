# Answer Key Errata

A regrading desk for multiple-choice exams. Examiners enter the key, the grade boundaries and the candidates' answers, see which questions look faulty, and draft corrections that accept another choice or drop a question. The app previews who would cross a boundary. When the chief examiner publishes, each candidate gets the new key and a question-by-question account of their score.

    ADMIN_EMAIL=you@example.com ADMIN_PASSWORD=a-long-password stet run --watch

That needs Node 22.15 or later. Open http://127.0.0.1:8081 and sign in, as the chief examiner. Add an exam and work through its tabs from left to right. Invite other examiners under People. Candidates create their own accounts, with the address that they were entered under. `stet run` prints any mail in place of sending it.

NOTES.md has the rules, and what was decided where SPEC.md is silent.

## What's proved and what's tested
Check it with `stet prove --thorough`, and then `stet test --thorough --scripts`. The proofs take the word of Stet's store and sign-in.

**Proved for every mutation** (src/state.stet):
- The released grade on an answer sheet is never lowered.
- Once they're released, the original key, the boundaries, the answers, the corrections and the results are never rewritten or deleted.
- Only an examiner changes an exam, a sheet or a draft, and only its author or a chief rewords or withdraws a draft.
- Only a chief adds a release, or moves a released sheet to another address.

**Proved of the marking functions** (share/). That they're given the right key and answers is only tested.
- A score is the sum of its questions' marks. Its percentage is the nearest tenth to the exact share, and a half goes up.
- The grade is the best whose boundary that percentage reaches, unless the released one is better.
- A correction changes only its own question, and accepting another choice costs nobody a mark. That every correction takes effect is only tested.

**Proved about privacy** (src/access.stet, src/secrecy.stet and src/main.stet):
- What the two queries for a candidate's results send doesn't depend on the saved drafts.
- Apart from the store's rules, a saved sheet is only opened for the account with its address, or at an examiner's desk. Who gets a desk is only tested.

**Checked on every change, and not proved:** a release gives every sheet the result that its key earns, no result is given without a release, every sheet fits its paper, a question always counts, and an account keeps its address.

**Only tested:** everything on the page, the preview, the question-by-question account, that what's published is what was previewed, that no other route leaks to a candidate, the flags on questions, spreadsheets and mail. The tests include screens that are out of date, two chiefs at once, lost replies, crashes, and 3,000 candidates on 500 questions.

## Reading the code
Start with share/grading.stet and share/answer_key.stet, which do the marking. src/records.stet and src/state.stet have the saved data and its rules, and src/access.stet says who may see what. src/regrade.stet works out a preview, src/publishing.stet releases it, and src/statement.stet is what a candidate is told. The screens are in site/src/.

The page uses Stet's look, data_table, tabs, dialog, menus, toasts, uploads and icons. It leaves two parts that might have fitted. data_table's grid edits a record's fixed fields, where a sheet has as many answers as its paper has questions. diff_view compares text, and a corrected key reads better as an answer sheet's bubbles.

## Putting it online
Stet's pages are experimental, and `stet doc KNOWN.pages` lists their known bugs.

For a hosting service, run `stet release --verify --target x86_64-linux-gnu` and then `stet deploy docker`, which adds a Dockerfile and out/backup. Ship everything in out/, and give it these settings. `stet doc DEPLOY BACKUPS` has the rest.
- HOST=0.0.0.0 serves other machines, and PORT is 8080 by default. HOSTS lists the names that people call it by, separated by commas, such as notes.example.com or a router's nas.lan or nas.fritz.box. The server refuses any other, apart from an address or a local name such as localhost.
- STET_BEHIND_PROXY=https says that a proxy in front of it handles TLS. With no proxy, as on a local network, set it to `none`. Passwords and cookies then travel unencrypted.
- DATA is the folder that it saves in, which has to be on a disk that lasts. After the first start, set DATA_THERE=1, so that it won't start empty if that disk is missing. Back it up with `out/backup --from FOLDER --to NEW_FOLDER`, and never with cp.
- ADMIN_EMAIL and ADMIN_PASSWORD add a chief examiner. Use an address that's yours, since its mail can reset the password. If no chief can sign in, a new address adds another.
- SMTP is the mail relay's HOST:PORT, and SMTP_LOGIN is user:password@HOST if it needs a login. MAIL_FROM is the sender's address, and SITE_URL is where a mail's links lead.
