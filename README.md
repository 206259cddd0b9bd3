# Questions That Open Stories

Oral history students type up practice interviews in Yiddish or English. A classmate labels each question as open, yes-or-no, leading or a follow-up without seeing the answers, and the instructor can overrule them. The app then charts the length of the answers, compares the kinds by their median, and points out the longest run without a follow-up. NOTES.md has its rules, and the open questions.

## Starting it

    ADMIN_EMAIL=you@example.com ADMIN_PASSWORD=a-long-password stet run --watch

That serves it at http://127.0.0.1:8081, and needs Node 22.15 or later. Sign in as the admin, and either start a class or make someone an instructor under People. Students create an account and enter their class's code. Until mail is set up, each mailed code is printed instead. The server also starts with no settings, but nobody can start a class until there's an admin.

    stet prove --thorough              # proves the claims
    stet test --thorough --scripts     # runs every test, and needs Chromium and Python 3
    stet accept                        # records the saved types, after they change

## What's proved
Of every change that the server can make (src/rules.stet):
- Only an instructor starts a class, and only its own instructor changes it, removes its students, assigns its labelers or overrules their labels. Students only join in their own name.
- Only a student of the class starts an interview, and only its interviewer changes its details, questions and answers, or deletes it.
- Only the assigned labeler changes the classmate's label, and a question that's new or reworded has no labels.
- A labeler is a student of the same class. That they aren't the interviewer is checked on every save. So is that a removed student has nothing left to label.
- Every question has an answer, and a deleted interview leaves neither behind.

Of the answers:
- A saved answer can only be read through one function, which refuses any user but the interviewer and the class's instructor (src/access.stet). That each query passes it the real caller is only tested.
- The two queries that give a labeler their questions reply the same whatever the answers are (src/secrecy.stet).

Of the figures (share/findings.stet):
- Given each question's kind and its answer's length, the two middle lengths that are found for a kind are the right ones, and no other kind or unlabeled question counts. Taking the number halfway between them is only tested.
- The run that's found has no follow-up or unlabeled question in it, and it's the earliest of the longest.
- Where a question has both labels, the one that's picked to count is the instructor's.

## What's only tested
Counting words, reading a pasted transcript, the order of the questions, sharing out, accounts, and everything on the page, including the charts. So is that people can do what they're allowed to, and that titles, names and join codes stay hidden. The tests read back each figure, and try stale screens, races, lost replies, crashes and direct calls by outsiders. test/largest.py puts the largest interview through the built server. The Yiddish examples haven't been read by a native speaker.

Whoever runs the server can read its files, which aren't encrypted. Any admin can demote or disable another.

## Finding your way
- src/ is the server. Start with state.stet, rules.stet and access.stet. share/ has what the page uses too.
- site/ is the page, which starts in site/src/app.stet.
- The page uses Stet's look, data table, sortable list, dialogs, menus, tabs, toasts, tooltips and shortcuts. It leaves out the combobox, since a class is small enough for a select or a menu. Stet has no part for charts, so those are drawn here.

## Putting it online
Stet's pages are experimental, and `stet doc KNOWN.pages` lists their known bugs.

For a hosting service, run `stet release --verify --target x86_64-linux-gnu` and then `stet deploy docker`, which adds a Dockerfile and out/backup. Ship everything in out/, and give it these settings. `stet doc DEPLOY BACKUPS` has the rest.
- HOST=0.0.0.0 serves other machines, and PORT is 8080 by default. HOSTS lists the names that people call it by, separated by commas, such as notes.example.com or a router's nas.lan or nas.fritz.box. The server refuses any other, apart from an address or a local name such as localhost.
- STET_BEHIND_PROXY=https says that a proxy in front of it handles TLS. With no proxy, as on a local network, set it to `none`. Passwords and cookies then travel unencrypted.
- DATA is the folder that it saves in, which has to be on a disk that lasts. After the first start, set DATA_THERE=1, so that it won't start empty if that disk is missing. Back it up with `out/backup --from FOLDER --to NEW_FOLDER`, and never with cp.
- ADMIN_EMAIL and ADMIN_PASSWORD add an admin. Use an address that's yours, since its mail can reset the password. If no admin can sign in, a new address adds another.
- SMTP is the mail relay's HOST:PORT, and SMTP_LOGIN is user:password@HOST if it needs a login. MAIL_FROM is the sender's address, and SITE_URL is where a mail's links lead.
