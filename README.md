# Questions That Open Stories

Oral history students type up practice interviews in Yiddish or English. A classmate labels each question as open, yes-or-no, leading or a follow-up without seeing the answers, and the instructor can overrule them. The app then charts the length of the answers, compares the kinds by their median, and points out the longest run without a follow-up. It also shows which questions ended a story, and the instructor can rule on each. A student can move an interview to another of their classes. NOTES.md has its rules, and any open questions.

## Starting it

    ADMIN_EMAIL=you@example.com ADMIN_PASSWORD=a-long-password stet run --watch

That serves it at http://127.0.0.1:8081, and needs Node 22.15 or later. Sign in as the admin, and either start a class or make someone an instructor under People. Students create an account and enter their class's code. Until mail is set up, each mailed code is printed instead. The server also starts with no settings, but nobody can start a class until there's an admin.

    stet prove --thorough              # proves the claims
    stet test --thorough --scripts     # runs every test, and needs Chromium and Python 3
    stet accept                        # records the saved types, after they change

## Limits
- An ending is found by counting words, which can't tell a quick "What year?" from an interruption. It's up to the instructor to rule on those.
- Any change to a ruling's two pairs makes it lapse, even a fixed typo. So a student can stop a ruling from counting, though its comment stays and the class's table shows the lapse. Removing the question leaves no trace.
- A paste can't tell a mark that it doesn't know from speech. `Q: Where? Cy: In Vilne.` is one question, which the labeler will read, and lines marked `Q.` and `A.` after an answer are part of it. The preview shows both, and it's up to the student to notice.
- A paste may be up to 2 MB, and may bring its interview up to 300 questions.
- A labeler who is assigned early can watch the questions arrive, and guess which answers were long.
- A labeler sees a moved interview's new class, and may guess whose it is from who is in both.
- A student can take an interview away from its instructor by moving it, even once it's handed in or ruled on. The old class isn't told, and the new instructor reads the old one's comments.
- An interview's id shows its labeler when it was started. Old ids and pastes aren't converted, so a question from an earlier release may show in its id when it was typed, or hold an answer.
- The class's screen counts every answer each time it's drawn. One student's 20 interviews, all of the largest size, add about 0.7 s.

## What's proved
The proofs take Stet's store and sign-in as given, and say nothing of a call that panics.

Of every change that the server can make (src/rules.stet). These are also checked on every save, and no change can skip them:
- Only an instructor starts a class, and only its own instructor changes it or its story length, removes its students, assigns its labelers or overrules their labels. Students only join in their own name.
- Only a student of the class starts an interview, and only its interviewer changes its details, questions and answers, or deletes it.
- Only its interviewer moves an interview, and only into a class that they're a student of. It keeps its details and whether it's handed in. It keeps its labeler if they're a student there, and otherwise has none.
- Starting an interview, or moving one in, never leaves its student with more than 20 in that class.
- Only the assigned labeler changes the classmate's label, and a question that's new or reworded has no labels.
- A question that loses the instructor's label by rewording is marked, and stays so until the instructor labels it again. No other question is marked. Showing the mark, and counting it for the class's table, is only tested.
- A labeler is a student of the same class, and an account that's disabled is never made one.
- Only the class's instructor makes, changes or withdraws a ruling, and it's saved for its question's current revision. A revision only goes up.
- Every question has an answer, and a deleted interview leaves neither behind. A removed question leaves no ruling.
- No two questions of an interview share a place.

One more rule is proved of every change, but isn't checked on a save (`keeps_track` in src/order.stet). A question's revision changes just when its own words do, or those of the pair before it, or which pair that is. A ruling counts only at the revision that it was made for, so it lapses at any such change and at no other, and undoing the change doesn't bring it back.

Of secrets (src/secrecy.stet and src/write_secrecy.stet). An interview's answers, rulings, comments, revisions, title, date, narrator and interviewer are secret from all but its interviewer and its instructor. A class's join code is secret from all but its instructor.
- No reply or refusal of the exports that are listed there depends on what's secret from its caller, so none gives away an answer's length or an ending either. That's all the queries and mutations about classes, interviews, labels and rulings, apart from starting a class, removing a student, and sharing out by the class's own instructor. A class's overview also reads the accounts, so its proofs, here and below, are of a function whose result it's proved to send on unchanged. Joining does tell whether a code is right.
- Those mutations copy no secret to where their caller may look. For starting an interview, and for adding and moving questions, that proof compares only the replies. It doesn't cover an interviewer's own change copying a secret to where a labeler may look, though a question is proved to be saved as it was given.
- Only six exports can read a saved answer, and six a saved ruling, and each is in those lists. The compiler refuses any other way to look inside either (src/main.stet), and the three above and those for accounts don't call them.
- What a labeler is sent of their assignments stays the same whatever the answers, rulings and revisions are.
- The proofs stop at what an export returns, and take the questions, the story lengths and all ids as known to everyone. That a new question's id doesn't show when it was typed is only tested. They don't cover timing, the log, or a new export that gives away a title, a code, a revision or that there is a ruling, which is left to src/access.tests.

Of who gets a reply (src/access.stet and the queries):
- An interview's interviewer and its instructor can read it, and nobody else can. A class's instructor, and nobody else, gets its code and its list of interviews.
- A labeler is sent the questions of just the interviews that they're assigned, each once and in order.

Of the questions (src/transcript.stet and src/labeling.stet), whenever the change is accepted:
- New questions come last, in the order given, each with its own answer. A moved one lands where it was put. Adding, moving, correcting or removing one keeps the others as they were, and in order.
- No question or answer is added or corrected to a blank. Which characters can't be seen is only tested.
- A label or an overruling is saved as it was given, on the wording that was seen, and an overruling keeps the classmate's label. Which wording the page says was seen is only tested.

Of rulings (src/rulings.stet), whenever one is accepted: it's saved as it was given, on the revision that was seen and never on a first question, and making or withdrawing one changes no other. Which revision the page says was seen is only tested.

Of whole interviews (src/assignments.stet and src/interviews.stet):
- An assignment saves the labeler who was chosen, and changes no other interview. Deleting an interview leaves every other as it was.
- A move is accepted just if it's the interviewer's, and either the interview is already in that class, or they're a student of it with fewer than 20 there and its instructor isn't the narrator. The interview is then in that class, and just they and that class's instructor can read it.
- A move changes no question, answer, label, mark, ruling, class or other interview. One that's refused, or is to the same class, changes nothing. What its form offers and says is only tested.
- Sharing out never picks an interview's interviewer or narrator, and never replaces a labeler.

Of pasting (share/pasting.stet): each question is the text of one line that's marked as a question, or that stands under such a mark, and no other line is added to it. Recognizing a mark is only tested, and so is refusing lines that were run together. Nothing is proved of a pasted answer, and that the page sends just what its preview showed is only tested.

Of the figures (src/interviews.stet, share/exchanges.stet, share/findings.stet and share/stories.stet):
- The list that they're worked out from has each saved question once and in order, with the length of its own answer and the label that counts, which is the instructor's if there is one. It has the verdict of each ruling that hasn't lapsed, and of no other, and comes with its own class's story length. The server and the page build it with the same function. Counting the words is only tested.
- A student's or a class's list of interviews has each of them once. Joining their lists, for the pooled figures, is on the page and is only tested.
- A kind's figure, down to the text that's shown, is the median of its answers' lengths. No other kind or unlabeled question counts, and a kind with no questions has no figure.
- The run that's found has no follow-up or unlabeled question in it, and it's the earliest of the longest.
- A question is an ending just if that list has a ruling which says so, or has none and the two answers' lengths fit the rule. It's after a story just if it has a ruling or the answer before it is long enough, and the first question is neither.
- A kind's tally counts just its own questions that are after a story, and those of them that are endings. A kind with none has no tally. That the page judges each interview by itself, with the story length that came with it, is only tested.

## What's checked as it runs
- On every save: that a labeler isn't the interviewer, that a removed student has nothing left to label, that only an admin sets someone else's name, that no title or name is made blank, the lengths of texts, and that a story length is from 10 to 500.
- At a start, on rows that another release saved: that labelers are classmates, that each question has an answer and an interview, that each ruling has a question, and that no two questions share a place.

## What's only tested
Counting words, the limit of 300 questions, that a student with fewer than 20 interviews can start another, accounts, and everything on the page, including the charts, the list of endings, the notices of lapsed rulings and which kinds are named as longest and shortest. So is that sharing out finds a labeler and picks the least busy, and that students aren't told who is disabled. So is that a change which is allowed is accepted, for which src/model.tests compares the server with a plain list on generated steps.

src/access.tests plays scenes twice with a secret changed, and tries every route as an outsider. Other tests read back each figure, and try stale screens, races, lost replies and crashes. test/largest.py puts the largest interview through the built server, and test/old_data.py and test/before_rulings.py start it on data that earlier releases saved. The Yiddish examples haven't been read by a native speaker.

Whoever runs the server can read its files, which aren't encrypted. Any admin can demote or disable another.

## Finding your way
- src/ is the server. Start with state.stet, rules.stet and access.stet. share/ has what the page uses too.
- site/ is the page, which starts in site/src/app.stet.
- The page uses Stet's look, data table, sortable list, dialogs, menus, tabs, toasts, tooltips and shortcuts. It leaves out the combobox, since a class is small enough for a select or a menu. Stet has no part for charts, so those are drawn here. A long chart has an overview in place of extra/zoomable, which scales a whole picture, and would shrink the bars' numbers and letters with it.

## Putting it online
Stet's pages are experimental, and `stet doc KNOWN.pages` lists their known bugs.

For a hosting service, run `stet release --verify --target x86_64-linux-gnu` and then `stet deploy docker`, which adds a Dockerfile and out/backup. Ship everything in out/, and give it these settings. `stet doc DEPLOY BACKUPS` has the rest.
- HOST=0.0.0.0 serves other machines, and PORT is 8080 by default. HOSTS lists the names that people call it by, separated by commas, such as notes.example.com or a router's nas.lan or nas.fritz.box. The server refuses any other, apart from an address or a local name such as localhost.
- STET_BEHIND_PROXY=https says that a proxy in front of it handles TLS. With no proxy, as on a local network, set it to `none`. Passwords and cookies then travel unencrypted.
- DATA is the folder that it saves in, which has to be on a disk that lasts. After the first start, set DATA_THERE=1, so that it won't start empty if that disk is missing. Back it up with `out/backup --from FOLDER --to NEW_FOLDER`, and never with cp.
- ADMIN_EMAIL and ADMIN_PASSWORD add an admin. Use an address that's yours, since its mail can reset the password. If no admin can sign in, a new address adds another.
- SMTP is the mail relay's HOST:PORT, and SMTP_LOGIN is user:password@HOST if it needs a login. MAIL_FROM is the sender's address, and SITE_URL is where a mail's links lead.
