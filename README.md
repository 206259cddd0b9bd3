# Questions That Open Stories

This is a web app for teaching people to interview. Students at a Yiddish oral history archive interview one another for practice, and type up what was said in Yiddish or English. The app shows them which kinds of question drew long answers, and which ended the story.

A classmate labels each question as open, yes-or-no, leading or a follow-up, without seeing the answers. The instructor chooses that classmate, and can overrule the labels. Only the student and the instructor can read the answers, or see the figures that are made from them.

## Trying it
This takes one short interview from a paste to its figures. You need Stet, and Node 22.15 or later. You'll play three people, so give each a browser or a browser profile of their own, or else sign out between turns.

1. **Start the server** from this folder, and open http://127.0.0.1:8081.

       ADMIN_EMAIL=you@example.com ADMIN_PASSWORD=a-long-password stet run --watch

2. **Start a class.** Sign in with that address and password. You're the admin, who may teach, and who can make others instructors under People. Press "Start a class", name it Spring workshop, and press "Start". The class's screen shows the code that students join with.

3. **Add two students.** Press "Create an account", and join as Ann, with ann@example.com and a password. No mail is set up yet, so the code that the form asks for is printed where the server is running. Once she's in, enter the class's code and press "Join the class". Do the same for Bo, with bo@example.com.

4. **Paste an interview.** As Ann, press "New interview". Give it the title Fridays, say that you interviewed "Someone outside the class", and press "Start typing". Press "Paste a transcript", and paste these lines. The preview says "5 questions found". Press "Add them", and then "Hand in".

       Q: What was Friday like at home?
       A: My mother was up before dawn, and by noon the whole street smelled of bread. We children scrubbed the floor, polished the candlesticks and ran to the baker with the cholent pot, and my father came home early with a guest.
       Q: Was the guest a relative?
       A: No.
       Q: Those were happy times, weren't they?
       A: I suppose so. [sighs]
       Q: Who was the guest, then?
       A: A student from the yeshiva, who had nowhere else to eat.
       Q: How did the evening end?
       A: We sang until the candles went out.

5. **Choose a labeler.** As the admin, open the class and press "Share out". That gives the interview to Bo.

6. **Label the questions.** As Bo, open "A classmate's questions" on the home page. He sees the five questions, and none of the answers. From first to last, label them Open, Yes-or-no, Leading, Follow-up and Open.

7. **Read the figures.** As Ann, open Fridays and choose "Findings". The chart has a bar for each answer, of 41, 1, 3, 11 and 7 words, since a note such as [sighs] isn't counted. Each kind's figure is the median number of words in its answers:

   | Open | Yes-or-no | Leading | Follow-up |
   |-|-|-|-|
   | 24 | 1 | 3 | 11 |

   The longest run without a follow-up is "3 questions in a row, from 1 to 3." Question 2 ended a story, since it cut a long answer down to a short one: "41 words, then 1". If the instructor disagrees with that, they can rule on it.

## How sure you can be
Stet's prover checks a claim for every possible input, while a test tries only some.

**It's proved** that only the right people can change a class, an interview, a label or a ruling, and that only an interview's student and instructor can read its answers. It's also proved that the medians, the longest run and the endings follow from the answers' lengths, the labels and the rulings.

**It's only tested** that words are counted rightly, that a paste is split into the right questions and answers, that accounts work, and that the page shows what it should.

The details and the exceptions come after the limits, and you can skip them.

## Limits
Typing and pasting:
- An interview has at most 300 questions, and a paste may be up to 2 MB.
- A paste can't tell a mark that it doesn't know from speech. `Q: Where? Cy: In Vilne.` is one question, which the labeler will read, and lines marked `Q.` and `A.` after an answer are part of it. The preview shows both, and it's up to the student to notice.
- A paste can't tell a spoken number from numbering. A whole number from 1 to 300 in a mark, outside a note, is dropped, so an answer that wraps onto the line `12. Q: Where?` loses its 12. Any other, as in `1932. Q: Where?`, gets the paste refused, with its line named.
- Two sound pastes are refused, with advice that doesn't fit. One is a question with something like a mark in it, as in `Q: You moved to L.A.: why?` The other is a question on the line under a mark that has a note, such as `Q [0:05]:`.
- A stray bracket in a mark can keep a run-together answer from being noticed, so `Q: Where? A [sighs (long]: In Vilne.` is one question.
- Escape closes "Paste a transcript", and discards its text without asking.
- A form takes one field's typing while it's saving. A student who types a whole question and goes on to its answer before the last pair is saved has that question quoted back, to enter again.

Classes and labeling:
- A student who was removed from a class can still add to their interviews there, and hand them in. The instructor can't delete those, or leave them out of the class's figures.
- Two students with one name look the same to the instructor, and a student can take a classmate's name.
- Labeling has no undo, and a double click on a kind gives the label and takes it off again.
- A labeler who is assigned early can watch the questions arrive, and guess which answers were long.
- An interview's id shows its labeler when it was started. Old ids and pastes aren't converted, so a question from an earlier release may show in its id when it was typed, or hold an answer.

Moving an interview to another class:
- A student can take an interview away from its instructor by moving it, even once it's handed in or ruled on. The old class isn't told, and the new instructor reads the old one's comments.
- A former instructor who is a student of the new class can be picked as labeler, with no warning that she has read the answers.
- A labeler sees a moved interview's new class, and may guess whose it is from who is in both.
- An interview can't move to a class that its narrator teaches, but a student can get round that by changing the narrator first.
- Moving an interview back doesn't bring back a labeler who was dropped.

Findings and rulings:
- An ending is found by counting words, which can't tell a quick "What year?" from an interruption. It's up to the instructor to rule on those.
- Any change to a ruling's two pairs makes it lapse, even a fixed typo. So a student can stop a ruling from counting, though its comment stays and the class's table shows the lapse.
- Removing a question leaves no trace of its ruling, its overruling or its flag, even if the same pair is typed again.
- A folded answer that begins with blank lines may show none of its words until it's unfolded.
- A long chart's question numbers overlap in print, as they do with 60 questions.

Speed:
- The class's screen counts every answer each time it's drawn. One student's 20 interviews, all of the largest size, add about half a second.
- The largest Yiddish transcript, of 300 answers of 20,000 characters, takes about a minute to open. With answers of 2,000 characters it takes about a second.

## What's proved
The proofs take Stet's store and sign-in as given, and say nothing of a call that panics. They cover the server and the functions that it shares with the page. What the page sends and shows is only tested, such as which wording it says that someone saw.

**Who may change what** (src/rules.stet). These hold for every change that the server can make, and are also checked on every save:
- Only an instructor starts a class. Only its own instructor changes it or its story length, removes its students, assigns its labelers, overrules labels, or makes, changes or withdraws a ruling.
- Students join a class only in their own name.
- Only a student of the class starts an interview. Only its interviewer changes its details, questions and answers, or deletes it.
- Only its interviewer moves an interview, and only into a class that they're a student of. It keeps its details and whether it's handed in. It keeps its labeler if they're a student there, and otherwise has none.
- Starting an interview, or moving one in, never leaves its student with more than 20 in that class.
- A labeler is a student of the same class, and a disabled account is never made one. That a removed student has nothing left to label is only checked as it runs.
- Only the assigned labeler changes the classmate's label, and a question that's new or reworded has no labels.
- A question that loses the instructor's label by rewording is flagged until the instructor labels it again, and no other is flagged. Counting those for the class's table is only tested.
- Every question has an answer and a place of its own in the order. A deleted interview leaves no question or answer behind, and a removed question leaves no ruling.

**When a ruling lapses** (`keeps_track` in src/order.stet). It lapses when its own question or answer changes, when the pair before it does, or when that pair is no longer just before it. Nothing else makes it lapse, and undoing the change doesn't bring it back. This holds for every change too, but isn't checked on a save.

**Who may read what** (src/access.stet and the queries):
- An interview's interviewer and its instructor can open it, and nobody else can.
- A class's instructor, and nobody else, gets its code and its list of interviews.
- A labeler's sheets have the questions of just the interviews that they're assigned, each once and in order.

**Secrets** (src/secrecy.stet and src/write_secrecy.stet). Only its interviewer and its instructor may know an interview's answers, rulings, comments, title and date, who took part, or whether an answer was changed. Only its instructor may know a class's join code.
- No reply or refusal depends on what's secret from its caller, so none gives away an answer's length or an ending either. That's proved of every call about classes, interviews, labels and rulings, with the exceptions below.
- What a labeler is sent of their assignments stays the same whatever the answers and rulings are.
- No change copies a secret to where its own caller could read it. That isn't proved of starting an interview, or of adding or reordering questions.
- Only six calls can read a saved answer, and six a saved ruling, and all of them are covered above. The compiler refuses any other way to look inside either (src/main.stet).

The proofs about secrets leave these to tests, mostly in src/access.tests:
- Starting a class, removing a student, and an instructor's sharing out. Joining a class is proved to keep every secret but the codes, since it has to tell whether one is right.
- Questions, labels, story lengths and ids, which those proofs treat as known to everyone. So it isn't proved that no other call gives away a question, or that a new question's id doesn't show when it was typed.
- A change by the interviewer or the instructor that copies a secret to where someone else could read it. A question is proved to be saved as it was typed, though.
- A call that's added later, and gives away a title, a code, or that there's a ruling or a correction.

Nor do they cover the log, or how long a call takes.

**What an accepted change saves** (src/transcript.stet, labeling.stet, rulings.stet, assignments.stet and interviews.stet):
- New questions come last, in the order given, each with its own answer. A reordered one lands where it was put. Adding, reordering, correcting or removing one keeps the other questions and answers as they were, and in order.
- No question or answer is added or corrected to a blank. Which characters count as invisible is only tested.
- A label or an overruling is saved as it was given, and only on the wording that was seen. An overruling keeps the classmate's label.
- A ruling is saved as it was given, only on the two pairs as they were seen, and never on a first question. Making or withdrawing one changes no other.
- Assigning saves the labeler who was chosen, and changes no other interview's labeler or details.
- Sharing out never picks an interview's interviewer or narrator, and never replaces a labeler.
- Deleting an interview leaves the others' details, questions, answers and labels as they were.

**Moving an interview** (src/interviews.stet):
- The interviewer's move to another class is accepted just when they're a student of it, they have fewer than 20 interviews there, and its instructor isn't the narrator. The interview is then in that class, and only they and that class's instructor can read it.
- A move changes no question, answer, label, flag, ruling, class or other interview.
- A move that's refused changes nothing. Nor does one to the class that it's in, which is never refused to its interviewer.

**Pasting** (share/pasting.stet). Each question comes from a single line, which was read as having a question's mark or stands under such a line. Nothing else about a paste is proved. It's only tested that marks are read rightly, that every question is found, once and in order, with its own answer, that no word, note or number other than numbering is lost, that a mark inside a note starts nothing, and that lines which were run together are refused.

**The figures** (src/interviews.stet, share/exchanges.stet, share/findings.stet and share/stories.stet):
- They're worked out from each saved question once and in order, with its own answer's length and its own class's story length. The instructor's label counts if there is one, and otherwise the classmate's. A ruling counts until it lapses. Counting the words is only tested.
- A kind's figure, as it's written out, is the median of its answers' lengths. No other kind or unlabeled question counts, and a kind with no questions has no figure.
- The run that's found has no follow-up or unlabeled question in it, and it's the earliest of the longest.
- A question is after a story just when the answer before it is long enough, or a ruling on it counts. The ruling then says whether it's an ending, and with no ruling the two answers' lengths do. The first question is never after a story.
- A kind's tally counts just its own questions that are after a story, and those of them that are endings. A kind with none has no tally.
- A student's or a class's list has each of its interviews once. Pooling their figures is done on the page, so it's only tested, as is judging each by itself and by its own story length.

## What's checked as it runs
- On every save: that a labeler isn't the interviewer, that a removed student has nothing left to label, that only an admin sets someone else's name, that no title or name is made blank, the lengths of texts, and that a story length is from 10 to 500.
- At a start, on rows that another release saved: that labelers are classmates, that each question has an answer and an interview, that each ruling has a question, and that no two questions share a place.

## What's only tested
Counting words, the limit of 300 questions, that a student with fewer than 20 interviews can start another, accounts, and everything on the page, including the charts, the list of endings, the notices of lapsed rulings and which kinds are named as longest and shortest. So is that sharing out finds a labeler and picks the least busy, and that students aren't told who is disabled. So is that a change which is allowed is accepted, for which src/model.tests compares the server with a plain list on generated steps.

src/access.tests plays scenes twice with a secret changed, and tries every route as an outsider. src/readme.tests follows the example above. Other tests read back each figure, and try stale screens, races, lost replies and crashes. Generated steps test that what's typed during a slow save lands in its own field or is quoted back, and that one press of a key changes at most one label. test/largest.py puts the largest interview through the built server, and test/old_data.py and test/before_rulings.py start it on data that earlier releases saved. The Yiddish examples haven't been read by a native speaker.

Whoever runs the server can read its files, which aren't encrypted. Any admin can demote or disable another.

## Finding your way
NOTES.md has the program's rules. These commands check it:

    stet prove --thorough              # proves the claims
    stet test --thorough --scripts     # runs every test, and needs Chromium and Python 3
    stet accept                        # records the saved types, after they change

- src/ is the server. Start with state.stet, rules.stet and access.stet. share/ has what the page uses too.
- site/ is the page, which starts in site/src/app.stet.
- An interview *moves* to another class, and a question is *reordered*, though the call for that has the address transcript/move. A *mark* says who is speaking in a paste, as `Q:` does, and a *flag* says that a question was reworded since the instructor labeled it.
- The page uses Stet's look, data table, sortable list, dialogs, menus, tabs, toasts, tooltips and shortcuts. It leaves out the combobox, since a class is small enough for a select or a menu. Stet has no part for charts, so those are drawn here. A long chart has an overview in place of extra/zoomable, which scales a whole picture, and would shrink the bars' numbers and letters with it.

## Putting it online
Stet's pages are experimental, and `stet doc KNOWN.pages` lists their known bugs.

The server starts with no settings, but nobody can start a class until there's an admin. For a hosting service, run `stet release --verify --target x86_64-linux-gnu` and then `stet deploy docker`, which adds a Dockerfile and out/backup. Ship everything in out/, and give it these settings. `stet doc DEPLOY BACKUPS` has the rest.
- HOST=0.0.0.0 serves other machines, and PORT is 8080 by default. HOSTS lists the names that people call it by, separated by commas, such as notes.example.com or a router's nas.lan or nas.fritz.box. The server refuses any other, apart from an address or a local name such as localhost.
- STET_BEHIND_PROXY=https says that a proxy in front of it handles TLS. With no proxy, as on a local network, set it to `none`. Passwords and cookies then travel unencrypted.
- DATA is the folder that it saves in, which has to be on a disk that lasts. After the first start, set DATA_THERE=1, so that it won't start empty if that disk is missing. Back it up with `out/backup --from FOLDER --to NEW_FOLDER`, and never with cp.
- ADMIN_EMAIL and ADMIN_PASSWORD add an admin. Use an address that's yours, since its mail can reset the password. If no admin can sign in, a new address adds another.
- SMTP is the mail relay's HOST:PORT, and SMTP_LOGIN is user:password@HOST if it needs a login. MAIL_FROM is the sender's address, and SITE_URL is where a mail's links lead.
