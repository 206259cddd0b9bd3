# Reviews

## 2027-01-09, at d96b59f
I found three small bugs, and none in moving an interview or in who can read one.

I tried these on the built server and in Chromium:
- Moves by every role and by a stranger, there and back, and to made-up classes. Then 300 moves racing with assigning, sharing out and labeling, followed by `kill -9` and a restart.
- Screens and forms left open during a move, a correction that's undone, or a removal. Also a double click, fast labeling keys, a reload or a sign-out with text half typed, and what a labeler's page is sent when an answer changes.
- Folding at 390 px in both languages, and some 30 odd pastes through the function that reads them.
- 34 interviews of the largest size, in eight kinds of text. The slowest query took 1.6 s.

### Bugs, worst first
**1. A note inside a pasted mark's note makes the outer one count as speech.**
- Input: paste these two lines, and press "Add them".

      Q: Where?
      A [speaks Polish for a while [unclear]]: Yes.

- Right: an answer of 1 word, or else a refusal. NOTES.md says that a mark's note is kept in square brackets, and that a note isn't counted. With the same note after the colon, it's 1 word.
- Seen: it's previewed and saved as `[speaks Polish for a while [unclear] Yes.`, with a bracket lost, and counts as **6 words**. The chart and the figures use that length.

**2. A pasted mark's note is dropped or garbled if it has no letters, unless it's a time like 0:09.**
- Input: paste `Q: Who?` followed by `A [?]: Me.`, or by `A [12.05]: So.`, or by `A [0:9]: So.`
- Right: `[?] Me.`, `[12.05] So.` and `[0:9] So.`, each of 1 word. NOTES.md says that the note is "kept, in square brackets, at the start of what was said".
- Seen: `Me.` and `So.` are saved, with the note gone and no warning. The third is saved as `9]: So.`, which counts as 2 words.

**3. A folded answer that begins with blank lines shows none of its words.**
- Input: in the Answer field, enter three blank lines, then "It began in winter." and over 500 more characters. Add it, and choose its bar under Findings.
- Right: its opening words, since NOTES.md says that it's folded "to its opening". Blank lines at the end are already passed over when an answer is folded to its end.
- Seen: an empty space and "…", at both 390 and 1,200 px. "Show all" is still offered.

### For the owner to decide
I saw each of these. None breaks a written rule, and README.md's Limits names the first three.
- **A student can shed a ruling or an overruling with no trace.** Ann removed a question that had both, and typed the same pair again. The class's table then counted nothing as lapsed or reworded. She can also move a handed-in interview out of its instructor's sight, with no notice.
- **A comment can reach another instructor.** Its form tells Rivke "Only you and the interviewer see it", but after Ann's move to Fall, Moyshe is sent it. The ticket asks for that, so the form's promise may be what should change.
- **A pasted `Q: Where? Cy: In Vilne.` puts the answer on the labeler's sheet.** Only the preview guards against that.
- **A former instructor can become the labeler of answers that she has read.** Rivke teaches Spring and is a student of Fall. After the move, sharing out picked her. When she's the labeler, Moyshe sees no "knows the answers".
- **The refusal to move into the narrator's class is easily got round.** Ann changed the narrator to "Someone outside the class", the move was accepted, and the narrator could read the answers.
- **Moving back doesn't bring back a labeler who was dropped.** The instructor has to assign them again.
- **Escape closes "Paste a transcript" and discards its text without asking,** with any mending that was done there. After a reload, the text is at least quoted back.
- **The largest Yiddish transcript takes 46 to 69 s to open in Chromium** (300 answers of 20,000 characters), against 1.2 s in English. That's far beyond a real interview, and 300 Yiddish answers of 2,000 characters take 1.2 s.

## 2027-01-09, a second review, at 2c77b12
The code is as it was above, so I looked elsewhere. I found three more bugs, all in typing up an interview, and none in accounts or the figures.

I tried these on the built server and in Chromium:
- Accounts: joining while invited, inviting an address that's taken, changing a password, and being demoted or disabled with a screen or a dialog open. Then someone else signing in there, and Back after a sign-out.
- Typing during a slow save, correcting or ruling in two tabs at once, labeling offline, the Yiddish letters, and reordering 300 questions by key and by pointer.
- A class of 32 with 96 interviews: sharing out, sorting, searching in Yiddish, and screens from 320 px wide. Its medians and tallies matched a separate count in Python.
- Odd names, dates and story lengths, and some 20 pastes with times, numbers and brackets around their marks.
- A restart during a paste, a second server on the same data, and data that's cut short or missing. I didn't try deploying or backups.

### Bugs, worst first
**1. Words that are typed in the Answer field during a save end up in the next question.**
- Input: delay the network by 800 ms in Chromium. Type `Where?` and `In Vilne.`, and press "Add to the transcript". At once click in Answer, which still shows its text, and type ` We hid there.`
- Right: the words stay in an Answer field, or are quoted back as not taken, as they are under "Correct". They were typed as an answer, and a labeler sees only questions.
- Seen: with no notice, "Question 2" holds ` We hid there.`, and Answer is empty. I typed the next pair after that and added it, and the labeler was sent ` We hid there. Why?`. Only the student's noticing prevents that. A delay of 300 ms did the same.
- It also happens to someone who goes straight on to the next pair. With 800 ms, I pressed Add, and typed `Why?`, Enter and `Because we were afraid.` The Question field then held `Because we were afraid.`, and a notice quoted `Why?` as not taken. With 400 ms, each went to its own field.

**2. A pasted note that begins like a mark is counted as speech.**
- Input: paste these two lines, and press "Add them".

      Q: Where?
      [A: no answer, she is crying]

- Right: an answer of 0 words, or else a refusal. NOTES.md says that a note in square brackets isn't counted.
- Seen: it's saved as `no answer, she is crying]`, with a bracket lost, and counts as **5 words**. In the same way, a line `[Q: inaudible]` is previewed as the question `inaudible]`.

**3. A paste drops a spoken number that stands just before a run-together question.**
- Input: paste these lines, whose answer has wrapped, and press "Add them".

      Q: When were you born?
      A: In the winter of
      1932. Q: Where?
      A: In Vilne.

- Right: `1932.` stays in the first answer, or else a refusal, as when the second and third lines are joined. It's what the narrator said, and it can't be the number of one of 300 questions.
- Seen: "2 questions found", and the first answer is saved as `In the winter of`. The year is gone, with no warning.

The first review's bug 2 has a likelier input too. `[00:01:25] A (sighs): So.` is saved as `[sighs] So.`, without its time, though `[00:01:25] A: So.` keeps it.

### For the owner to decide
I saw each of these, and none breaks a written rule.
- **A labeling key that's held down runs through the questions.** Eight repeats of 2 labeled one question, and replaced the labels of the next seven. There's no undo. A double click on a kind gives the label and takes it off again.
- **A removed student can still hand work in.** Cy added a question after his removal and handed it in, and sharing out gave it to Ann. The instructor can't delete such an interview, or leave it out of the class's figures.
- **Two students with the same name look the same** in the labeler's menu, and a student can change their name to a classmate's. The instructor isn't sent their email addresses.
- **Two sound pastes are refused, with advice that doesn't fit.** `Q: You moved to L.A.: why?` "seems to have an answer in its question", as does a question with `זי״ע:` in it. A question on the line under `Q [0:05]:` "should begin with A:", though one under `Q:` is accepted.
- **A long chart's numbers overlap in print.** With 60 questions, in Chromium's print view at 720 px, the questions' numbers can't be read from 10 on.
