# Reviews

## 2027-01-09, at d96b59f
I found three small bugs, and none in moving an interview or in who can read one.

I tried these on the built server and in Chromium:
- Moves by every role and by a stranger, there and back, and to made-up classes. Then 300 moves racing with assigning, sharing out and labeling, followed by `kill -9` and a restart.
- Screens and forms left open during a move, a correction that's undone, or a removal. Also a double click, fast labeling keys, a reload or a sign-out with text half typed, and what a labeler's page is sent when an answer changes.
- Folding at 390 px in both languages, and some 30 odd pastes through the function that reads them.
- 34 interviews of the largest size, in eight kinds of text. The slowest query took 1.6 s.

### Bugs, worst first
**1. A note inside a pasted mark's note makes the outer one count as speech.**
- Input: paste these two lines, and press "Add them".

      Q: Where?
      A [speaks Polish for a while [unclear]]: Yes.

- Right: an answer of 1 word, or else a refusal. NOTES.md says that a mark's note is kept in square brackets, and that a note isn't counted. With the same note after the colon, it's 1 word.
- Seen: it's previewed and saved as `[speaks Polish for a while [unclear] Yes.`, with a bracket lost, and counts as **6 words**. The chart and the figures use that length.

**2. A pasted mark's note is dropped or garbled if it has no letters, unless it's a time like 0:09.**
- Input: paste `Q: Who?` followed by `A [?]: Me.`, or by `A [12.05]: So.`, or by `A [0:9]: So.`
- Right: `[?] Me.`, `[12.05] So.` and `[0:9] So.`, each of 1 word. NOTES.md says that the note is "kept, in square brackets, at the start of what was said".
- Seen: `Me.` and `So.` are saved, with the note gone and no warning. The third is saved as `9]: So.`, which counts as 2 words.

**3. A folded answer that begins with blank lines shows none of its words.**
- Input: in the Answer field, enter three blank lines, then "It began in winter." and over 500 more characters. Add it, and choose its bar under Findings.
- Right: its opening words, since NOTES.md says that it's folded "to its opening". Blank lines at the end are already passed over when an answer is folded to its end.
- Seen: an empty space and "…", at both 390 and 1,200 px. "Show all" is still offered.

### For the owner to decide
I saw each of these. None breaks a written rule, and README.md's Limits names the first three.
- **A student can shed a ruling or an overruling with no trace.** Ann removed a question that had both, and typed the same pair again. The class's table then counted nothing as lapsed or reworded. She can also move a handed-in interview out of its instructor's sight, with no notice.
- **A comment can reach another instructor.** Its form tells Rivke "Only you and the interviewer see it", but after Ann's move to Fall, Moyshe is sent it. The ticket asks for that, so the form's promise may be what should change.
- **A pasted `Q: Where? Cy: In Vilne.` puts the answer on the labeler's sheet.** Only the preview guards against that.
- **A former instructor can become the labeler of answers that she has read.** Rivke teaches Spring and is a student of Fall. After the move, sharing out picked her. When she's the labeler, Moyshe sees no "knows the answers".
- **The refusal to move into the narrator's class is easily got round.** Ann changed the narrator to "Someone outside the class", the move was accepted, and the narrator could read the answers.
- **Moving back doesn't bring back a labeler who was dropped.** The instructor has to assign them again.
- **Escape closes "Paste a transcript" and discards its text without asking,** with any mending that was done there. After a reload, the text is at least quoted back.
- **The largest Yiddish transcript takes 46 to 69 s to open in Chromium** (300 answers of 20,000 characters), against 1.2 s in English. That's far beyond a real interview, and 300 Yiddish answers of 2,000 characters take 1.2 s.
