# Notes

## Open questions
- **Where should the caret be if a student clicks in Answer during a save, and hasn't typed by its end?** It stays in Answer. Moving it would put the words that she's about to type in a question.
- **Should round brackets hide a pasted mark, as square ones do?** They don't, so the line `(A: no answer)` is the answer `no answer)`, of 2 words. The preview shows that.

## Rules that must always hold
Who may see what:
- An answer is seen only by its interviewer and by the instructor of that class. The same goes for its length, and for every chart and figure that's made from it. The person who was interviewed, other instructors and admins don't see it.
- A labeler sees only the questions of the interviews that they're assigned, with the labels on them. They don't see the title, the date or who took part, and a new question's id doesn't show when it was typed.
- Endings, rulings and comments are seen only by the interviewer and the instructor, and nothing that a labeler is sent depends on them.
- Words that are typed as an answer never land in a question, however slow the connection.
- A pasted question holds only the one line that was marked as that question.
- A paste that's accepted loses no word, number or note, apart from its marks and their numbering.
- What a paste adds is exactly what its preview showed.
- Only a class's instructor sees its join code, its list of interviews and its figures. Its students see each other's names, and aren't told who is disabled.

Who may do what:
- Only an instructor starts a class, and only its own instructor changes it or its story length.
- Students join a class themselves, and only its instructor removes them.
- Only a student of a class starts an interview in it, and only in their own name.
- Only its interviewer moves an interview, and only into a class that they're a student of.
- A move to another class loses or changes no question, answer, label or ruling, and touches no other interview.
- A student who has 20 interviews in a class starts no more there, and moves no more there. Anyone who already has more keeps them.
- Only the interviewer types, changes, reorders or deletes an interview's questions and answers. An instructor can't delete an interview.
- Only the class's instructor assigns a labeler.
- A labeler is always a student of the same class, and never the interviewer.
- A disabled account is never made a labeler, by hand or by sharing out.
- Only the assigned labeler labels a question, and only the class's instructor overrules a label.
- One press of a key changes at most one label, however long it's held. The arrow keys repeat.
- The instructor's label wins, and the classmate's is kept beside it.
- A label never outlives the wording that it was given for.
- A question that loses the instructor's label by rewording stays marked until the instructor labels it again.
- Only the class's instructor makes, changes or withdraws a ruling.
- A ruling never counts for any words or neighbor but those that the instructor saw. It lapses when its own pair or the one before it changes, or when that one is no longer just before it, even if that's undone. One that was begun before such a change is refused.
- Every question has an answer, and nothing is left behind when a question is removed or an interview is deleted.

The order of the questions:
- No two questions of an interview share a place.
- New questions come last, in the order given. Adding, moving, correcting or removing one keeps the others in order.

The figures:
- They count each question once and in order, with its own answer's length and the label that counts.
- Each kind's figure is the median number of words in its answers. Unlabeled questions are left out, and a kind with no questions has no figure.
- The run that's pointed out has no follow-up in it, and no such run is longer.
- Every ending and tally follows from two neighboring answers of one interview, or from a ruling that hasn't lapsed. An interview's first question is never after a story.

Across releases:
- Data that an earlier release saved still opens, with nothing lost.

## Other rules
- Anyone may create an account, and starts as a student. Only an admin lists, invites or disables accounts, or makes someone an instructor.
- An instructor who is made a student again loses their classes, and the answers in them, until they get the role back.
- A class isn't handed on to another instructor. When its own leaves, only each interviewer reads the answers.
- Removing a student ends their labeling in that class and replaces its join code. They keep their own interviews, and the instructor still sees those.
- "Move to another class" offers the interviewer's other classes, each with its instructor and none chosen, and says who will be able to read the answers. With no other class it isn't offered. A student who was removed from a class can still move their interviews out of it.
- A moved interview keeps its address, details, handing in, labels, marks, rulings and comments, and its narrator even if they aren't in the new class. It keeps its labeler if they're a student there, even a disabled one. Otherwise it has none, and the form says so first.
- It then counts only in the new class, and is judged by that one's story length. That class's instructor takes it over, with the earlier labels and rulings, and the old class keeps nothing of it. It can be moved again, or back.
- An interview can't move to a class that its narrator teaches. Someone who has more than 20 in a class can't move one back there.
- Moving an interview to the class that it's in changes nothing, and is never refused to its interviewer. A move that's refused says why, and changes nothing.
- An interview has at most 300 questions. A question has up to 1,000 characters and an answer up to 20,000. Neither can be blank, so a silence is typed as [silence], which is 0 words.
- The caret goes to the next question as "Add to the transcript" is pressed, and not when the save ends, so someone who has clicked in Answer meanwhile stays there. What's typed during a save, with the Yiddish letters too, lands in the field that it was typed for or is quoted back. A pair that can't be saved stays in its fields.
- A text with only spaces and invisible marks in it is blank. One that's already saved still loads, and has to be filled in when its pair is next corrected.
- A title or a name can't be blank either. One that's already saved still loads, and has to be filled in when its form is next saved.
- A word is whatever stands between spaces, long dashes (—) or runs of two or more hyphens (- or ־), and has a letter or a digit in it. So בית־מדרש, ס'איז, well-known and no...never are one word each, and no--never is two. Saved answers are counted in the same way.
- A transcriber's note in square brackets, such as [laughs], isn't counted, and stands for a space. So grand[m]other is two words.
- Handing in tells the instructor that an interview is ready. It locks nothing, and a labeler may be assigned earlier.
- Rewording a question removes both of its labels. Changing its answer or its place keeps them.
- A marked question says "Reworded since the instructor labeled it" to its interviewer and instructor, and not to the labeler. The class's table counts them for each interview. The mark changes no figure, and removing a question leaves no trace.
- A labeler's key or button is stopped once if its question has just been reworded, and a key if it has been removed.
- A new labeler takes over the labels that are there. A labeler can't change a question that the instructor has labeled.
- An unlabeled question ends a run, since it might turn out to be a follow-up. Of two equally long runs, the earlier is shown.
- The median of an even number of answers is halfway between the middle two.
- An interview can't be dated later than tomorrow in UTC. Its narrator is a classmate, or else someone outside the class, and a new interview's form starts with neither chosen.
- The instructor may choose the narrator as labeler, since a class of two has nobody else. Whenever the labeler is the narrator, the instructor sees "knows the answers" beside them, in the class's table and on the interview.
- Sharing out gives each interview that's handed in, has no labeler and has an unlabeled question to the classmate with the fewest assigned, leaving out its interviewer, its narrator and anyone who is disabled.
- The instructor sees "disabled" beside such a student in the list of students, and wherever they're shown or offered as a labeler. What they were already assigned stays theirs until the instructor changes it.
- The figures across several interviews pool all their labeled answers, and aren't a median of medians.
- A story is an answer with at least the class's story length in words, which starts at 40 and is a whole number from 10 to 500. The next question ended it if its own answer isn't a story and has at most a quarter as many words. Labels play no part in that.
- The instructor can rule that any question but the first did or didn't end a story, with a comment of up to 500 characters. A ruling wins, and its question counts as asked after a story, whatever the lengths. So an interview that has one is never said to lack stories.
- Once a ruling lapses, counting decides again. Its comment stays, under "Changed since the instructor ruled on it", until the instructor rules again or withdraws it, and the class's table counts those for each interview. One whose question has become the first can only be withdrawn.
- The ruling's form says that its comment goes with a moved interview to the other class's instructor.
- When a ruling is refused because its pairs have changed, its form stays open with the comment and shows them as they now are. It can then be sent again.
- A ruling is shown with the verdict that it overturned, which is what counting gives at the class's story length today.
- A kind's tally is how many of its questions ended a story, out of those asked after one, by the label that counts. A kind with none has no tally, and unlabeled questions are left out. The line under the tallies counts only the unlabeled questions that follow a story. Pooled tallies judge each interview by its own class's story length.
- A chart that's too long for the screen has an overview of the whole interview above it, with its endings, and scrolls to the chosen bar. A chosen answer of over 500 characters or 5 lines is folded until it's asked for. Where two pairs are shown together, in the ruling's form or the findings, the earlier answer is folded to its end, and any other to its opening.
- A paste is previewed as its pairs, numbered as they will be, with each answer's word count. One that's refused shows its problem and no pairs.
- A pasted transcript is added whole or not at all. It's refused if either mark stands inside a question, as in `Q: Where? A: In Vilne.`, or if both stand inside an answer. In mid-sentence, the words answer, question and פֿראַגע aren't marks.
- A pasted question takes one line, and a second gets the paste refused, since it can't be told from an answer whose mark wasn't understood. An answer may take any number.
- Outside its notes, each number in a pasted mark has to be a whole number from 1 to 300, which is numbering and is dropped. Digits that are joined by punctuation, as in 1,200 or 12.05, are one number, so they get the paste refused.
- Any number of notes may stand in a pasted mark, in square or round brackets, as in `[00:01:25] A (sighs):` or `A [?]:`. Each is kept whole and in order, in square brackets, at the start of what was said, even one that's only a number, as in `(1) Q:`. A question whose mark has a note has to be on that mark's line.
- A mark that's inside square brackets, colon and all, is part of that note, even if the note is wrapped over several lines. It starts no question or answer, so its line is like any other with no mark, and so is a line that begins inside a wrapped note. `[Q]:` is still a mark, and a bracket that's never closed hides nothing.
- In a question, a mark in a note still gets the paste refused. In an answer it doesn't, unless one wrapped note has both marks, since two stray brackets would then swallow whole pairs.
