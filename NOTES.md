# Notes

No question about the spec is open.

## Rules that must always hold
Who may see what:
- An answer is seen only by its interviewer and by the instructor of that class. The same goes for its length, for every chart, figure and ending that's made from it, and for rulings and their comments. The person who was interviewed, other instructors and admins don't see them.
- A labeler sees only the questions of the interviews that they're assigned, with the labels on them. They don't see the title, the date or who took part. Nothing that they're sent depends on an ending, a ruling or a comment, and a new question's id doesn't show when it was typed.
- Only a class's instructor sees its join code, its list of interviews and its figures. Its students see each other's names, and aren't told who is disabled.

Classes and interviews:
- Only an instructor starts a class, and only its own instructor changes it or its story length.
- Students join a class themselves, and only its instructor removes them.
- Only a student of a class starts an interview in it, and only in their own name.
- Only its interviewer moves an interview, and only into a class that they're a student of. A move loses or changes no question, answer, label, flag or ruling, and touches no other interview.
- A student who has 20 or more interviews in a class keeps them, but can't start another there or move one in.

Typing up:
- Only the interviewer types, changes, reorders or deletes an interview's questions and answers. An instructor can't delete an interview.
- Every question has an answer, and nothing is left behind when a question is removed or an interview is deleted.
- No two questions of an interview share a place. New ones come last, in the order given, and adding, reordering, correcting or removing one keeps the others in order.
- Words that are typed as an answer never land in a question, however slow the connection.
- A paste adds exactly what its preview showed, or else nothing. It loses no word, number or note, apart from its marks and their numbering, and each question holds only the one line that was marked as that question.

Labels and rulings:
- Only the class's instructor assigns a labeler, who is always a student of the same class, and never the interviewer. A disabled account is never made one, by hand or by sharing out.
- Only the assigned labeler labels a question, and only the class's instructor overrules a label. The instructor's label wins, and the classmate's is kept beside it.
- One press of a key changes at most one label, however long it's held.
- A label never outlives the wording that it was given for. A question that loses the instructor's label by rewording stays flagged until the instructor labels it again.
- Only the class's instructor makes, changes or withdraws a ruling.
- A ruling never counts for any words or neighbor but those that the instructor saw. It lapses when its own pair or the one before it changes, or when that one is no longer just before it, even if that's undone. One that was begun before such a change is refused.

The figures:
- They count each question once and in order, with its own answer's length and the label that counts.
- Each kind's figure is the median number of words in its answers. Unlabeled questions are left out, and a kind with no questions has no figure.
- The run that's pointed out has no follow-up in it, and no such run is longer.
- Every ending and tally follows from two neighboring answers of one interview, or from a ruling that hasn't lapsed. An interview's first question is never after a story.

Across releases:
- Data that an earlier release saved still opens, with nothing lost.

## Other rules
Accounts and classes:
- Anyone may create an account, and starts as a student. Only an admin lists, invites or disables accounts, or makes someone an instructor.
- An instructor who is made a student again loses their classes, and the answers in them, until they get the role back. A class isn't handed on, so when its instructor leaves, only each interviewer reads the answers.
- Removing a student ends their labeling in that class and replaces its join code. They keep their own interviews and can move them out, and until then the instructor sees those.
- The instructor sees "disabled" beside such a student in the list of students, and wherever they're shown or offered as a labeler. What they were already assigned stays theirs until the instructor changes it.

Interviews:
- An interview can't be dated later than tomorrow in UTC. Its narrator is a classmate, or else someone outside the class, and a new interview's form starts with neither chosen.
- Handing in tells the instructor that an interview is ready. It locks nothing, and a labeler may be assigned earlier.
- "Move to another class" is offered to an interviewer who has another. It lists each with its instructor and none chosen, says who will be able to read the answers and whether the labeler will be dropped, and gives the reason for a refusal.
- A moved interview keeps its address, its narrator even if they aren't in the new class, and a labeler who is in it even if they're disabled. It then counts only in that class, whose instructor takes over its labels and rulings. The old class keeps nothing of it, and it can be moved again, or back.

Typing up:
- A question has up to 1,000 characters and an answer up to 20,000.
- A question, an answer, a title or a name can't be blank, which is to have only spaces and invisible characters. So a silence is typed as [silence]. A blank that's already saved loads, and has to be filled in when its form is next saved.
- The caret goes to the next question as "Add to the transcript" is pressed, and not when the save ends. So someone who clicks in Answer meanwhile stays there, even if she hasn't typed yet. What's typed during a save, with the Yiddish letters too, lands in the field that it was typed for or is quoted back. A pair that can't be saved stays in its fields.
- A word is whatever stands between spaces, long dashes (—) or runs of two or more hyphens (- or ־), and has a letter or a digit in it. So בית־מדרש, ס'איז, well-known and no...never are one word each, and no--never is two. A transcriber's note in square brackets isn't counted, and stands for a space. So [silence] is 0 words, and grand[m]other is two.

Pasting:
- The preview shows the pairs, numbered as they will be, with each answer's word count. A paste that's refused shows its problem and no pairs.
- A question takes one line, and an answer any number. A question's second line gets the paste refused, since it can't be told from an answer whose mark wasn't understood.
- A paste is refused if either mark stands inside a question, even in a note, or if both stand inside an answer, as when lines are run together. In mid-sentence, the words answer, question and פֿראַגע aren't marks.
- Any number of notes may stand in a mark, in square or round brackets, as in `[00:01:25] A (sighs):`. Each is kept whole and in order, in square brackets, at the start of what was said, even one that's only a number, as in `(1) Q:`. Outside a note, digits that are joined by punctuation, as in 1,200 or 12.05, are one number, and so aren't numbering.
- Square brackets hide a mark that's inside them, colon and all, even if they're wrapped over several lines. Its line is then like any other with no mark, and so is a line that begins inside them. But an answer with both marks in one wrapped note is refused, since two stray brackets would swallow whole pairs. `[Q]:` is a mark, and a bracket that's never closed hides nothing. Nor do round brackets, so the line `(A: no answer)` is the answer `no answer)`, of 2 words.

Labeling:
- An interview needs a labeler when it's handed in, has no labeler and has an unlabeled question. Sharing out gives each of those to the classmate with the fewest assigned, leaving out its interviewer, its narrator and anyone who is disabled.
- The instructor may choose the narrator as labeler, since a class of two has nobody else. Whenever the labeler is the narrator, the instructor sees "knows the answers" beside them, in the class's table and on the interview.
- A new labeler takes over the labels that are there. A labeler can't change a question that the instructor has labeled.
- A labeler's key or button is stopped once if its question has just been reworded, and a key if it has been removed. The arrow keys repeat when they're held.
- Rewording a question removes both of its labels, and changing its answer or its place doesn't. A flagged question says "Reworded since the instructor labeled it" to its interviewer and instructor, and not to the labeler. The class's table counts the flags of each interview.

Stories and rulings:
- A story is an answer with at least the class's story length in words, which starts at 40 and is a whole number from 10 to 500. The next question ended it if its own answer isn't a story and has at most a quarter as many words, whatever their labels.
- The instructor can rule that any question but the first did or didn't end a story. A ruling wins, and its question counts as asked after a story, so an interview that has one is never said to lack stories. It's shown with the verdict that it overturned, which is what counting gives at the class's story length today.
- A ruling may have a comment of up to 500 characters, and its form says that this goes with a moved interview to the other class's instructor.
- Once a ruling lapses, counting decides again. Its comment stays, under "Changed since the instructor ruled on it", until the instructor rules again or withdraws it, and the class's table counts those for each interview. One whose question has become the first can only be withdrawn. If the change comes while the form is open, the form keeps the comment and shows the pairs as they now are, and can be sent again.

The findings:
- The median of an even number of answers is halfway between the middle two.
- An unlabeled question ends a run, since it might turn out to be a follow-up. Of two equally long runs, the earlier is shown.
- A kind's tally is how many of its questions ended a story, out of those asked after one, by the label that counts. Unlabeled questions are left out, and the line under the tallies counts just those of them that follow a story.
- The figures across several interviews pool all their labeled answers, and aren't a median of medians. Pooled tallies judge each interview by its own class's story length.
- A chart that's too long for the screen has an overview of the whole interview above it, with its endings, and scrolls to the chosen bar.
- A chosen answer of over 500 characters or 5 lines is folded until it's asked for. Where two pairs are shown together, in the ruling's form or the findings, the earlier answer is folded to its end, and any other to its opening.
