# Notes

## Open questions
None.

## Rules that always hold
Who may see and do what:
- A visitor sees nothing but the forms for signing in and joining.
- A trainee sees the open exercises, and their own copies, results and record. They never see a draft, another trainee's work or record, or a wrong version that isn't in one of their own copies.
- Only a senior clerk writes, publishes or closes an exercise, and sees the reports and anyone's record. Any of them may work on any exercise. An admin is a senior clerk who also gives out roles.
- Only a trainee takes a copy, and only they can mark it or hand it in. A senior clerk can read it once it's handed in.

Exercises:
- A wrong version always differs from its slip, and is published only if a reader can see how.
- A published exercise can't be edited, and once someone has a copy it can't be withdrawn or deleted.

Copies and rounds:
- I get one copy for each round of an exercise, and it never changes, whether I reload, use another device or come back next week.
- My copy has exactly as many wrong versions as the senior clerk asked for, and every other line is as on its slip.
- Each running balance is the opening balance plus the lines down to its own, as they're written in that copy.
- No two copies of an exercise have the same set of errors, whoever's and whichever round they are.
- Until I hand a round in, nothing tells me which of its lines were planted, which kinds of mistake it has, which lines I've met before, or whether a flag is right. That includes my record and my reminders.
- My first copy is round 1. Going again from a round only ever leads to the one after it, once that round is handed in, and while the exercise is open.
- I'm never dealt an error that I've already met in that exercise. A round is dealt only if more errors that I haven't met remain than a copy plants.
- Marks, unsaved typing and hand-ins belong to the round in which they were made.

Marking and handing in:
- A catch counts only if I flagged a planted line, and my correction agrees with its slip in every part. Copying out the slip always does that.
- Every planted error is either caught or missed. A flag on a sound line is a false alarm.
- The screen never moves by itself off a flag that's waiting for its correction.
- A correction that I've typed but not saved stays in that browser, even through a sign-out or if its flag is removed elsewhere, and I can always get to it to save or discard it. Until I do, none of that browser's tabs hands the copy in.
- Once I've handed in, nothing changes my marks or my score, and nobody can take the hand-in back.
- The reports count only first rounds that have been handed in. A record counts every round that has been.

Reminders:
- Every reminder is an error that I myself missed or didn't put right, in a round that I've handed in.
- No reminder is about a slip of the copy that I'm checking. None comes from its exercise, or from one that's linked to that by duplicating, in either direction and through any number of steps, whatever was edited or deleted.

## Other rules
Accounts:
- Anyone can join, as a trainee, unless share/joining.stet turns that off. A disabled account's copies still count.
- A trainee who is made a senior clerk keeps their record, but can't go on with an unfinished copy, or go again, until they're a trainee again.

Writing an exercise:
- Pure alcohol is rounded on each line to the nearest hundredth of a litre, with halves going up.
- Lines that have the same day and direction stay as they were first entered, even after an edit or in a duplicate. Slips are numbered in the ledger's order.
- Both versions of an entry need a day that its month has. The month can be in the past or the future, and there are no deadlines.
- An entry is sent back if its wrong name or cask mark differs from the slip's only by a rare character that isn't counted, such as a non-breaking hyphen, or if it has a hidden right-to-left mark.
- A copy's balance may go below nothing, if its errors take it there.
- Before publishing, the senior clerk is told how many different copies the exercise can make. Trainees are told how many errors a copy has only if the senior clerk chooses that.
- A closed exercise gives out no more copies, but those who have one can still finish it. It can be reopened.
- A duplicate's title has " (copy)" after it, unless that would take it past 80 characters.

Dealing:
- Two copies can share some errors. When no different copy is left for a trainee, they're refused and told why.
- A kind of mistake is weak for a trainee if it has been planted in their handed-in copies, over all exercises and rounds, and they missed it at least half of those times.
- A round after the first has as many errors of the trainee's weak kinds as a different copy can, as judged when it's dealt.
- Among equals, the errors that have been planted least are dealt first: the copy whose least planted error is rarest, and then its next, and so on. A first round counts only first rounds for that, and a later round counts every copy.
- Go again is on a trainee's list and on their latest round's result. Where too few errors are left, both say that they've met nearly all of them, even if the exercise is closed. That every different copy is taken is only found out by pressing it.

Checking a copy:
- A ledger leaves out its In and Out columns on a tablet, and on a phone has only the slip's number, the particulars, the balance and the mark. The picked line is then under its slip in full, with any saved correction.
- A correction has to differ from what the ledger says, but its day needn't be one that the month has. It doesn't move the ledger's balances, and the closing balance that it would give is shown separately.
- Once a tick or a correction is saved, the screen goes on to the next slip, if there is one and the trainee is still on that line.
- Missed before draws on open exercises and closed ones. Each reminder is worded as on its round's result, and links to it. The panel starts folded, and is below the ledger on a phone. There's none on a result, or with nothing to show.

Handing in:
- A copy can be handed in with lines unchecked, or with flags that have no correction.
- Hand in and Hand it in both name the lowest line that has unsaved typing, and flagging that line brings the typing back. A tab takes no correction while its hand-in is on its way.
- A hand-in is stopped once if a mark has changed elsewhere since the screen opened. After it has waited for typing, only a change during its question stops it.

Results and reports:
- Names and cask marks are compared without regard to capitals, spaces, hidden characters, or the shape of a dash, an apostrophe or a quote. Figures have to be exact.
- The right line with the wrong correction is one miss, and no false alarm. It's shown apart from an error that was never flagged. A tick makes no difference to the score.
- A mistake's kind is worked out from how the wrong version differs from its slip.
- An exercise's card counts first rounds, as its report does.
