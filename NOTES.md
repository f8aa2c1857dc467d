# Notes

## Open questions
None.

## Rules that always hold
Who may see and do what:
- A visitor sees nothing but the forms for signing in and joining.
- A trainee sees the open exercises, their own copies, their own results and their own record. They never see a draft, another trainee's work or record, or a wrong version that isn't in one of their own copies.
- Only a senior clerk writes, publishes or closes an exercise, and sees the reports and anyone's record. Any of them may work on any exercise. An admin is a senior clerk who also gives out roles.
- Only a trainee takes a copy, and only they can mark it or hand it in. A senior clerk can read it once it's handed in.

Copies:
- My copy never changes, whether I reload, use another device or come back next week. I get one for each round of an exercise.
- My copy has exactly as many wrong versions as the senior clerk asked for, and every other line is as on its slip.
- No two copies of an exercise have the same set of errors, whoever's and whichever round they are.
- Until I hand a round in, nothing tells me which of its lines were planted, or whether a flag is right. That includes my record.
- Each running balance is the opening balance plus the lines down to its own, as they're written in that copy.
- A wrong version always differs from its slip, and is published only if a reader can see how.
- A published exercise can't be edited, and once someone has a copy it can't be withdrawn or deleted.

Rounds:
- My first copy of an exercise is round 1. I get the next only once I've handed in the one before, and while the exercise is open.
- Going again from a round only ever leads to the one after it, however often I press it.
- I'm never dealt an error that I've already met in that exercise. A round is dealt only if more errors that I haven't met remain than a copy plants.
- Going again changes nothing in my earlier rounds, or in the figures for what slips through.
- Marks, unsaved typing and hand-ins belong to the round in which they were made.
- The page doesn't tell me which kinds of mistake a round has, or point out a line that I've met.

Marking:
- A catch counts only if I flagged a planted line, and my correction agrees with its slip in every part.
- Every planted error can be caught, by copying out its slip.
- Every planted error is either caught or missed. A flag on a sound line is a false alarm.
- My copy isn't handed in while that browser holds a correction for it that's typed but not saved, and I can always get to that typing to save or discard it.
- The screen never moves by itself off a flag that's waiting for its correction.
- Once I've handed in, nobody can change my marks or take the hand-in back.
- The reports count only first rounds that have been handed in. A record counts every round that has been.

Reminders:
- Every reminder is an error that I myself missed, in a round that I've handed in.
- No reminder comes from the exercise that I'm checking, or from one that's linked to it by duplicating, in either direction and through any number of steps, whatever was edited or deleted.
- My reminders never depend on which of my copy's lines are planted.
- Reminders change nothing in my copy, my marks or my score.

## Other rules
- Anyone can join, as a trainee, unless share/joining.stet turns that off. A disabled account's copies still count.
- A ledger is kept in litres of pure alcohol (LPA). That's bulk litres times strength, rounded on each line to the nearest hundredth, with halves going up.
- Lines are in the order of their slips' days, with a day's receipts before its removals, and otherwise as they were first entered, even after an edit or in a duplicate. Slips are numbered in that order.
- An exercise has up to 200 entries, and plants from 1 to 20 in each copy. Trainees are told how many only if the senior clerk chooses that.
- To be published, an exercise needs more entries than it plants, and its true balance may never go below nothing. A copy's balance may, if its errors take it there.
- Both versions of an entry need a day that its month has. The month can be in the past or the future, and there are no deadlines.
- A closed exercise gives out no more copies, in any round, but those who have one can still finish it. It can be reopened.
- Two copies can share some errors, but not all. When no different copy is left for a trainee, they're refused and told why. The senior clerk is told how many copies an exercise can make before publishing it. None is held back, so later rounds may use up the copies that a newcomer needs.
- A kind of mistake is weak for a trainee if it has been planted in their handed-in copies, over all exercises and rounds, and they missed it at least half of those times.
- A later round has as many errors of the trainee's weak kinds as a different copy can, as judged when it's dealt. A first round isn't aimed.
- Among equals, the errors that have been planted least are dealt first: the copy whose least planted error is rarest, and then its next, and so on. A first round counts only first rounds for that, and a later round counts every copy.
- Go again is on a trainee's list and on their latest round's result. Where too few errors are left, they're told that they've met nearly all of them, even if the exercise is closed. That every different copy is taken is only found out by pressing it.
- An exercise's card counts first rounds, as its report does. Its table of trainees has a row for each round.
- A record has a trainee's handed-in rounds, latest hand-in first. A senior clerk has one too, from any time that they were a trainee.
- While a trainee checks a copy, Missed before has up to three errors that they missed or didn't put right, in open exercises or closed ones. The latest hand-in is first, and within a round the lowest line. It leaves out any from a linked exercise, and any whose slip is one of this copy's, and older misses fill the gap. So a trainee who has done only one exercise has no panel in it.
- A ledger leaves out its In and Out columns on a tablet, and on a phone has only the particulars, the balance and the mark. The picked line is then under its slip in full, with any saved correction.
- A reminder is worded as on its round's result, and links to it. The panel starts folded, and is below the ledger on a phone. There's none on a result, or with nothing to show. It's filled when the screen opens, so a hand-in in another tab shows after a reload.
- To mend an exercise that's in use, a senior clerk duplicates it. The duplicate knows nothing of who has met which errors.
- An older exercise that's open with an error that nobody can see goes on dealing it, and it counts as missed. It can't be published or reopened, and in a duplicate the slip is named so that it can be mended.
- Names and cask marks are compared without regard to capitals, spaces, hidden characters, or the shape of a dash, an apostrophe or a quote. Figures have to be exact. Letters that only look alike, such as a Cyrillic С and a C, count as different.
- An entry is sent back if its wrong name or cask mark differs from the slip's only by a rare character that isn't counted, such as a non-breaking hyphen, or if it has a hidden right-to-left mark.
- A correction has to differ from what the ledger says, but its day needn't be one that the month has. It doesn't move the ledger's balances, and the closing balance that it would give is shown separately. In a later round, a trainee may compare that with the true one on an earlier result, which they could add up from the slips anyway.
- A correction that's typed but not saved stays on that device, even through a sign-out, or if its flag is removed elsewhere. Hand in and Hand it in both name the first such line, whichever tab it was typed in, and flagging the line brings the typing back. A tab takes no correction while its hand-in is on its way.
- A hand-in is stopped once if a mark has changed elsewhere since the screen opened. After it has waited for typing, only a change during its question stops it.
- The right line with the wrong correction is one miss, and no false alarm. It's shown apart from an error that was never flagged.
- Once a tick or a correction is saved, the screen goes on to the next slip, unless the trainee has left that line or it has been flagged since. A flag from another device counts once the page has heard of it.
- A tick is only the trainee's own note, and makes no difference to the score. A copy can be handed in with lines unchecked, or with flags that have no correction.
- A mistake's kind is worked out from how the wrong version differs from its slip, on earlier results too. It's a slipped decimal whenever only the litres differ, and one figure is the other times a power of ten. Kinds are ranked by the share that was missed, and then by the number.
- A trainee who is made a senior clerk can't go on with an unfinished copy, or go again, while they are one. Once they're a trainee again they can, even if they've read the answers.
