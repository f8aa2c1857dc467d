# Notes

## Open questions
- **Is the right line with the wrong correction a miss or a false alarm?** It counts as one miss, and as no false alarm. The result and the reports show it apart from an error that was never flagged.
- **What if there are more trainees than different copies?** The next trainee is refused, since the brief says that each copy differs. The senior clerk is told how many copies an exercise can make before publishing it.
- **Should anyone be able to join?** For now anyone can, as a trainee, since the ledgers are invented. share/joining.stet turns that off. While it's on, a stranger, or a trainee with a second address, can use up a small exercise's copies and skew the reports, and a disabled account's copies still count.
- **May someone who has been a senior clerk check a copy?** For now they may, once they're a trainee again, even if they wrote the exercise or read its answers partway through their copy. The alternative is to bar them from the exercises that they could read.
- **Should an older exercise with an error that nobody can see be closed for you?** One that's already open goes on dealing it, and it counts as missed. It can't be published or reopened, and in a duplicate the slip is named so that it can be mended.
- **Should letters that only look alike count as the same?** For now they don't. A Cyrillic С for a C, a full-width digit, or … for three dots can be planted as an error, and costs a catch. Counting them would take a list of lookalikes for every script.

## Rules that always hold
Who may see and do what:
- A visitor sees nothing but the forms for signing in and joining.
- A trainee sees the open exercises, their own copies and their own results. They never see a draft, another trainee's work, or a wrong version that isn't in their own copy.
- Only a senior clerk writes, publishes or closes an exercise, and sees the reports. Any of them may work on any exercise. An admin is a senior clerk who also gives out roles.
- Only a trainee takes a copy, and only they can mark it or hand it in. A senior clerk can read it once it's handed in.

Copies:
- My copy never changes, whether I reload, use another device or come back next week. I get one for each exercise.
- My copy has exactly as many wrong versions as the senior clerk asked for, and every other line is as on its slip.
- Nobody else's copy has the same set of errors as mine.
- Nothing tells me which lines were planted, or whether a flag is right, until I hand in.
- Each running balance is the opening balance plus the lines down to its own, as they're written in that copy.
- A wrong version always differs from its slip, and is published only if a reader can see how.
- A published exercise can't be edited, and once someone has a copy it can't be withdrawn or deleted.

Marking:
- A catch counts only if I flagged a planted line, and my correction agrees with its slip in every part.
- Every planted error can be caught, by copying out its slip.
- Every planted error is either caught or missed. A flag on a sound line is a false alarm.
- Once I've handed in, nobody can change my marks or take the hand-in back.
- The reports count only copies that have been handed in.

## Other rules
- A ledger is kept in litres of pure alcohol (LPA). That's bulk litres times strength, rounded on each line to the nearest hundredth, with halves going up.
- Lines are in the order of their slips' days, with a day's receipts before its removals, and otherwise as they were first entered, even after an edit or in a duplicate. Slips are numbered in that order.
- An exercise has up to 200 entries, and plants from 1 to 20 in each copy. Trainees are told how many only if the senior clerk chooses that.
- To be published, an exercise needs more entries than it plants, and its true balance may never go below nothing. A copy's balance may, if its errors take it there.
- Both versions of an entry need a day that its month has. The month can be in the past or the future, and there are no deadlines.
- A closed exercise gives out no more copies, but those who have one can still finish it. It can be reopened.
- The errors that have been planted least are dealt first. Two copies can share some errors, but not all.
- For a second try, or to mend an exercise that's in use, a senior clerk duplicates it.
- Names and cask marks are compared without regard to capitals, spaces, hidden characters, or the shape of a dash, an apostrophe or a quote. Figures have to be exact.
- An entry is sent back if its wrong name or cask mark differs from the slip's only by a rare character that isn't counted, such as a non-breaking hyphen, or if it has a hidden right-to-left mark.
- A correction has to differ from what the ledger says, but its day needn't be one that the month has. It doesn't move the ledger's balances, and the closing balance that it would give is shown separately.
- A correction that's typed but not saved stays on that device, even through a sign-out. Hand in there waits until it's saved or discarded.
- A tick is only the trainee's own note, and makes no difference to the score. A copy can be handed in with lines unchecked, or with flags that have no correction.
- A mistake's kind is worked out from how the wrong version differs from its slip. Kinds are ranked by the share that was missed, and then by the number.
- A trainee who is made a senior clerk can't go on with an unfinished copy while they are one.
