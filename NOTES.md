# Notes

## Open questions
- **Is the right line with the wrong correction a miss or a false alarm?** It counts as one miss, and as no false alarm. The result and the reports show it apart from an error that was never flagged.
- **What if there are more trainees than different copies?** The next trainee is refused, since the brief says that each copy differs. The senior clerk is told how many copies an exercise can make before publishing it.
- **Should anyone be able to join?** For now anyone can, as a trainee, since the ledgers are invented. share/joining.stet turns that off.

## Rules that always hold
Who may see and do what:
- A visitor sees nothing but the forms for signing in and joining.
- A trainee sees the published exercises, their own copies and their own results. They never see a draft, another trainee's work, or a wrong version that isn't in their own copy.
- Only a senior clerk writes, publishes or closes an exercise, and sees the reports. Any of them may work on any exercise. An admin is a senior clerk who also gives out roles.
- Only a trainee takes a copy, and only they can mark it or hand it in. A senior clerk can read it once it's handed in.

Copies:
- My copy never changes, whether I reload, use another device or come back next week. I get one for each exercise.
- My copy has exactly as many wrong versions as the senior clerk asked for, and every other line is as on its slip.
- Nobody else's copy has the same set of errors as mine.
- Nothing tells me which lines were planted, or whether a flag is right, until I hand in.
- Each running balance is the opening balance plus the lines above it, as they're written in that copy.
- A wrong version always differs from its slip.
- A published exercise can't be edited, and once someone has a copy it can't be withdrawn or deleted.

Marking:
- A catch counts only if I flagged a planted line, and my correction agrees with its slip in every part.
- Every planted error is either caught or missed. A flag on a sound line is a false alarm.
- Once I've handed in, nobody can change my marks or take the hand-in back.
- The reports count only copies that have been handed in.
