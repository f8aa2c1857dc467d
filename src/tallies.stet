// Counts how often each kind of mistake slips through.
import ../share/marks { Verdict }
import ../share/mistakes { Mistake }
import ./marking
import ./work { MarkedLine }

pub data Tally { key mistake: Mistake, planted: Int, overlooked: Int, miscorrected: Int }

// Returns a tally for each kind that was planted in these lines. The one with the largest share
// missed is first, and of two with the same share, the one that was missed more often.
pub fn by_mistake(lines: [MarkedLine]) -> List<Tally> {
  var verdicts = Map<Mistake, List<Verdict>>()
  for marked in lines {
    mistake = mistakes.classify(marked.line.slip, marked.line.written) else continue
    verdicts.get_or_insert(mistake, []).push(marking.verdict(marked.line, marked.mark))
  }

  var tallies = verdicts.map((mistake, found) => Tally {
    mistake,
    planted: found.size,
    overlooked: found.count(verdict => verdict is :overlooked),
    miscorrected: found.count(verdict => verdict is :miscorrected),
  })

  tallies.sort_with((a, b) => slips_through_more(a, b))
  tallies
}

fn slips_through_more(a: Tally, b: Tally) -> Bool {
  (a_missed, b_missed) = (a.overlooked + a.miscorrected, b.overlooked + b.miscorrected)
  (a_missed * b.planted, a_missed, Int(b.mistake))
    > (b_missed * a.planted, b_missed, Int(a.mistake))
}
