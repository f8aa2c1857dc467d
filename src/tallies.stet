// Counts how often each kind of mistake slips through.
import ../share/marks { Verdict }
import ../share/mistakes { Mistake }
import ./marking
import ./work { MarkedLine }

pub data Tally { key mistake: Mistake, planted: Size, overlooked: Size, miscorrected: Size }

// Returns a tally for each kind that was planted in these lines. The one with the largest share
// missed is first, and of two with the same share, the one that was missed more often.
pub fn by_mistake(lines: [MarkedLine]) -> List<Tally> {
  claim every tally in result { tally.planted > 0 and tally.counts(lines) }

  // No kind that was planted is left out, or listed twice.
  claim every mistake: Mistake {
    verdicts_on(lines, mistake).is_empty() or any tally in result { tally.mistake == mistake }
  }

  claim every j in 0..result.size {
    every i in 0..j { result[i].mistake != result[j].mistake }
  }

  claim every i in 1..result.size { may_rank_above(result[i - 1], result[i]) }

  var verdicts = Map<Mistake, List<Verdict>>()
  for done, marked in lines {
    invariant every mistake: Mistake {
      found = verdicts_on(lines[..done], mistake)
      if verdicts.get(mistake) is some(kept) {
        kept == found and kept.size > 0
      } else {
        found.size == 0
      }
    }

    mistake = mistakes.classify(marked.line.slip, marked.line.written) else continue
    verdicts.get_or_insert(mistake, []).push(marking.verdict(marked.line, marked.mark))
  }

  var tallies = verdicts.map((mistake, found) => Tally {
    mistake,
    planted: found.size,
    overlooked: found.count(verdict => verdict is :overlooked),
    miscorrected: found.count(verdict => verdict is :miscorrected),
  })

  prove every j in 0..tallies.size {
    every i in 0..j { tallies[i].mistake != tallies[j].mistake }
  }

  proof can_be_ranked(tallies)
  tallies.sort_with((a, b) => slips_through_more(a, b))
  tallies
}

// The kinds that were planted in these lines, and missed at least half of those times.
pub fn weak_kinds(lines: [MarkedLine]) -> List<Mistake> {
  claim every mistake: Mistake {
    found = verdicts_on(lines, mistake)
    missed = found.count(it => it is :overlooked) + found.count(it => it is :miscorrected)
    result.has(mistake) == (found.size > 0 and missed * 2 >= found.size)
  }

  weak = by_mistake(lines).filter(it => (it.overlooked + it.miscorrected) * 2 >= it.planted)
  weak.map(it => it.mistake)
}

fn slips_through_more(a: Tally, b: Tally) -> Bool {
  (a_missed, b_missed) = (i128(a.overlooked + a.miscorrected), i128(b.overlooked + b.miscorrected))
  (a_missed * b.planted, a_missed, Int(b.mistake))
    > (b_missed * a.planted, b_missed, Int(a.mistake))
}

// The verdict on each line that has this kind of mistake.
spec fn verdicts_on(lines: [MarkedLine], mistake: Mistake) -> [Verdict] {
  of_kind = lines.filter(it => mistakes.classify(it.line.slip, it.line.written) == mistake)
  of_kind.map(it => marking.verdict(it.line, it.mark))
}

spec fn Tally.counts(self, lines: [MarkedLine]) -> Bool {
  found = verdicts_on(lines, @mistake)
  @planted == found.size
    and @overlooked == found.count(it => it is :overlooked)
    and @miscorrected == found.count(it => it is :miscorrected)
}

spec fn may_rank_above(upper: Tally, lower: Tally) -> Bool {
  upper_missed = upper.overlooked + upper.miscorrected
  lower_missed = lower.overlooked + lower.miscorrected
  lead = upper_missed * lower.planted - lower_missed * upper.planted
  lead > 0 or (lead == 0 and upper_missed >= lower_missed)
}

// A sort is only right if its comparison never contradicts itself.
proof fn can_be_ranked(tallies: [Tally]) {
  require every tally in tallies { tally.planted > 0 }
  claim is_strict_weak_order(tallies, (a, b) => slips_through_more(a, b))
}
