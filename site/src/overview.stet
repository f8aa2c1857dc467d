// The totals of many copies, and a bar for each kind of mistake.
import ../../share/mistakes { Mistake }
import ../../src/reports { Overview }
import ../../src/tallies { Tally }
import ./figures { percent }

pub view OverviewTotals(overview: Overview) {
  live score = overview.score

  <dl class="stats">
    <div><dt>"Copies handed in"</dt><dd>"{overview.handed_in}"</dd></div>
    <div><dt>"Errors caught"</dt><dd>"{@score.caught} of {@score.planted()}"</dd></div>
    <div><dt>"Errors missed"</dt><dd>"{@score.missed}"</dd></div>
    <div><dt>"False alarms"</dt><dd>"{@score.false_alarms}"</dd></div>
  </dl>
}

pub view MistakeChart(tallies: List<Tally>, weak: List<Mistake> = []) {
  <section>
    <header>
      <h2>"Most often missed, by kind"</h2>
      <div class="row legend">
        <span><i class="overlooked"></i>"Not flagged"</span>
        <span><i class="miscorrected"></i>"Flagged, not put right"</span>
        <span><i></i>"Caught"</span>
      </div>
    </header>
    <ol class="chart">
      for tally in tallies {
        <MistakeBar tally={tally} is_weak={weak.has(tally.mistake)}/>
      }
    </ol>
    if not weak.is_empty() {
      <p class="muted">"A kind is weak if it has been missed at least half of the time."</p>
    }
  </section>
}

view MistakeBar(tally: Tally, is_weak: Bool) {
  live missed = tally.overlooked + tally.miscorrected

  <li>
    <b>
      {tally.mistake.label}
      if is_weak { " " <span class="badge danger">"Weak"</span> }
    </b>
    <div
      class="bar"
      role="img"
      aria-label="{tally.overlooked} not flagged, and {tally.miscorrected} flagged but not put right"
    >
      <i class="overlooked" style.width="{percent(tally.overlooked, tally.planted)}%"></i>
      <i class="miscorrected" style.width="{percent(tally.miscorrected, tally.planted)}%"></i>
    </div>
    <span>
      "{percent(@missed, tally.planted)}% missed "
      <small class="muted">"({@missed} of {tally.planted})"</small>
    </span>
  </li>
}
