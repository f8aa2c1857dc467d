// Which mistakes slip through, over all of the exercises.
import icons { Icon }
import ../../src/reports
import ./layout { Shell }
import ./overview { MistakeChart, OverviewTotals }

view MistakesScreen() at "/mistakes" in Shell {
  live overall = await Server.reports.overall()

  <title>"What slips through"</title>
  <header>
    <hgroup>
      <h1>"What slips through"</h1>
      <p>
        "From every first round that has been handed in, in all of the exercises. Later rounds aren't counted."
      </p>
    </hgroup>
  </header>
  if @overall.handed_in == 0 {
    <div class="empty">
      <Icon name={icons.chart_bar}/>
      <h2>"Nothing has been handed in yet"</h2>
      <p>"Once it has, the mistakes that trainees miss most will be at the top."</p>
    </div>
  } else {
    <OverviewTotals overview={@overall}/>
    <MistakeChart tallies={@overall.tallies}/>
  }
}
