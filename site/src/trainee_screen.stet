// One trainee's marked copy, as a senior clerk sees it.
import icons { Icon }
import ../../src/reports
import ./layout { Shell }
import ./review { ReviewBody }

view TraineeScreen(id: Text, trainee_id: Text) at "/exercises/{id}/trainees/{trainee_id}" in Shell {
  live marked = await Server.reports.of_trainee(id, trainee_id)
  live cover = @marked.review.sheet.cover

  <title>"{@marked.name}'s copy"</title>
  <header>
    <hgroup>
      <h1>"{@marked.name}'s copy"</h1><p>"{@cover.title} · {@cover.period.label()}"</p>
    </hgroup>
    <a class="button" href="/exercises/{id}"><Icon name={icons.arrow_left}/>"All results"</a>
  </header>
  <ReviewBody review={@marked.review}/>
}
