// One round of a trainee's, marked, as a senior clerk sees it.
import icons { Icon }
import ../../share/exercise { Round }
import ../../src/reports { NamedReview }
import ./layout { Shell }
import ./review { ReviewBody }

view TraineeScreen(id: Text, trainee_id: Text) at "/exercises/{id}/trainees/{trainee_id}" in Shell {
  live marked = await Server.reports.of_trainee(id, trainee_id, round: 1)

  <MarkedCopy id={id} round={1} marked={@marked}/>
}

view TraineeRoundScreen(
  id: Text,
  trainee_id: Text,
  round: Round,
) at "/exercises/{id}/trainees/{trainee_id}/rounds/{round}" in Shell {
  live marked = await Server.reports.of_trainee(id, trainee_id, round: round)

  <MarkedCopy id={id} round={round} marked={@marked}/>
}

view MarkedCopy(id: Text, round: Round, marked: NamedReview) {
  live cover = marked.review.sheet.cover

  <title>"{marked.name}'s copy"</title>
  <header>
    <hgroup>
      <h1>"{marked.name}'s copy"</h1>
      <p>"{@cover.title} · {@cover.period.label()} · Round {round}"</p>
    </hgroup>
    <a class="button" href="/exercises/{id}"><Icon name={icons.arrow_left}/>"All results"</a>
  </header>
  <ReviewBody review={marked.review}/>
}
