// The panel that reminds a trainee of what they missed, while they check a copy.
import ../../share/exercise { Round }
import ../../share/mistakes
import ../../src/reminders { Reminder }
import ./addresses
import ./review { Differences, LessonNote }

pub view MissedBefore(id: Text, round: Round) {
  var missed = List<Reminder>()

  // A live query would read their old rounds again after every mark that anyone makes.
  task load { @missed = await Server.reminders.mine(id, round: round) }

  if not @missed.is_empty() {
    <details class="missed-before">
      <summary><h2>"Missed before " <span class="badge">"{@missed.size}"</span></h2></summary>
      <div class="reminders">
        for reminder in @missed key (reminder.id, reminder.round, reminder.number) {
          <ReminderCard reminder={reminder}/>
        }
      </div>
    </details>
  }
}

// It has no line number, which could be taken for one of this ledger's.
view ReminderCard(reminder: Reminder) {
  live kind = mistakes.classify(reminder.slip, reminder.written) else panic("it was planted")

  <article class="stack reminder">
    <h3>{@kind.label}</h3>
    <Differences source="the ledger had" version={reminder.written} slip={reminder.slip}/>
    <LessonNote kind={@kind} lesson={reminder.lesson}/>
    <a href={addresses.ledger(reminder.id, reminder.round)}>
      "{reminder.title}, round {reminder.round}"
    </a>
  </article>
}
