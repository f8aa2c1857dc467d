// A trainee's progress, and the button that ends their check.
import calls { Seen }
import widgets/dialog
import ../../share/exercise { Round }
import ../../share/marks { Mark }
import ../../src/desk
import ./unsaved_typing

pub view HandInButton(id: Text, round: Round, marks: List<Mark>) {
  live decision = calls.deciding_on(marks)
  live checked = marks.count(mark => mark is not :unchecked)
  live hold = unsaved_typing.hand_in_hold(id, round, marks.size)

  fn hand_in() {
    @hold.check_all_saved()
    asked_about = copy marks
    if await dialog.confirm(
      "Hand in your ledger?",
      detail: last_warning(marks),
      accept: "Hand it in",
      decline: "Keep checking",
    ) {
      @hold.check_all_saved()  // They may have typed in another tab while the question was open.

      // Once they've been sent to save a correction, perhaps in another tab, a change is no
      // surprise.
      // allow(unchecked-edit): these are the marks that were shown when the question was asked.
      seen = if @hold.has_waited { Seen.of(asked_about) } else { @decision.seen }
      await Server.desk.hand_in(id, seen, round: round)
    }
  }

  <div class="row">
    <label class="checked-so-far">
      "{@checked} of {marks.size} checked, {marks.count(mark => mark.is_flag())} flagged"
      <progress max={marks.size} value={@checked}></progress>
    </label>
    <button class.primary={@checked == marks.size} on.click={await hand_in()}>"Hand in"</button>
  </div>
}

fn last_warning(marks: [Mark]) -> Text {
  unchecked = marks.count(mark => mark is :unchecked)
  bare_flags = marks.count(mark => mark is :flagged)
  var warning = ""
  if unchecked > 0 {
    warning += "You haven't checked {unchecked.with_noun("line", "lines")}. "
  }

  if bare_flags > 0 {
    warning += "{bare_flags.with_noun("flag has", "flags have")} no saved correction, and a catch needs one. "
  }

  warning + "You can't change anything afterwards."
}
