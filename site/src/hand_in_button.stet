// A trainee's progress, and the button that ends their check.
import calls
import widgets/dialog
import ../../share/exercise { Round }
import ../../share/marks { Mark }
import ../../src/desk
import ./mark_controls { has_unsaved_correction }

pub view HandInButton(id: Text, round: Round, marks: List<Mark>) {
  live decision = calls.deciding_on(marks)
  live checked = marks.count(mark => mark is not :unchecked)

  fn hand_in() {
    for i, mark in marks {
      if mark.is_flag() and has_unsaved_correction(i + 1) {
        fail calls.invalid(
          "Save the correction that you've typed for line {i + 1} before you hand in."
        )
      }
    }

    if await dialog.confirm(
      "Hand in your ledger?",
      detail: last_warning(marks),
      accept: "Hand it in",
      decline: "Keep checking",
    ) {
      await Server.desk.hand_in(id, @decision.seen, round: round)
    }
  }

  <div class="row">
    <label class="checked-so-far">
      "{@checked} of {marks.size} checked, {marks.count(mark => mark.is_flag())} flagged"
      <progress max={marks.size} value={@checked}></progress>
    </label>
    <button class.primary={@checked == marks.size} on.click={await hand_in()}>"Hand in"</button>
  </div>
}

fn last_warning(marks: [Mark]) -> Text {
  unchecked = marks.count(mark => mark is :unchecked)
  bare_flags = marks.count(mark => mark is :flagged)
  var warning = ""
  if unchecked > 0 {
    warning += "You haven't checked {unchecked.with_noun("line", "lines")}. "
  }

  if bare_flags > 0 {
    warning += "{bare_flags.with_noun("flag has", "flags have")} no saved correction, and a catch needs one. "
  }

  warning + "You can't change anything afterwards."
}
