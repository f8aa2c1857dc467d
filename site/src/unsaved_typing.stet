// What the page does about a correction that's typed but not saved. The browser keeps it as a
// draft, which all of its tabs can see, and the hand-in waits until it's saved or discarded.
import calls
import drafts
import router
import ../../share/exercise { Round }
import ../../src/desk
import ./addresses

// ## Keeping it

// A name that begins with a slash is the same however the screen's address is spelled. Earlier
// releases' drafts are under the address as it was typed, which may have had a slash on the end.
pub fn draft_name(id: Str, round: Round, number: Int) -> Text {
  path = addresses.ledger(id, round)
  older = "{path}/#line {number}"
  if drafts.exists(older) { older } else { "{path}#line {number}" }
}

pub fn is_on_line(id: Str, round: Round, number: Int) -> Bool {
  drafts.exists(draft_name(id, round, number))
}

// A screen lists only the typing that was begun at its own path. So the screen that has a round in
// its address draws this, to send round 1 to its usual one.
pub view KeepToOneAddress(id: Text, round: Round) {
  task redirect {
    if round == 1 { router.replace(addresses.ledger(id, 1)) }
  }
}

// ## Handing in

// Refuses a hand-in while any of the copy's lines has typing.
pub helper hand_in_hold(id: Text, round: Round, line_count: Size) {
  // Whether they've been sent to save a correction since this screen opened.
  pub var has_waited = false

  // A line without a flag counts too, since another tab or device may have taken that away.
  pub fn check_all_saved() {
    for number in 1..=line_count {
      if is_on_line(id, round, number) {
        @has_waited = true
        fail calls.invalid(
          "Save the correction that you've typed for line {number}, or discard it, before you hand in."
        )
      }
    }
  }
}

// A correction that's typed while the hand-in is on its way would be left behind.
pub fn is_locked(id: Text, round: Round) -> Bool {
  Server.desk.hand_in.pending_for(id)?.round == round
}
