// A ledger with the picked line's slip beside it, or above it on a narrow screen. desk_layout.css
// has all the widths at which that changes.

// This has to be the width at which desk_layout.css makes two columns. ledger_widths.tests checks.
const slip_is_beside = "(width > 64rem)"

// The other attributes go to the slip's side.
pub view DeskLayout(ledger: view(), slip: view(), ...aside) {
  <div class="desk">
    ledger()
    <aside class="stack" aria-label="The line's slip" ...>slip()</aside>
  </div>
}

pub fn scroll_to_slip() { Window.scroll_into_view("slip-pager") }

// Where the slip is above the ledger, following the line would scroll the slip away.
pub fn follow_line(number: Int) {
  if Window.matches_media(slip_is_beside) { Window.scroll_into_view("line-{number}") }
}
