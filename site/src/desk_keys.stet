// The keys for checking a ledger.
import widgets/shortcuts { Command }
import ../../share/marks { Mark }

type Step = next | previous | tick | flag

const commands = [
  Command { id: Step.tick, label: "Tick", keys: "t" },
  Command { id: Step.flag, label: "Flag", keys: "f" },
  Command { id: Step.next, label: "Next", keys: "j" },
  Command { id: Step.previous, label: "Previous", keys: "k" },
]

// Hears the keys that are pressed inside it. `mark` is the picked line's, and `on.move` is given a
// number of lines to go down.
pub view DeskKeys(mark: Mark, on.move: Int, on.mark: Mark, children: view(), ...div) {
  var listener = shortcuts.Listener()

  fn run(step: Step) {
    match step {
      :next => on.move(1)
      :previous => on.move(-1)
      :tick | :flag if mark.is_flag() => {}  // A stray key mustn't wipe out a correction.
      :tick => on.mark(:ticked)
      :flag => on.mark(:flagged)
    }
  }

  <div on.keydown={if @listener.press(event, commands) is some(step) { run(step) }} ...>
    children()
  </div>
}

pub view KeyList() { <shortcuts.Sheet commands={commands} class="wide-only"/> }
