// Saves a trainee's ticks and flags, which they can make faster than the server answers.
import calls { Seen }
import ../../share/exercise { Round }
import ../../share/marks { Mark }
import ../../src/desk
import ../../src/sheet { SheetLine }

// `line` is the one that's shown. `on.settled` is given its mark after a save, unless they've left
// that line or another mark for it is on its way.
pub helper mark_saver(id: Text, round: Round, line: SheetLine, on.settled: Mark) {
  live decision = calls.deciding_on(line.mark)

  // The last mark that they gave this line, if it's still on its way to the server.
  live sent = Server.desk.set_mark.pending.last_where(
    it => (it.args.id, it.args.round, it.args.number) == (id, round, line.number)
  )?.args.mark

  pub live latest = @sent else line.mark
  var just_saved: Int? = none  // the number of a line

  pub action save(mark: Mark) {
    overlap if running

    if @sent == mark { return }
    number = line.number

    // Marks are saved in order, so this one replaces any that's ahead of it.
    // allow(unchecked-edit): `earlier` is their own mark, and didn't come from a refresh.
    seen = if @sent is some(earlier) { Seen.of(earlier) } else { @decision.seen }
    await Server.desk.set_mark(id, number, seen, mark, round: round)
    @just_saved = number
  }

  // A correction is saved by its own form, which then calls this.
  pub fn note_correction() { @just_saved = line.number }

  // This goes by the mark that the line has now, which may be newer than the one that was saved.
  // It's a task because code that has awaited a save still has the `line` that it began with.
  task settle {
    run while @just_saved is not none

    if @just_saved == line.number and @sent is none { on.settled(line.mark) }
    @just_saved = none
  }
}
