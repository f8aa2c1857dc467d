// What the server saves, and the rules that it follows. Rows are held in memory, and each change is
// synced to a log on disk before the reply is sent.
import server/members
import server/private_rows { Private, Reader }
import server/saved_state
import server/store
import ../share/entry { Entry, KeyedEntry }
import ../share/exercise { Details, Status }
import ./roles { Role }

// A form shows the message that follows each `where`.
pub type UserName = Text
  where not it.is_blank() and it.char_count() <= 100, "Enter a name of up to 100 characters."

// `revision` goes up with each change to it or its entries, so nobody publishes what they haven't
// seen.
pub data Exercise { details: Details, status: Status = :draft, revision: Int = 0 }

// An Entry comes from a form, so whatever only the server may set belongs beside it, here.
pub data SavedEntry { entry: Entry }

pub type State {
  // By user id. Show these to others, and not email addresses.
  pub names: store.Table<Text, UserName> = store.Table(),
  pub exercises: store.Table<Text, Exercise> = store.Table(),  // by id

  // By exercise and id. These hold the answers, so they're private, and owned by their exercise.
  pub entries: store.Table<(Text, Text), Private<SavedEntry>> = store.Table(),
}

pub State is store.Tables

pub const database = saved_state.Database<State>.new()

// Users sign in with an email address that they've shown is theirs. Their session is in a cookie.
pub const store_options: saved_state.Options = saved_state.Options {
  members: members.Options {
    token_transport: :cookie,
    names: :confirmed_emails,
    // So that an admin who leaves can be removed by another. Any admin can then demote or disable
    // the rest, so say that in your README.
    top_role: Role.admin.rank(),
  },
}

pub State is saved_state.Stored {
  keeps_members = true
  keeps_jobs = true
  staff_role = Role.staff.rank()  // The lowest rank for an export that takes `Staff`.

  // This runs after every change, whichever mutation, job or sign-up made it. If a rule is broken,
  // nothing is saved. state.tests breaks each one on purpose.
  fn rules(before: State, after: State, edit tx: saved_state.Tx) {
    State { names, exercises, entries } = after
    is_senior = tx.role >= Role.staff.rank()

    only_own_name = names.all_changes(before.names, (member_id, _, _) => member_id == tx.user_id)
    tx.guard_rule("only a senior clerk can set someone else's name", only_own_name or is_senior)

    writes_nothing = exercises.all_changes(before.exercises, (_, _, _) => false)
      and entries.all_changes(before.entries, (_, _, _) => false)
    kept_authors =
      tx.keeps_rule("only a senior clerk writes an exercise", is_senior or writes_nothing)
    proved require kept_authors

    details_are_fixed = exercises.all_changes(before.exercises, (id, old_row, new_row) => {
      not before.is_published(id) or new_row?.details == old_row?.details
    })

    entries_are_fixed =
      entries.all_changes(before.entries, (key, _, _) => not before.is_published(key.0))
    kept_published =
      tx.keeps_rule("a published exercise can't be edited", details_are_fixed and entries_are_fixed)
    proved require kept_published
  }
}

pub fn State.is_published(self, id: Str) -> Bool {
  @exercises.get(id) is some(found) and found.status is not :draft
}

// The entries of the exercise that `reader` is for, in the ledger's order. Within a day receipts
// come first, so that spirit doesn't leave before it has arrived.
pub fn State.entries_in_order(self, reader: Reader) -> List<KeyedEntry> {
  var found = List<KeyedEntry>()
  for row in @entries.all().under(reader.owner) {
    stored = row.value()
    entry = stored.read(reader)?.entry else panic("an entry is owned by its exercise")
    found.push(KeyedEntry { id: row.key().1, entry })
  }

  found.sort_by(it => (it.entry.slip.day, it.entry.slip.direction is :removal))
  found
}

pub fn State.count_revision(edit self, id: Str) {
  _ = @exercises.update(id, exercise => { exercise.revision += 1 })
}
