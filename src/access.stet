// Who may see and do what. Queries and mutations get their rows from these functions, and don't
// test the user themselves. A `Staff` is a senior clerk or an admin.
import server/backend { Staff }
import ./state { Exercise, State }

// ## Senior clerks

// Every exercise and its id, newest first.
pub fn all_exercises(db: State, _senior: Staff) -> List<(Text, Exercise)> {
  db.exercises.all().reversed().to_list()
}
