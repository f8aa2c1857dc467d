// The first screen, which depends on who is signed in.
import ../../src/account
import ./exercise_list { ExerciseList }
import ./layout { Shell }

view Home() at "/" in Shell {
  live is_senior = await Server.account.is_staff()

  if @is_senior { <ExerciseList/> } else { <h1>"Your exercises"</h1> }
}
