// The first screen, which depends on who is signed in.
import ../../src/account
import ./assignment_list { AssignmentList }
import ./exercise_list { ExerciseList }
import ./layout { Shell }

view Home() at "/" in Shell {
  live is_senior = await Server.account.is_staff()

  if @is_senior { <ExerciseList/> } else { <AssignmentList/> }
}
