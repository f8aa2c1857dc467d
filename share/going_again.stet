// Why a trainee can't go again. The page says these in place of the button, and the server says
// them to a screen that's behind.
pub const met_nearly_all = "You've met nearly all of this exercise's errors."

pub const closed_to_later_rounds =
  "This exercise is closed, so you can't go again unless it's reopened."
