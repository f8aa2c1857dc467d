// Where each round of a copy is. Round 1 keeps the addresses that a copy had before there were
// rounds.

pub fn ledger(id: Str, round: Int) -> Href {
  if round == 1 { "/ledgers/{id}" } else { "/ledgers/{id}/rounds/{round}" }
}

pub fn marked_copy(id: Str, trainee_id: Str, round: Int) -> Href {
  if round == 1 { return "/exercises/{id}/trainees/{trainee_id}" }
  "/exercises/{id}/trainees/{trainee_id}/rounds/{round}"
}
