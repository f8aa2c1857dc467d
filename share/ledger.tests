import ./movement { filling }

test "receipts add to the balance and removals take from it, even below nothing" {
  removal = Movement { ..filling(), direction: :removal, litres: 1000, strength: 50 }
  expect balances(100, [filling(), removal, removal]) == [850, 350, -150]
  expect closing_balance(100, [filling(), removal]) == 350
  expect closing_balance(100, []) == 100
}
