import ./examples { day, ledger_of, visit }

test "a machine's cost is what was paid and what's owed, and nothing that's under guarantee" {
  bills = [visit("Bolt", "2025-01-01"), visit("Bolt", "2025-02-01"), visit("Bolt", "2025-08-01")]
  var ledger = ledger_of(bills)
  ledger.decide(2, bills[0], ledger.advice(bills[0]), :pay, "", day("2026-01-01"))
  ledger.decide(3, bills[1], ledger.advice(bills[1]), :split([300, 100, 30]), "", day("2026-01-01"))
  upkeep = upkeep_of(ledger, 1)
  expect upkeep == Upkeep { machine_id: 1, price: 1000, paid: 470, owed: 150, disputed: 430 }
  expect upkeep.cost() == 620
}

fn outlook_at(paid: Usd) -> Outlook {
  Upkeep { machine_id: 1, price: 1000, paid, owed: 0, disputed: 5000 }.outlook()
}

test "a machine is listed only once mending has cost more than replacing" {
  expect outlook_at(749.99) == :keep and outlook_at(750) == :watch
  expect outlook_at(1000) == :watch and outlook_at(1000.01) == :replace
}
