import ./examples { day, front_door, visit }

// Apex's guarantee covers the $300 of materials on this bill from Bolt, and not the other $150.
fn decided(choice: Choice, reason: Str = "") -> Decision {
  history = History { machine: front_door(), bills: [] }
  decide(visit("Bolt", "2021-06-01"), history, choice, reason, day("2026-01-01"))
}

test "a covered bill can still be paid" {
  decision = decided(:pay)
  expect decision.verdict == :pay and decision.paid() == 450 and decision.disputed() == 0
}

test "a charge can be split to the cent" {
  decision = decided(:split([100.01, 0, 0]))
  expect decision.verdict == :split and decision.paid() == 349.99 and decision.disputed() == 100.01
}

test "a split has to fit the charges, and dispute something" {
  expect decided(:split([300.01, 0, 0])) fails Objection.out_of_range
  expect decided(:split([300, -1, 0])) fails Objection.out_of_range
  expect decided(:split([300])) fails Objection.out_of_range
  expect decided(:split([0, 0, 0])) fails Objection.nothing_disputed
}

test "disputing what isn't covered takes a reason" {
  expect decided(:split([300, 0, 50]), reason: " ") fails Objection.needs_reason
  expect decided(:split([300, 0, 50]), reason: " They were on site. ").reason
    == "They were on site."
}

test "a returned bill cites nobody else's guarantee" {
  expect decided(:repeat) fails Objection.needs_reason
  decision = decided(:repeat, reason: "They came last week too.")
  expect decision.disputed() == 450 and decision.shares.all(share => share.cover is none)
}

test "a decision is outdated only by a change to its cover" {
  (bill, decision) =
    (visit("Bolt", "2021-06-01"), decided(each(Choice.pay, Choice.repeat), reason: "Agreed."))
  later = History { machine: front_door(), bills: [visit("Cole", "2021-07-01")] }
  earlier = History { machine: front_door(), bills: [visit("Bolt", "2021-05-01")] }
  expect not decision.is_outdated(bill, later) and decision.is_outdated(bill, earlier)
}
