import ./examples { day, front_door, visit }
import ./guarantees { days, months, no_term, years }

// Apex's guarantee covers the $300 of materials on this bill from Bolt, and not the other $150.
fn decided(choice: Choice, reason: Str = "") -> Decision {
  history = History { machine: front_door(), bills: [] }
  decide(visit("Bolt", "2021-06-01"), history, choice, reason, day("2026-01-01"))
}

test "a covered bill can still be paid" {
  decision = decided(:pay)
  expect decision.verdict == :pay and decision.paid() == 450 and decision.disputed() == 0
}

test "a charge can be split to the cent" {
  decision = decided(:split([100.01, 0, 0]))
  expect decision.verdict == :split and decision.paid() == 349.99 and decision.disputed() == 100.01
}

test "a split has to fit the charges, and dispute something" {
  expect decided(:split([300.01, 0, 0])) fails Objection.out_of_range
  expect decided(:split([300, -1, 0])) fails Objection.out_of_range
  expect decided(:split([300])) fails Objection.out_of_range
  expect decided(:split([0, 0, 0])) fails Objection.nothing_disputed
}

test "disputing what isn't covered takes a reason" {
  expect decided(:split([300, 0, 50]), reason: " ") fails Objection.needs_reason
  expect decided(:split([300, 0, 50]), reason: " They were on site. ").reason
    == "They were on site."
}

test "a returned bill cites nobody else's guarantee" {
  expect decided(:repeat) fails Objection.needs_reason
  decision = decided(:repeat, reason: "They came last week too.")
  expect decision.disputed() == 450 and decision.shares.all(share => share.cover is none)
}

test "a decision is outdated only by a change to its cover" {
  (bill, decision) =
    (visit("Bolt", "2021-06-01"), decided(each(Choice.pay, Choice.repeat), reason: "Agreed."))
  later = History { machine: front_door(), bills: [visit("Cole", "2021-07-01")] }
  earlier = History { machine: front_door(), bills: [visit("Bolt", "2021-05-01")] }
  expect not decision.is_outdated(bill, later) and decision.is_outdated(bill, earlier)
}

// Cole fitted the motor on May 3, 2021, and guaranteed its materials for a year. That's all the
// cover on Bolt's bill, whose fault came after Cole's 90 days on labor.
fn is_outdated_by(choice: Choice, correct: fn(edit Bill)) -> Bool {
  bill = visit("Bolt", "2021-09-01")
  var history = History { machine: front_door(), bills: [visit("Cole", "2021-05-01")] }
  decision = decide(bill, history, choice, "Agreed.", day("2026-01-01"))
  correct(edit history.bills[0])
  decision.is_outdated(bill, history)
}

test "a correction to the cited bill outdates nothing while its work and last day are the same" {
  choice = each(Choice.pay, Choice.split([300, 0, 0]))
  expect not is_outdated_by(choice, it => it.reported = day("2021-04-01"))
  expect not is_outdated_by(choice, it => it.visit = 2)
  expect not is_outdated_by(choice, it => it.contractor = "COLE")
  expect not is_outdated_by(choice, it => it.invoice = "cole-2021-05-01")
  expect not is_outdated_by(choice, it => it.lines[0].guarantee.labor = days(30))
  expect not is_outdated_by(choice, it => it.lines[0].guarantee.materials = months(12))
}

test "other cover outdates a decision, but a returned bill counts only the biller's own" {
  (choice, counts) = each((Choice.pay, true), (Choice.repeat, false))
  expect is_outdated_by(choice, it => it.contractor = "Bolt")
  expect is_outdated_by(choice, it => it.contractor = "Dane") == counts
  expect is_outdated_by(choice, it => it.invoice = "C-9") == counts
  expect is_outdated_by(choice, it => it.lines[0].job = :repaired) == counts
  expect is_outdated_by(choice, it => it.lines[0].guarantee.materials = years(2)) == counts
  expect is_outdated_by(choice, it => it.lines[0].guarantee.materials = no_term) == counts
  expect is_outdated_by(choice, it => it.lines[0].guarantee.labor = years(1)) == counts

  // The work is finished a day later, and its guarantee still ends on May 3, 2022.
  expect counts == is_outdated_by(choice, it => {
    it.finished = day("2021-05-04")
    it.lines[0].guarantee.materials = days(364)
  })
}
