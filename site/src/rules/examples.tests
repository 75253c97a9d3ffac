// Builders that the tests share.
import time { Date }
import ./bills { Bill, Job, Line }
import ./decisions { Choice, Decision }
import ./guarantees { Guarantee, Term, days, no_term, years }
import ./ledgers { Ledger }
import ./machines { Machine }
import ./money { Amount, Usd }
import ./settlements { Kind, Settlement }

pub fn day(text: Str) -> Date { Date.parse(text) else panic("that isn't a date") }

// Its materials are guaranteed through 2022-01-01, and labor through 2021-01-01.
pub fn front_door() -> Machine {
  Machine {
    name: "Front door",
    branch: "Elm Street",
    kind: :door,
    installed: day("2020-01-01"),
    installer: "Apex",
    guarantee: Guarantee { materials: years(2), labor: years(1) },
    replacement_price: 1000,
  }
}

// $300 of materials that are guaranteed for a year, and $100 of labor for 90 days.
pub fn line_for(part: Str, job: Job) -> Line {
  guarantee = Guarantee { materials: years(1), labor: days(90) }
  Line { part, job, materials: 300, labor: 100, guarantee }
}

// A bill for $450 on machine 1, for work that was finished two days after the fault was reported.
pub fn visit(contractor: Str, reported: Str, part: Str = "Motor", job: Job = :replaced) -> Bill {
  Bill {
    invoice: "{contractor}-{reported}",
    contractor,
    machine_id: 1,
    fault: "{part} stopped",
    reported: day(reported),
    finished: day(reported).plus_days(2) else panic("that's too late"),
    lines: [line_for(part, job)],
    call_out: 50,
    tax: 0,
  }
}

// The front door has the id 1, and the bills have 2, 3 and so on.
pub fn ledger_of(bills: [Bill], door: Machine = front_door()) -> Ledger {
  var ledger = Ledger()
  _ = ledger.add_machine(door)
  for bill in bills { _ = ledger.add_bill(bill) }
  ledger
}

// The page tests' clock starts on this day.
pub const march_1 = Date { year: 2027, month: 3, day: 1 }

// A $200 door, whose materials and labor Apex guaranteed through June 1, 2027.
pub fn guaranteed_door() -> Machine {
  Machine {
    ..front_door(),
    installed: day("2025-06-01"),
    guarantee: Guarantee { materials: years(2), labor: years(2) },
    replacement_price: 200,
  }
}

// That door, had Apex guaranteed nothing.
pub fn plain_door() -> Machine {
  Machine { ..guaranteed_door(), guarantee: Guarantee { materials: no_term, labor: no_term } }
}

// Labor alone, which is guaranteed for `term`.
pub fn repair(part: Str, labor: Amount, term: Term = no_term) -> Line {
  guarantee = Guarantee { materials: no_term, labor: term }
  Line { part, job: :repaired, materials: 0, labor, guarantee }
}

// The work was finished on the day of the report, and the call-out is $40.
pub fn repair_bill(invoice: Str, contractor: Str, reported: Str, lines: [Line]) -> Bill {
  Bill { ..visit(contractor, reported), invoice, finished: day(reported), lines, call_out: 40 }
}

// Bolt's B-1, for $100 of labor on the motor that's guaranteed for 90 days, and a $40 call-out.
pub fn bolts_repair() -> Bill {
  repair_bill("B-1", "Bolt", "2026-01-05", [repair("Motor", 100, term: days(90))])
}

// Bolt's B-2, which is B-1 over again with $80 of labor.
pub fn bolts_second_repair() -> Bill {
  repair_bill("B-2", "Bolt", "2026-01-05", [repair("Motor", 80, term: days(90))])
}

// Bolt's B-3, for $80 of labor on the motor with no guarantee, and a $40 call-out.
pub fn bolts_return_visit(reported: Str = "2026-03-01") -> Bill {
  repair_bill("B-3", "Bolt", reported, [repair("Motor", 80)])
}

// Cole's C-2, for $80 of labor on the motor and $60 on the belt, and a $40 call-out.
pub fn coles_repair() -> Bill {
  repair_bill("C-2", "Cole", "2026-02-01", [repair("Motor", 80), repair("Belt", 60)])
}

// Bolt's B-1, with the id 2, was paid. Cole's C-2, with the id 3, was decided on December 1, 2026:
// Bolt is asked for $80, Apex for $100, and Cole gets a notice.
pub fn disputed_door() -> Ledger {
  var ledger = ledger_of([], door: guaranteed_door())
  add_decided(edit ledger, bolts_repair(), :pay)
  add_decided(edit ledger, coles_repair(), :split([80, 60, 40]))
  ledger
}

// Of Apex's $100, $30 is recovered and $70 is conceded. So the door has cost $210.
pub fn worn_door() -> Ledger {
  var ledger = disputed_door()
  settle(edit ledger, "Apex", :recovered, 30)
  settle(edit ledger, "Apex", :conceded, 70)
  ledger
}

pub fn mark_replaced(edit ledger: Ledger, on: Str, id: Int = 1) {
  ledger.mark_replaced(id, copy ledger.machines[id], day(on), march_1)
}

// That door, taken out on February 15, 2027.
pub fn replaced_door() -> Ledger {
  var ledger = worn_door()
  mark_replaced(edit ledger, "2027-02-15")
  ledger
}

// It has the old door's name and branch.
pub fn new_door() -> Machine {
  Machine {
    ..front_door(),
    installed: day("2027-02-15"),
    installer: "Dane",
    guarantee: Guarantee { materials: years(1), labor: years(1) },
    replacement_price: 900,
  }
}

fn add_decided(edit ledger: Ledger, bill: Bill, choice: Choice) {
  ledger.decide(ledger.add_bill(bill), bill, ledger.advice(bill), choice, "", day("2026-12-01"))
}

pub fn decision_on(ledger: Ledger, id: Int) -> Decision {
  ledger.entries[id].decision else panic("that bill isn't decided")
}

pub fn settle(
  edit ledger: Ledger,
  firm: Str,
  kind: Kind,
  amount: Usd,
  on: Str = "2027-01-10",
  id: Int = 3,
) {
  ledger.settle(
    id,
    decision_on(ledger, id),
    Settlement { firm, kind, day: day(on), amount },
    march_1,
  )
}

pub fn send(edit ledger: Ledger, to: Str, on: Str, id: Int = 3) {
  ledger.mark_sent(id, decision_on(ledger, id), to, true, day(on))
}

pub fn remind(edit ledger: Ledger, to: Str, on: Str) {
  ledger.mark_reminded(3, decision_on(ledger, 3), to, day(on))
}

// Adds Bolt's B-3 to that door, with the id 4. It was returned, and its letter sent, on December 1.
pub fn add_returned_bill(edit ledger: Ledger) {
  add_decided(edit ledger, bolts_return_visit(), :repeat)
  send(edit ledger, "Bolt", "2026-12-01", id: 4)
}
