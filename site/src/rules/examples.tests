// Builders that the tests share.
import time { Date }
import ./bills { Bill, Job, Line }
import ./guarantees { Guarantee, days, years }
import ./ledgers { Ledger }
import ./machines { Machine }

pub fn day(text: Str) -> Date { Date.parse(text) else panic("that isn't a date") }

// Its materials are guaranteed through 2022-01-01, and labor through 2021-01-01.
pub fn front_door() -> Machine {
  Machine {
    name: "Front door",
    branch: "Elm Street",
    kind: :door,
    installed: day("2020-01-01"),
    installer: "Apex",
    guarantee: Guarantee { materials: years(2), labor: years(1) },
    replacement_price: 1000,
  }
}

// $300 of materials that are guaranteed for a year, and $100 of labor for 90 days.
pub fn line_for(part: Str, job: Job) -> Line {
  guarantee = Guarantee { materials: years(1), labor: days(90) }
  Line { part, job, materials: 300, labor: 100, guarantee }
}

// A bill for $450 on machine 1, for work that was finished two days after the fault was reported.
pub fn visit(contractor: Str, reported: Str, part: Str = "Motor", job: Job = :replaced) -> Bill {
  Bill {
    invoice: "{contractor}-{reported}",
    contractor,
    machine_id: 1,
    fault: "{part} stopped",
    reported: day(reported),
    finished: day(reported).plus_days(2) else panic("that's too late"),
    lines: [line_for(part, job)],
    call_out: 50,
    tax: 0,
  }
}

// The front door has the id 1, and the bills have 2, 3 and so on.
pub fn ledger_of(bills: [Bill]) -> Ledger {
  var ledger = Ledger()
  _ = ledger.add_machine(front_door())
  for bill in bills { _ = ledger.add_bill(bill) }
  ledger
}
