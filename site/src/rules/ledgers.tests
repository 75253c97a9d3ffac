import ./bills { Line }
import ./examples {
  day, front_door, ledger_of, line_for, mark_replaced, new_door, replaced_door, visit, worn_door,
}

const today = Date { year: 2026, month: 1, day: 1 }

test "the queue has the waiting bills, with the oldest fault first" {
  paid = visit("Bolt", "2024-01-01")
  var ledger = ledger_of([visit("Bolt", "2025-03-01"), paid, visit("Bolt", "2025-01-01")])
  ledger.decide(3, paid, ledger.advice(paid), :pay, "", today)
  expect ledger.queue() == [4, 2]
}

test "work on one machine isn't in another's history" {
  var ledger = ledger_of([visit("Bolt", "2025-01-01")])
  other = ledger.add_machine(Machine { ..front_door(), branch: "Oak Street" })
  expect ledger.history(1).bills.size == 1 and ledger.history(other).bills.is_empty()
}

test "one contractor's invoice can't be entered twice" {
  bill = Bill { ..visit("Bolt", "2025-01-01"), invoice: "A-1" }
  var ledger = ledger_of([bill])
  expect ledger.add_bill(Bill { ..bill, invoice: "a-1 " }) fails Refusal.duplicate_bill
  expect ledger.add_bill(Bill { ..bill, contractor: " BOLT" }) fails Refusal.duplicate_bill
  _ = ledger.add_bill(Bill { ..bill, contractor: "Cole" })
  ledger.revise_bill(2, bill, Bill { ..bill, tax: 5 })
}

test "a branch's machines have different names" {
  var ledger = ledger_of([])
  expect ledger.add_machine(Machine {
    ..front_door(),
    name: "FRONT DOOR",
  }) fails Refusal.duplicate_machine
}

test "no fault comes before its machine" {
  var ledger = ledger_of([visit("Bolt", "2020-01-01")])
  expect ledger.add_bill(visit("Bolt", "2019-12-31")) fails Refusal.before_installation
  later = Machine { ..front_door(), installed: day("2020-01-02") }
  expect ledger.revise_machine(1, front_door(), later) fails Refusal.before_installation
}

test "a decided bill stays as it is until it's reopened" {
  bill = visit("Bolt", "2025-01-01")
  var ledger = ledger_of([bill])
  ledger.decide(2, bill, ledger.advice(bill), :pay, "", today)
  expect ledger.decide(2, bill, ledger.advice(bill), :pay, "", today) fails Refusal.decided
  expect ledger.revise_bill(2, bill, Bill { ..bill, tax: 5 }) fails Refusal.decided
  expect ledger.remove_bill(2, bill) fails Refusal.decided
  ledger.reopen(2, copy ledger.entries[2])
  expect ledger.queue() == [2]
}

test "a bill that has changed since it was seen isn't decided" {
  bill = visit("Bolt", "2025-01-01")
  var ledger = ledger_of([bill])
  ledger.revise_bill(2, bill, Bill { ..bill, tax: 5 })
  expect ledger.decide(2, bill, ledger.advice(bill), :pay, "", today) fails Refusal.changed
}

test "a machine can be deleted once its bills have been" {
  bill = visit("Bolt", "2025-01-01")
  var ledger = ledger_of([bill])
  expect ledger.remove_machine(1, front_door()) fails Refusal.has_bills
  ledger.remove_bill(2, bill)
  ledger.remove_machine(1, front_door())
  expect ledger.add_bill(bill) fails Refusal.no_machine
}

test "a saved ledger reads back, unless it no longer adds up" {
  bill = visit("Bolt", "2021-06-01")
  var ledger = ledger_of([bill])
  ledger.decide(2, bill, ledger.advice(bill), :split([120, 0, 0]), "", today)
  saved = json.encode(ledger)
  expect json.try_decode<Ledger>(saved) == ledger
  for (right, wrong) in [
    (`"call_out":50.00`, `"call_out":50.01`),
    (`"disputed":120.00`, `"disputed":300.01`),
    (`"machine_id":1`, `"machine_id":7`),
    (`"next_id":3`, `"next_id":2`),
  ] {
    expect json.try_decode<Ledger>(saved.replace(right, wrong)) is none
  }
}

test "a saved free visit reads back, unless it has tax, a decision or no part" {
  lines: List<Line> = [Line { ..line_for("Motor", :replaced), materials: 0, labor: 0 }]
  ledger = ledger_of([Bill { ..visit("Bolt", "2025-01-01"), lines, call_out: 0 }])
  saved = json.encode(ledger)
  expect json.try_decode<Ledger>(saved) == ledger
  for (right, wrong) in [
    (`"tax":0.00`, `"tax":5.00`),
    (`"bill"`, `"decision":{"verdict":"pay","day":"2026-01-01","reason":"","shares":[]},"bill"`),
    (`"lines"`, `"lines":[],"ignored"`),
  ] {
    expect json.try_decode<Ledger>(saved.replace(right, wrong)) is none
  }
}

test "a letter that was sent before a bill was reopened doesn't count for the next decision" {
  bill = visit("Apex", "2020-06-01")
  var ledger = ledger_of([bill])
  ledger.decide(2, bill, ledger.advice(bill), :repeat, "", today)
  ledger.mark_sent(
    2,
    copy ledger.entries[2].decision else panic("it's decided"),
    "Apex",
    true,
    today,
  )
  expect ledger.entries[2].sent_to == ["Apex"]
  ledger.reopen(2, copy ledger.entries[2])
  expect ledger.entries[2].sent_to.is_empty()
  ledger.decide(2, bill, ledger.advice(bill), :split([300, 0, 0]), "", today)
  expect ledger.entries[2].sent_to.is_empty()
}

test "a name gets no second spelling, but its only one can be corrected" {
  bill = visit("Bolt", "2025-01-01")
  var ledger = ledger_of([bill])
  expect ledger.add_bill(visit("APEX", "2025-02-01")) fails Refusal.second_spelling
  expect ledger.add_bill(visit("Bolt", "2025-02-01", part: "motor")) fails Refusal.second_spelling
  back_door = Machine { ..front_door(), name: "Back door", installer: "bolt" }
  expect ledger.add_machine(back_door) fails Refusal.second_spelling
  expect ledger.revise_bill(2, bill, visit("BOLT", "2025-01-01", part: "motor")) succeeds
  expect ledger.revise_machine(1, front_door(), Machine {
    ..front_door(),
    installer: "APEX",
  }) succeeds
}

test "old records that spell a name in two ways still take bills, and can be corrected" {
  saved = json.encode(ledger_of([visit("Bolt", "2025-01-01"), visit("Cole", "2025-02-01")]))
  var ledger = json.decode<Ledger>(saved.replace("Cole", "BOLT"))
  expect ledger.add_bill(visit("Bolt", "2025-03-01")) succeeds
  expect ledger.revise_bill(3, copy ledger.entries[3].bill, visit("Bolt", "2025-02-01")) succeeds
}

test "a machine is replaced between its latest reported fault and today" {
  var ledger = worn_door()
  expect mark_replaced(edit ledger, "2027-03-02") fails Refusal.in_future
  expect mark_replaced(edit ledger, "2026-01-31") fails Refusal.before_fault
  expect ledger == worn_door()
  expect mark_replaced(edit ledger, each("2026-02-01", "2027-03-01")) succeeds
}

test "a machine with no bills can be replaced from its installation, whatever others have" {
  var ledger = worn_door()
  id = ledger.add_machine(Machine { ..ledger.machines[1], name: "Light" })
  expect mark_replaced(edit ledger, "2025-05-31", id: id) fails Refusal.replaced_too_soon
  expect mark_replaced(edit ledger, "2025-06-01", id: id) succeeds
}

test "a replaced machine takes a fault from its last day, and none from after it" {
  var ledger = replaced_door()
  (last, late) = (visit("Cole", "2027-02-15"), visit("Cole", "2027-02-16"))
  expect ledger.add_bill(late) fails Refusal.after_replacement
  id = ledger.add_bill(last)
  expect ledger.revise_bill(id, last, late) fails Refusal.after_replacement
}

test "a mark is undone only while no machine in service has the name" {
  var ledger = replaced_door()
  id = ledger.add_machine(new_door())
  expect ledger.add_machine(new_door()) fails Refusal.duplicate_machine
  expect ledger.undo_replaced(1, copy ledger.machines[1]) fails Refusal.name_taken
  mark_replaced(edit ledger, "2027-02-20", id: id)
  ledger.undo_replaced(1, copy ledger.machines[1])
  expect ledger.machines[1] == worn_door().machines[1] and ledger.entries == worn_door().entries
}

test "a correction keeps the mark, and can't move the installation past it" {
  var ledger = ledger_of([])
  mark_replaced(edit ledger, "2027-02-14")
  _ = ledger.add_machine(new_door())
  seen = copy ledger.machines[1]
  expect ledger.revise_machine(1, seen, new_door()) fails Refusal.replaced_too_soon
  ledger.revise_machine(1, seen, Machine { ..front_door(), replacement_price: 5 })
  expect ledger.machines[1] == Machine { ..seen, replacement_price: 5 }
}
