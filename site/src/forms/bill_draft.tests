import ../rules/examples {
  day, front_door, ledger_of, line_for, march_1, mark_replaced, new_door, visit,
}

fn problem_with(change: fn(edit BillDraft)) -> Text {
  bill = visit("Bolt", "2025-01-01")
  ledger = ledger_of([bill])
  var draft = BillDraft.of(2, bill, ledger)
  change(edit draft)
  _ = draft.finish(ledger, day("2026-01-01")) catch problem { return problem.message }
  "none"
}

test "a bill comes back from its form unchanged" {
  bill = Bill { ..visit("Bolt", "2025-01-01"), visit: 2, tax: 12.34 }
  ledger = ledger_of([bill])
  draft = BillDraft.of(2, bill, ledger)
  expect draft.finish(ledger, day("2026-01-01")) == bill and draft.total() == 462.34
}

test "each mistake is named" {
  expect problem_with(it => it.machine.text = "Front door").starts_with("Choose a machine")
  expect problem_with(it => it.invoice = " ") == "Enter the invoice number."
  expect problem_with(it => it.invoice = "\u{200b}") == "Enter the invoice number."
  expect problem_with(it => it.reported = none) == "Enter the day that the fault was reported."
  expect problem_with(it => it.finished = day("2026-01-01")) == "none"
  expect problem_with(it => it.finished = day("2026-01-02")).ends_with("can't be in the future.")
  expect problem_with(it => it.finished = day("2024-12-31")).starts_with("The work can't be")
  expect problem_with(it => it.lines[0].part = "") == "Enter the name of each part."
}

test "a call-out alone is a bill, but tax alone isn't" {
  expect problem_with(it => it.lines = [LineDraft { id: 0 }]) == "none"
  expect problem_with(it => it = BillDraft { ..it, lines: [], call_out: :blank, tax: :number(5) })
    == "Enter at least one charge."
}

test "a bill is taken just when it has a charge, or names a part and has no tax" {
  cent: Typed<Amount> = :number(0.01)
  amounts: List<Typed<Amount>> = [:blank, :number(0), cent]
  (materials, labor, call_out, tax) = (each(amounts), each(amounts), each(amounts), each(amounts))
  has_part = each(false, true)
  lines: List<LineDraft> = if has_part {
    [LineDraft { id: 0, part: "Motor", materials, labor }]
  } else {
    []
  }

  problem = problem_with(it => it = BillDraft { ..it, lines, call_out, tax })

  has_charge = call_out == cent or (has_part and (materials == cent or labor == cent))
  expect (problem == "none") == (has_charge or (has_part and tax != cent))
}

test "a new part that's on two lines gets one spelling" {
  bill = visit("Bolt", "2025-01-01")
  ledger = ledger_of([bill])
  var draft = BillDraft.of(2, bill, ledger)
  draft.lines = [LineDraft { id: 0, part: "Fan belt" }, LineDraft { id: 1, part: "FAN  belt" }]
  expect draft.finish(ledger, day("2026-01-01")).parts() == ["Fan belt", "Fan belt"]
}

// Dell replaces the motor with no guarantee, finishing two days after the report.
fn lost_by(reported: Str, others: [Bill], change: fn(edit BillDraft)) -> List<LostGuarantee> {
  bill = visit("Dell", reported)
  ledger = ledger_of([bill] + others)
  var draft = BillDraft.of(2, bill, ledger)
  draft.lines[0].guarantee = GuaranteeDraft {}
  change(edit draft)
  draft.lost_guarantees(ledger, day("2026-01-01"))
}

fn guarantors_lost(reported: Str, others: [Bill], change: fn(edit BillDraft)) -> List<Text> {
  Set.of(lost_by(reported, others, change).map(it => it.guarantor)).keys()
}

test "a guarantee is given up only if it's running on the day that its part is taken out" {
  expect guarantors_lost("2021-12-30", [], _ => {}) == ["Apex"]
  expect guarantors_lost("2021-12-31", [], _ => {}).is_empty()
  for (other, lost) in [
    (visit("Bolt", "2021-01-01"), "Bolt"),
    (visit("Bolt", "2021-01-01", job: :repaired), "Apex Bolt"),
    (visit("Bolt", "2021-01-01", part: "Belt"), "Apex"),
    (visit("Bolt", "2021-06-01"), ""),
    (visit("Bolt", "2021-07-01"), "Apex"),
  ] {
    expect guarantors_lost("2021-06-01", [other], _ => {}).join(" ") == lost
  }
}

test "nothing is given up by a repair" {
  expect guarantors_lost("2021-06-01", [], it => it.lines[0].job = :repaired).is_empty()
}

test "a replacement gives up just the running guarantees for the costs that it doesn't guarantee" {
  counts: List<Typed<guarantees.Count>> = [:blank, :number(0), :number(1)]
  (materials, labor) = (each(counts), each(counts))

  // Apex's labor guarantee ran through 2021-01-01, and that on materials a year longer.
  (reported, has_labor) = each(("2020-12-30", true), ("2020-12-31", false))
  lost = lost_by(reported, [], it => {
    it.lines[0].guarantee.materials.count = materials
    it.lines[0].guarantee.labor.count = labor
  })

  var expected = List<Cost>()
  if materials != :number(1) { expected.push(:materials) }
  if labor != :number(1) and has_labor { expected.push(:labor) }
  expect lost == expected.map(cost => LostGuarantee { guarantor: "Apex", part: "Motor", cost })
}

test "a bill that's being corrected is judged by its own lines, and not by what it said before" {
  expect guarantors_lost("2021-06-01", [], it => it.finished = day("2021-07-01")) == ["Apex"]
  expect guarantors_lost("2021-06-01", [], it => it.lines.push(LineDraft { id: 1, part: "Motor" }))
    == ["Apex"]
  repair = LineDraft.of(1, line_for("Motor", :repaired))
  expect guarantors_lost("2021-06-01", [], it => it.lines.push(repair)) == ["Apex", "Dell"]
}

test "a title means the machine in service, or else the last that was replaced" {
  bill = visit("Bolt", "2027-02-22")
  var ledger = ledger_of([])
  var typed = BillDraft.of(2, bill, ledger)
  typed.machine.opened_on = none
  mark_replaced(edit ledger, "2027-02-20")
  expect typed.finish(ledger, march_1).machine_id == 1
  id = ledger.add_machine(new_door())
  expect typed.finish(ledger, march_1).machine_id == id

  (out, expected) = each(("2027-02-19", 1), ("2027-02-21", id))
  mark_replaced(edit ledger, out, id: id)
  expect typed.finish(ledger, march_1).machine_id == expected
}

test "a form doesn't follow its machine's id to another machine" {
  bill = visit("Bolt", "2025-01-01")
  var restored = Ledger()
  _ = restored.add_machine(Machine { ..front_door(), name: "Vault door" })
  expect BillDraft.of(2, bill, ledger_of([bill])).finish(restored, march_1) fails Problem { .. }
}

test "no guarantee is given up by work that was finished once its machine had gone" {
  (out, count) = each(("2021-06-02", 0), ("2021-06-03", 1))
  bill = visit("Dell", "2021-06-01")
  var ledger = ledger_of([bill])
  mark_replaced(edit ledger, out)
  var draft = BillDraft.of(2, bill, ledger)
  draft.lines[0].guarantee = GuaranteeDraft {}
  expect draft.lost_guarantees(ledger, march_1).size == count
}
