// The warning that a bill may have been entered twice.
import test_tabs { BrowserTab, css }
import ../rules/bills { Bill, Line }
import ../rules/examples {
  bolts_repair, bolts_second_repair, day, front_door, ledger_of, plain_door, repair, repair_bill,
}
import ../rules/machines { Machine }
import ../rules/money { Amount }
import ../views/fixture { advice_on, fill_in_bill, open_with, paired_texts }

with test_tabs

// The bills that the open one is said to resemble, each with its outcome.
fn lookalikes(tab: BrowserTab) -> List<Text> {
  paired_texts(tab, ".lookalikes a", ".lookalikes .outcome")
}

test "a paid bill that comes again under other names is saved, with a warning" {
  tab = open_with(ledger_of([bolts_repair()], door: plain_door()))
  tab.click("Pay $140.00")
  tab.click("New bill")
  fill_in_bill(tab, "B 1", "Bolt Ltd", "2026-01-05", [
    ("Machine", "Front door, Elm Street"),
    ("Part 1", "Door motor"),
    ("What was done", "Repaired"),
    ("Labor ($)", "100"),
    ("Call-out ($)", "40"),
  ])
  tab.click("Save")
  expect tab.has_text(css(".ticket"), "Possible duplicate")
  expect lookalikes(tab) == ["Invoice B-1 from Bolt: Paid"]
  expect tab.has_text(
    css(".lookalikes"),
    "may be the same bill, or a second visit that needs its own report day or visit number",
  )
  tab.click("Invoice B-1 from Bolt")
  expect tab.texts(css("h1")) == ["Motor stopped"] and lookalikes(tab).is_empty()

  expect advice_on(tab, "B 1") == "Pay $140.00"
  tab.click("Pay $140.00")
  expect tab.is_visible("0 bills waiting")
}

test "two bills for one part on one day warn of each other, whatever their numbers and finish days" {
  (visit, first_done, second_done) =
    each((1, "2026-01-05", "2026-01-05"), (2, "2026-01-06", "2026-01-09"))
  tab = open_with(
    ledger_of(
      [
        Bill { ..bolts_repair(), finished: day(first_done) },
        Bill { ..bolts_second_repair(), visit, finished: day(second_done) },
      ],
      door: plain_door(),
    )
  )
  second = if visit == 1 { "B-2 from Bolt" } else { "B-2 from Bolt (visit 2)" }
  expect advice_on(tab, "B-1") == "Pay $140.00" and lookalikes(tab) == ["Invoice {second}: Waiting"]
  expect advice_on(tab, "B-2") == "Pay $120.00"
    and lookalikes(tab) == ["Invoice B-1 from Bolt: Waiting"]
}

test "a bill warns of another just when they share a machine, a report day, and a total or a part" {
  set_time_limit(120s)
  (machine_id, reported) = (each(1, 3), each("2026-01-05", "2026-01-04"))
  part = each("Motor", "Door motor")
  labor: Amount = each(100, 99.99, 0)
  lines: List<Line> = [repair("Belt", 0), repair(part, labor)]
  call_out: Amount = if labor == 0 { 0 } else { 40 }
  var ledger = ledger_of([bolts_repair()], door: plain_door())
  _ = ledger.add_machine(Machine { ..front_door(), name: "Back door" })
  _ = ledger.add_bill(Bill { ..repair_bill("C-1", "Cole", reported, lines), machine_id, call_out })

  is_alike = machine_id == 1 and reported == "2026-01-05" and (part == "Motor" or labor == 100)
  outcome = if labor == 0 { "No charge" } else { "Waiting" }
  tab = open_with(ledger, address: "/?bill=2")
  expect lookalikes(tab).join("") == if is_alike { "Invoice C-1 from Cole: {outcome}" } else { "" }
  expect tab.has_text(css(".ticket[aria-current]"), "Possible duplicate") == is_alike
}
