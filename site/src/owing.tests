// What the page says that the bank owes on one door, in cases that were worked out by hand.
import test_tabs { BrowserTab, css, role }
import ./rules/bills { Bill, Line }
import ./rules/examples {
  bolts_repair, bolts_return_visit, bolts_second_repair, coles_repair, day, front_door,
  guaranteed_door, ledger_of, plain_door, repair, repair_bill,
}
import ./rules/ledgers { Ledger }
import ./rules/machines { Machine }
import ./rules/money { Amount }
import ./views/fixture {
  advice_on, downloaded_backup, fill_in_bill, open_bill, open_with, restore, rewritten, saved_text,
}

with test_tabs

// An earlier version wrote this, when it had the bank pay C-2's call-out. It stays as it is.
const call_out_backup: [u8] = embed "golden/call_out_backup.json"

// Cole's C-1 replaced the motor on the day of B-1, with no guarantee.
fn coles_motor() -> Bill {
  lines: List<Line> = [Line { ..repair("Motor", 0), job: :replaced, materials: 300 }]
  Bill { ..repair_bill("C-1", "Cole", "2026-01-05", lines), call_out: 0 }
}

fn correct(tab: BrowserTab, invoice: Str, field: Str, typed: Str) {
  open_bill(tab, invoice)
  tab.click("Edit")
  tab.type(field, typed)
  tab.press("enter")
}

test "a second fault on the same day is a repeat visit, whichever bill is entered first" {
  tab = open_with(
    ledger_of(
      if each(false, true) {
        [bolts_repair(), bolts_second_repair()]
      } else {
        [bolts_second_repair(), bolts_repair()]
      },
      door: plain_door(),
    )
  )
  expect advice_on(tab, "B-1") == "Pay $140.00" and advice_on(tab, "B-2") == "Pay $120.00"
  correct(tab, "B-2", "Visit number", "2")
  expect advice_on(tab, "B-1") == "Pay $140.00" and advice_on(tab, "B-2") == "Return all $120.00"
  expect tab.texts(css(".charges .cover"))
    == ["Guaranteed by Bolt through Apr 5, 2026", "Guaranteed by Bolt through Apr 5, 2026"]
}

test "a visit number is a whole number from 1, and is 1 if it's blank" {
  tab = open_with(ledger_of([bolts_repair(), bolts_second_repair()], door: plain_door()))
  correct(tab, "B-2", "Visit number", "2")
  correct(tab, "B-2", "Visit number", each("0", "-1", "1.5"))
  expect tab.is_visible("Edit bill")
  tab.type("Visit number", "")
  tab.press("enter")
  expect advice_on(tab, "B-2") == "Pay $120.00"
}

test "a second visit is paid if the first wasn't finished on the day of the report" {
  tab = open_with(
    ledger_of(
      [
        Bill { ..bolts_repair(), finished: day("2026-01-06") },
        Bill { ..bolts_second_repair(), finished: day("2026-01-09") },
      ],
      door: plain_door(),
    )
  )
  correct(tab, "B-2", "Visit number", "2")
  expect advice_on(tab, "B-2") == "Pay $120.00"
}

test "a replacement ends the guarantee on that day's repair, unless the repair was a later visit" {
  tab = open_with(
    ledger_of(
      if each(false, true) {
        [bolts_repair(), coles_motor(), bolts_return_visit(reported: "2026-02-01")]
      } else {
        [coles_motor(), bolts_repair(), bolts_return_visit(reported: "2026-02-01")]
      },
      door: plain_door(),
    )
  )
  expect advice_on(tab, "B-3") == "Pay $120.00"
  correct(tab, "B-1", "Visit number", "2")
  expect advice_on(tab, "B-3") == "Return all $120.00"
}

test "a repair came before a replacement on the same bill" {
  lines = if each(false, true) {
    bolts_repair().lines + coles_motor().lines
  } else {
    coles_motor().lines + bolts_repair().lines
  }

  expect advice_on(
    open_with(
      ledger_of(
        [Bill { ..bolts_repair(), lines }, bolts_return_visit(reported: "2026-02-01")],
        door: plain_door(),
      )
    ),
    "B-3",
  ) == "Pay $120.00"
}

test "a visit number above 1 is shown with its bill, and a day's visits are listed in order" {
  tab = open_with(
    ledger_of([Bill { ..bolts_second_repair(), visit: 2 }, bolts_repair()], door: plain_door()),
    address: "/?bill=2",
  )
  expect tab.texts(css(".ticket small"))
    == ["Front door, Elm Street", "Front door, Elm Street (visit 2)"]
  expect tab.texts(css(".facts dd")) == ["Jan 5, 2026 (visit 2)", "Jan 5, 2026"]
  expect tab.texts(css(".visits small"))
    == ["Jan 5, 2026 (visit 2) · Motor repaired · Bolt", "Jan 5, 2026 · Motor repaired · Bolt"]
  expect tab.texts(css(".recurrences li")) == ["Motor: 2 visits in one day"]
  expect tab.texts(css(".billed .work"))
    == ["Installed Jun 1, 2025 by Apex", "Repaired Jan 5, 2026 by Bolt"]

  tab.click("Return all $120.00")
  tab.click("Letter to Bolt")
  expect tab.has_text(css(".letter"), "You billed us $120.00 for visit 2 of that day")
  tab.visit("/?machine=1")
  expect tab.texts(css(".work"))[..2]
    == ["Repaired Jan 5, 2026 by Bolt", "Repaired Jan 5, 2026 by Bolt (visit 2)"]
  tab.visit("/?show=bills")
  expect tab.is_visible("Jan 5, 2026 (visit 2)") and tab.is_visible("Jan 5, 2026")
}

// The door is guaranteed for 2 years, and the form has Apex's free replacement of its motor.
fn free_visit_form(bills: [Bill] = []) -> BrowserTab {
  tab = open_with(ledger_of(bills, door: guaranteed_door()))
  tab.click("New bill")
  fill_in_bill(tab, "J-1", "Apex", "2026-03-01", [
    ("Machine", "Front door, Elm Street"),
    ("Part 1", "Motor"),
    ("Materials guarantee", "3"),
    ("Materials guarantee unit", "months"),
    ("Labor guarantee", "30"),
  ])
  tab
}

test "a free visit is listed as no charge, and takes no decision" {
  tab = free_visit_form()
  tab.click("Save")
  tab.reload()
  expect tab.texts(css(".banner h2")) == ["No charge"] and tab.count(css(".decision")) == 0
  expect tab.is_visible("0 bills waiting") and tab.texts(css(".visits .tag")) == ["No charge"]
  tab.click("Letters")
  expect tab.is_visible("No letter to show")
  tab.click("Bills")
  expect tab.texts(css("tbody .tag")) == ["No charge"]
  tab.click("Download CSV")
  expect tab.downloads()[0].text().lines()[1]
    == `J-1,Apex,"Front door, Elm Street",2026-03-01,No charge,0.00,0.00,0.00,0.00,0.00`
}

test "later bills are judged on the part that a free visit put in" {
  motor = repair_bill("A-1", "Apex", "2026-05-01", [Line { ..repair("Motor", 80), materials: 300 }])
  tab = free_visit_form(bills: [
    motor,
    repair_bill("A-2", "Apex", "2026-05-02", [repair("Belt", 60)]),
  ])
  tab.click("Save")
  expect advice_on(tab, "A-1") == "Pay $120.00 and dispute $300.00"
  expect tab.texts(css(".charges .cover"))
    == ["Guaranteed by Apex through Jun 1, 2026", "No guarantee", "No guarantee"]
  expect tab.texts(css(".billed .work"))
    == ["Installed Jun 1, 2025 by Apex", "Replaced Mar 1, 2026 by Apex"]
  expect tab.texts(css(".recurrences li")) == ["Motor: 2 visits in 61 days"]
  expect advice_on(tab, "A-2") == "Return all $100.00"
  expect tab.texts(css(".charges .cover"))[0] == "Guaranteed by Apex through Jun 1, 2027"
}

test "a free visit needs a number, and can't have tax" {
  tab = free_visit_form()
  (field, typed, problem) =
    each(("Invoice number", "", "invoice number"), ("Tax ($)", "5", "Tax alone"))
  tab.type(field, typed)
  tab.click("Save")
  expect tab.has_text(role(:alert), problem) and tab.value("Fault") == "Motor hums"
}

test "a free visit waits once it has a charge, and can be deleted while it has none" {
  tab = free_visit_form()
  tab.click("Save")
  for (labor, waiting) in [("25", "1 bill waiting"), ("", "0 bills waiting")] {
    tab.click("Edit")
    tab.type("Labor ($)", labor)
    tab.press("enter")
    expect tab.is_visible(waiting) and tab.is_visible("Return all $25.00") == (labor == "25")
  }

  tab.click("Delete")
  tab.click("Delete it")
  tab.click("Bills")
  expect tab.is_visible("No bills are on record yet.")
}

test "the form says when a replacement with no guarantee ends one, and still saves it" {
  tab = free_visit_form(bills: [repair_bill("A-1", "Apex", "2026-05-01", [repair("Motor", 80)])])
  tab.type("Labor ($)", each("", "25"))
  expect tab.count(css("form .warning")) == 0
  tab.type("Materials guarantee", "")
  tab.type("Labor guarantee", "")
  tab.click("Add a part")
  expect tab.count(css("form .warning")) == 2
  expect tab.texts(css(".line .warning")).map(warning => Text(warning.cut(',').0)) == [
    "Apex's materials guarantee on the Motor will end",
    "Apex's labor guarantee on the Motor will end",
  ]
  tab.click("Save")
  expect advice_on(tab, "A-1") == "Pay $120.00"
}

test "the form names the one cost whose guarantee a replacement ends, and still saves it" {
  tab = free_visit_form()
  tab.type("Part 1", "Belt")
  tab.type("Reported on", "2026-05-01")
  tab.type("Finished on", "2026-05-01")
  expect tab.count(css("form .warning")) == 0
  tab.type("Labor guarantee", "")
  expect tab.texts(css("form .warning")) == [
    "Apex's labor guarantee on the Belt will end, since this replaces it with no labor guarantee. If the new part has one, enter it above.",
  ]
  tab.click("Save")
  expect tab.texts(css(".visits small")) == ["May 1, 2026 · Belt replaced · Apex"]
}

// Each letter's addressee, and what it asks for.
fn letters(tab: BrowserTab) -> List<Text> {
  tab.click("Letters")
  amounts = tab.texts(css(".ticket .number"))
  names = tab.texts(css(".ticket strong"))
  List.filled_by(names.size, at => "{names[at]}: {amounts[at]}")
}

test "the call-out goes to the firm that guaranteed all the labor, whoever else guaranteed some" {
  tab = open_with(
    ledger_of([bolts_repair(), coles_repair()], door: guaranteed_door()),
    address: "/?bill=3",
  )
  tab.click("Pay $0.00 and dispute $180.00")
  expect letters(tab) == ["Cole: Notice only", "Bolt: $80.00", "Apex: $100.00"]
}

test "the bank pays the call-out if no firm guaranteed all the labor" {
  tab = open_with(
    ledger_of([bolts_repair(), coles_repair()], door: plain_door()),
    address: "/?bill=3",
  )
  tab.click("Pay $100.00 and dispute $80.00")
  expect letters(tab) == ["Cole: Notice only", "Bolt: $80.00"]
}

test "an old decision that paid such a call-out is restored as it was made, and marked outdated" {
  tab = open_with(Ledger())
  restore(tab, call_out_backup)
  tab.visit("/?bill=3")
  expect tab.texts(css(".banner p")) == ["$40.00 paid and $140.00 disputed."]
  expect tab.texts(css(".visits .tag")) == ["Split", "Outdated", "Waiting"]
  expect letters(tab) == ["Cole: Notice only", "Bolt: $80.00", "Apex: $60.00"]
  expect downloaded_backup(tab) == rewritten(call_out_backup)
}

// The bills that the open one is said to resemble, each with its outcome.
fn lookalikes(tab: BrowserTab) -> List<Text> {
  outcomes = tab.texts(css(".lookalikes .outcome"))
  names = tab.texts(css(".lookalikes a"))
  List.filled_by(names.size, at => "{names[at]}: {outcomes[at]}")
}

test "a paid bill that comes again under other names is saved, with a warning" {
  tab = open_with(ledger_of([bolts_repair()], door: plain_door()))
  tab.click("Pay $140.00")
  tab.click("New bill")
  fill_in_bill(tab, "B 1", "Bolt Ltd", "2026-01-05", [
    ("Machine", "Front door, Elm Street"),
    ("Part 1", "Door motor"),
    ("What was done", "Repaired"),
    ("Labor ($)", "100"),
    ("Call-out ($)", "40"),
  ])
  tab.click("Save")
  expect tab.has_text(css(".ticket"), "Possible duplicate")
  expect lookalikes(tab) == ["Invoice B-1 from Bolt: Paid"]
  expect tab.has_text(
    css(".lookalikes"),
    "may be the same bill, or a second visit that needs its own report day or visit number",
  )
  tab.click("Invoice B-1 from Bolt")
  expect tab.texts(css("h1")) == ["Motor stopped"] and lookalikes(tab).is_empty()

  expect advice_on(tab, "B 1") == "Pay $140.00"
  tab.click("Pay $140.00")
  expect tab.is_visible("0 bills waiting")
}

test "two bills for one part on one day warn of each other, whatever their numbers and finish days" {
  (visit, first_done, second_done) =
    each((1, "2026-01-05", "2026-01-05"), (2, "2026-01-06", "2026-01-09"))
  tab = open_with(
    ledger_of(
      [
        Bill { ..bolts_repair(), finished: day(first_done) },
        Bill { ..bolts_second_repair(), visit, finished: day(second_done) },
      ],
      door: plain_door(),
    )
  )
  second = if visit == 1 { "B-2 from Bolt" } else { "B-2 from Bolt (visit 2)" }
  expect advice_on(tab, "B-1") == "Pay $140.00" and lookalikes(tab) == ["Invoice {second}: Waiting"]
  expect advice_on(tab, "B-2") == "Pay $120.00"
    and lookalikes(tab) == ["Invoice B-1 from Bolt: Waiting"]
}

test "a bill warns of another just when they share a machine, a report day, and a total or a part" {
  set_time_limit(120s)
  (machine_id, reported) = (each(1, 3), each("2026-01-05", "2026-01-04"))
  part = each("Motor", "Door motor")
  labor: Amount = each(100, 99.99, 0)
  lines: List<Line> = [repair("Belt", 0), repair(part, labor)]
  call_out: Amount = if labor == 0 { 0 } else { 40 }
  var ledger = ledger_of([bolts_repair()], door: plain_door())
  _ = ledger.add_machine(Machine { ..front_door(), name: "Back door" })
  _ = ledger.add_bill(Bill { ..repair_bill("C-1", "Cole", reported, lines), machine_id, call_out })

  is_alike = machine_id == 1 and reported == "2026-01-05" and (part == "Motor" or labor == 100)
  outcome = if labor == 0 { "No charge" } else { "Waiting" }
  tab = open_with(ledger, address: "/?bill=2")
  expect lookalikes(tab).join("") == if is_alike { "Invoice C-1 from Cole: {outcome}" } else { "" }
  expect tab.has_text(css(".ticket[aria-current]"), "Possible duplicate") == is_alike
}

test "erasing asks a question that says what will be lost, and a no changes nothing" {
  tab = open_with(ledger_of([bolts_repair()], door: plain_door()))
  before = saved_text(tab)
  tab.click("Records")
  tab.click(each("Erase everything", "Load the sample"))
  expect tab.is_visible("Every machine, bill and letter that's here now will be erased.")
  tab.click("Cancel")
  expect saved_text(tab) == before
}

test "deleting a bill asks a question that says what will be lost, and a no changes nothing" {
  tab = open_with(ledger_of([bolts_repair()], door: plain_door()))
  before = saved_text(tab)
  tab.click("Delete")
  expect tab.is_visible("Delete invoice B-1?")
  expect tab.is_visible("Its work and its guarantees will go from the machine's history too.")
  tab.click("Cancel")
  expect saved_text(tab) == before and tab.is_visible("1 bill waiting")
}
