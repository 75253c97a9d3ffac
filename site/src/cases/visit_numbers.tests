// How a visit number orders the bills that one door had on one day.
import test_tabs { BrowserTab, css }
import ../rules/bills { Bill, Line }
import ../rules/examples {
  bolts_repair, bolts_return_visit, bolts_second_repair, day, ledger_of, plain_door, repair,
  repair_bill,
}
import ../views/fixture { advice_on, open_bill, open_with }

with test_tabs

// Cole's C-1 replaced the motor on the day of B-1, with no guarantee.
fn coles_motor() -> Bill {
  lines: List<Line> = [Line { ..repair("Motor", 0), job: :replaced, materials: 300 }]
  Bill { ..repair_bill("C-1", "Cole", "2026-01-05", lines), call_out: 0 }
}

fn open_door(bills: [Bill], address: Str = "/") -> BrowserTab {
  open_with(ledger_of(bills, door: plain_door()), address: address)
}

fn correct(tab: BrowserTab, invoice: Str, field: Str, typed: Str) {
  open_bill(tab, invoice)
  tab.click("Edit")
  tab.type(field, typed)
  tab.press("enter")
}

test "a second fault on the same day is a repeat visit, whichever bill is entered first" {
  (b1, b2) = (bolts_repair(), bolts_second_repair())
  tab = open_door(if each(false, true) { [b1, b2] } else { [b2, b1] })
  expect advice_on(tab, "B-1") == "Pay $140.00" and advice_on(tab, "B-2") == "Pay $120.00"
  correct(tab, "B-2", "Visit number", "2")
  expect advice_on(tab, "B-1") == "Pay $140.00" and advice_on(tab, "B-2") == "Return all $120.00"
  expect tab.texts(css(".charges .cover"))
    == ["Guaranteed by Bolt through Apr 5, 2026", "Guaranteed by Bolt through Apr 5, 2026"]
}

test "a visit number is a whole number from 1, and is 1 if it's blank" {
  tab = open_door([bolts_repair(), bolts_second_repair()])
  correct(tab, "B-2", "Visit number", "2")
  correct(tab, "B-2", "Visit number", each("0", "-1", "1.5"))
  expect tab.is_visible("Edit bill")
  tab.type("Visit number", "")
  tab.press("enter")
  expect advice_on(tab, "B-2") == "Pay $120.00"
}

test "a second visit is paid if the first wasn't finished on the day of the report" {
  tab = open_door([
    Bill { ..bolts_repair(), finished: day("2026-01-06") },
    Bill { ..bolts_second_repair(), finished: day("2026-01-09") },
  ])
  correct(tab, "B-2", "Visit number", "2")
  expect advice_on(tab, "B-2") == "Pay $120.00"
}

test "a replacement ends the guarantee on that day's repair, unless the repair was a later visit" {
  (b1, c1, b3) = (bolts_repair(), coles_motor(), bolts_return_visit(reported: "2026-02-01"))
  tab = open_door(if each(false, true) { [b1, c1, b3] } else { [c1, b1, b3] })
  expect advice_on(tab, "B-3") == "Pay $120.00"
  correct(tab, "B-1", "Visit number", "2")
  expect advice_on(tab, "B-3") == "Return all $120.00"
}

test "a repair came before a replacement on the same bill" {
  (b1, c1, b3) = (bolts_repair(), coles_motor(), bolts_return_visit(reported: "2026-02-01"))
  lines = if each(false, true) { b1.lines + c1.lines } else { c1.lines + b1.lines }
  expect advice_on(open_door([Bill { ..b1, lines }, b3]), "B-3") == "Pay $120.00"
}

test "a visit number above 1 is shown with its bill, and a day's visits are listed in order" {
  tab = open_door([Bill { ..bolts_second_repair(), visit: 2 }, bolts_repair()], address: "/?bill=2")
  expect tab.texts(css(".ticket small"))
    == ["Front door, Elm Street", "Front door, Elm Street (visit 2)"]
  expect tab.texts(css(".facts dd")) == ["Jan 5, 2026 (visit 2)", "Jan 5, 2026"]
  expect tab.texts(css(".visits small"))
    == ["Jan 5, 2026 (visit 2) · Motor repaired · Bolt", "Jan 5, 2026 · Motor repaired · Bolt"]
  expect tab.texts(css(".recurrences li")) == ["Motor: 2 visits in one day"]
  expect tab.texts(css(".billed .work"))
    == ["Installed Jun 1, 2025 by Apex", "Repaired Jan 5, 2026 by Bolt"]

  tab.click("Return all $120.00")
  tab.click("Letter to Bolt")
  expect tab.has_text(css(".letter"), "You billed us $120.00 for visit 2 of that day")
  tab.visit("/?machine=1")
  expect tab.texts(css(".work"))[..2]
    == ["Repaired Jan 5, 2026 by Bolt", "Repaired Jan 5, 2026 by Bolt (visit 2)"]
  tab.visit("/?show=bills")
  expect tab.is_visible("Jan 5, 2026 (visit 2)") and tab.is_visible("Jan 5, 2026")
}
