// A bill for $0, and the form's warning that a replacement will end a guarantee.
import test_tabs { BrowserTab, css, role }
import ../rules/bills { Bill, Line }
import ../rules/examples { guaranteed_door, ledger_of, repair, repair_bill }
import ../views/fixture { advice_on, fill_in_bill, open_with }

with test_tabs

// The door is guaranteed for 2 years, and the form has Apex's free replacement of its motor.
fn free_visit_form(bills: [Bill] = []) -> BrowserTab {
  tab = open_with(ledger_of(bills, door: guaranteed_door()))
  tab.click("New bill")
  fill_in_bill(tab, "J-1", "Apex", "2026-03-01", [
    ("Machine", "Front door, Elm Street"),
    ("Part 1", "Motor"),
    ("Materials guarantee", "3"),
    ("Materials guarantee unit", "months"),
    ("Labor guarantee", "30"),
  ])
  tab
}

test "a free visit is listed as no charge, and takes no decision" {
  tab = free_visit_form()
  tab.click("Save")
  tab.reload()
  expect tab.texts(css(".banner h2")) == ["No charge"] and tab.count(css(".decision")) == 0
  expect tab.is_visible("0 bills waiting") and tab.texts(css(".visits .tag")) == ["No charge"]
  tab.click("Letters")
  expect tab.is_visible("No letter to show")
  tab.click("Bills")
  expect tab.texts(css("tbody .tag")) == ["No charge"]
  tab.click("Download CSV")
  expect tab.downloads()[0].text().lines()[1]
    == `J-1,Apex,"Front door, Elm Street",2026-03-01,No charge,0.00,0.00,0.00,0.00,0.00`
}

test "later bills are judged on the part that a free visit put in" {
  motor = repair_bill("A-1", "Apex", "2026-05-01", [Line { ..repair("Motor", 80), materials: 300 }])
  tab = free_visit_form(bills: [
    motor,
    repair_bill("A-2", "Apex", "2026-05-02", [repair("Belt", 60)]),
  ])
  tab.click("Save")
  expect advice_on(tab, "A-1") == "Pay $120.00 and dispute $300.00"
  expect tab.texts(css(".charges .cover"))
    == ["Guaranteed by Apex through Jun 1, 2026", "No guarantee", "No guarantee"]
  expect tab.texts(css(".billed .work"))
    == ["Installed Jun 1, 2025 by Apex", "Replaced Mar 1, 2026 by Apex"]
  expect tab.texts(css(".recurrences li")) == ["Motor: 2 visits in 61 days"]
  expect advice_on(tab, "A-2") == "Return all $100.00"
  expect tab.texts(css(".charges .cover"))[0] == "Guaranteed by Apex through Jun 1, 2027"
}

test "a free visit needs a number, and can't have tax" {
  tab = free_visit_form()
  (field, typed, problem) =
    each(("Invoice number", "", "invoice number"), ("Tax ($)", "5", "Tax alone"))
  tab.type(field, typed)
  tab.click("Save")
  expect tab.has_text(role(:alert), problem) and tab.value("Fault") == "Motor hums"
}

test "a free visit waits once it has a charge, and can be deleted while it has none" {
  tab = free_visit_form()
  tab.click("Save")
  for (labor, waiting) in [("25", "1 bill waiting"), ("", "0 bills waiting")] {
    tab.click("Edit")
    tab.type("Labor ($)", labor)
    tab.press("enter")
    expect tab.is_visible(waiting) and tab.is_visible("Return all $25.00") == (labor == "25")
  }

  tab.click("Delete")
  tab.click("Delete it")
  tab.click("Bills")
  expect tab.is_visible("No bills are on record yet.")
}

test "the form says when a replacement with no guarantee ends one, and still saves it" {
  tab = free_visit_form(bills: [repair_bill("A-1", "Apex", "2026-05-01", [repair("Motor", 80)])])
  tab.type("Labor ($)", each("", "25"))
  expect tab.count(css("form .warning")) == 0
  tab.type("Materials guarantee", "")
  tab.type("Labor guarantee", "")
  tab.click("Add a part")
  expect tab.count(css("form .warning")) == 2
  expect tab.texts(css(".line .warning")).map(warning => Text(warning.cut(',').0)) == [
    "Apex's materials guarantee on the Motor will end",
    "Apex's labor guarantee on the Motor will end",
  ]
  tab.click("Save")
  expect advice_on(tab, "A-1") == "Pay $120.00"
}

test "the form names the one cost whose guarantee a replacement ends, and still saves it" {
  tab = free_visit_form()
  tab.type("Part 1", "Belt")
  tab.type("Reported on", "2026-05-01")
  tab.type("Finished on", "2026-05-01")
  expect tab.count(css("form .warning")) == 0
  tab.type("Labor guarantee", "")
  expect tab.texts(css("form .warning")) == [
    "Apex's labor guarantee on the Belt will end, since this replaces it with no labor guarantee. If the new part has one, enter it above.",
  ]
  tab.click("Save")
  expect tab.texts(css(".visits small")) == ["May 1, 2026 · Belt replaced · Apex"]
}
