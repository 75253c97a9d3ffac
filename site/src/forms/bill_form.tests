import test_tabs { BrowserTab, css, open_tab, role }
import ../rules/bills { Line }
import ../rules/examples { day, ledger_of, visit }
import ../rules/guarantees { Guarantee, days, months }
import ../views/fixture { fill_in_bill, open_with, save_elsewhere, saved_ledger }

with test_tabs

// Bolt fitted a motor in January, and this is its second bill for that motor, loosely spelled.
fn filled_form(part: Str = "Motor") -> BrowserTab {
  tab = open_with(ledger_of([visit("Bolt", "2027-01-01", part: part)]))
  tab.click("New bill")
  tab.type("Machine", "elm")
  tab.click(role(:option, "Front door, Elm Street"))
  fill_in_bill(tab, "B-2", "bolt ", "2027-02-10", [
    ("Finished on", "2027-02-12"),
    ("Part 1", "MOTOR"),
    ("Labor ($)", "120.50"),
    ("Call-out ($)", "40"),
  ])
  tab
}

test "a new bill is traced to earlier work, however its names are spelled" {
  tab = filled_form()
  expect tab.texts(css("output")) == ["$160.50"]
  tab.click("Save")
  expect tab.texts(css("h1")) == ["Motor hums"] and tab.is_visible("Return all $160.50")
}

test "each field is saved as what its label says" {
  tab = filled_form()
  tab.type("What was done", "Repaired")
  tab.type("Materials ($)", "75.25")
  tab.type("Materials guarantee", "6")
  tab.type("Materials guarantee unit", "months")
  tab.type("Labor guarantee", "30")
  tab.type("Tax ($)", "9.10")
  tab.click("Save")

  guarantee = Guarantee { materials: months(6), labor: days(30) }
  expect saved_ledger(tab).entries[3].bill == Bill {
    invoice: "B-2",
    contractor: "Bolt",
    machine_id: 1,
    fault: "Motor hums",
    reported: day("2027-02-10"),
    finished: day("2027-02-12"),
    lines: [Line { part: "Motor", job: :repaired, materials: 75.25, labor: 120.50, guarantee }],
    call_out: 40,
    tax: 9.10,
  }
}

test "a part with no history is pointed out" {
  tab = filled_form()
  hint = "No other bill names this part. They name Motor."
  expect not tab.is_visible(hint)
  tab.type("Part 1", "Moter")
  expect tab.is_visible(hint)
}

test "an invoice that's entered twice, or has an unreadable amount, stays in the form" {
  tab = filled_form()
  tab.type("Tax ($)", "1.234")
  tab.click("Save")
  expect tab.value("Fault") == "Motor hums"
  tab.type("Tax ($)", "")
  tab.type("Invoice number", "bolt-2027-01-01")
  tab.click("Save")
  expect tab.has_text(role(:alert), "already has a bill with that invoice number")
}

test "removing a part keeps what was typed for the others" {
  tab = filled_form()
  tab.click("Add a part")
  tab.type("Part 2", "Hinge")
  tab.click("Remove part 1")
  expect tab.value("Part 1") == "Hinge" and tab.value("Labor ($)") == ""
}

test "correcting the day of the report changes the advice, and a bill can be deleted" {
  tab = open_with(ledger_of([visit("Apex", "2021-01-02")]))
  expect tab.is_visible("Pay $150.00 and dispute $300.00")
  tab.click("Edit")
  tab.type("Reported on", "2021-01-01")
  tab.click("Save")
  expect tab.is_visible("Return all $450.00")
  tab.click("Delete")
  tab.click("Delete it")
  expect tab.is_visible("No bills are waiting")
}

test "an edit can't change a bill that another tab has paid meanwhile" {
  editor = open_with(ledger_of([visit("Bolt", "2025-01-01")]))
  editor.click("Edit")
  editor.type("Tax ($)", "30")
  open_tab("/").click("Pay $450.00")
  editor.click("Save")
  expect editor.has_text(role(:alert), "This bill has already been decided.")
}

test "a name that's pasted with a no-break space is traced to earlier work" {
  tab = filled_form(part: "Drive motor")
  tab.type("Part 1", "Drive\u{a0}motor")
  tab.click("Save")
  expect tab.is_visible("Return all $160.50")
}

test "an invoice number that's pasted with an invisible character isn't entered twice" {
  tab = filled_form()
  tab.type("Invoice number", "Bolt-2027-01-01\u{200b}")
  tab.click("Save")
  expect tab.has_text(role(:alert), "already has a bill with that invoice number")
}

test "a part that another tab has just named doesn't get a second spelling" {
  tab = filled_form(part: "Sensor")
  save_elsewhere(tab, ledger_of([visit("Bolt", "2027-01-01", part: "Motor")]))
  tab.click("Save")
  expect tab.is_visible(
    "Another tab has just spelled one of these names differently. Save again to match it."
  )
  tab.click("Save")
  expect tab.is_visible("Return all $160.50")
}

test "correcting the contractor to the guarantor makes the decision a return" {
  tab = open_with(ledger_of([visit("Bolt", "2020-06-01")]))
  tab.click("Edit")
  tab.type("Contractor", "Apex")
  tab.click("Save")
  expect tab.is_visible("Return it as a repeat visit") and tab.is_checked("Return")
}

test "after any correction, the decision is set out as it is on a page that's just been opened" {
  set_time_limit(120s)
  (field, typed) = each(
    ("Contractor", "Apex"),
    ("Contractor", "Cole"),
    ("Invoice number", "B-9"),
    ("Reported on", "2020-05-01"),
    ("Part 1", "Sensor"),
    ("Materials ($)", ""),
    ("Labor ($)", "20"),
    ("Call-out ($)", ""),
    ("Tax ($)", "9"),
  )
  bills = [visit(each("Apex", "Bolt"), "2020-06-01"), visit("Cole", "2020-05-10", part: "Sensor")]
  tab = open_with(ledger_of(bills), address: "/?bill=2")
  tab.click("Edit")
  tab.type(field, typed)
  tab.press("enter")
  expect not tab.is_visible("Edit bill")
  expect tab.texts(css(".decision")) == open_tab("/?bill=2").texts(css(".decision"))
}

test "the browser asks before a reload discards a half-entered bill" {
  tab = filled_form()
  tab.reload()
  expect tab.browser_messages() == ["Leave site?"]
}
