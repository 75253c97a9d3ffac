// The example in README.md, step by step. Change the two together.
import test_tabs { BrowserTab, css, open_tab }
import ../views/fixture { fill_in, fill_in_bill }

with test_tabs

fn enter_repair(tab: BrowserTab, invoice: Str, reported: Str, more: [(Str, Str)]) {
  tab.click("New bill")
  fill_in_bill(tab, invoice, "Bolt", reported, [
    ("Machine", "Front door, Elm Street"),
    ("Part 1", "Motor"),
    ("What was done", "Repaired"),
    ("Call-out ($)", "40"),
  ])
  fill_in(tab, more)
  tab.click("Save")
}

test "the example goes from an empty ledger to its letter" {
  tab = open_tab("/")
  tab.click("Start your own records")
  tab.click("Replace them")

  tab.click("Add a machine")
  fill_in(tab, [
    ("Name", "Front door"),
    ("Branch", "Elm Street"),
    ("Installed by", "Apex"),
    ("Installed on", "2025-06-01"),
    ("Price of a new one ($)", "2000"),
  ])
  tab.click("Save")

  enter_repair(tab, "B-1", "2026-01-05", [
    ("Fault", "Door sticks"),
    ("Labor ($)", "100"),
    ("Labor guarantee", "90"),
  ])
  expect tab.texts(css(".banner h2")) == ["Pay it"]
  tab.click("Pay $140.00")

  enter_repair(tab, "B-2", "2026-02-01", [("Fault", "Door sticks again"), ("Labor ($)", "80")])
  expect tab.texts(css(".banner h2")) == ["Return it as a repeat visit"]
  tab.click("Return all $120.00")

  tab.click("Letter to Bolt")
  tab.click("Download")
  expect tab.downloads()[0].text().trim() == """
    March 1, 2027

    Your invoice B-2: Front door, Elm Street

    Dear Bolt,

    On February 1, 2026, our branch reported this fault: “Door sticks again”. You billed us $120.00 for the visit, on invoice B-2.

    We are returning the invoice unpaid as a repeat visit, and dispute each charge:

    - Motor, labor: $80.00. You repaired the part on January 5, 2026 (invoice B-1), and guaranteed labor for 90 days, through April 5, 2026.

    - Call-out: $40.00. You repaired the part on January 5, 2026 (invoice B-1), and guaranteed labor for 90 days, through April 5, 2026.

    Please send us a credit note for $120.00.

    Sincerely,
    """
}
