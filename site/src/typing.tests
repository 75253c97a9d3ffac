// What becomes of the amounts and numbers that are typed in each form.
import json
import test_tabs { BrowserTab, css }
import ./books { Books }
import ./rules/examples { bolts_repair, guaranteed_door, ledger_of, worn_door }
import ./rules/guarantees { days }
import ./rules/ledgers { Ledger }
import ./views/fixture { open_with }

with test_tabs

fn saved(tab: BrowserTab) -> Ledger {
  json.decode<Books>(tab.stored(:unsent, "books") else "").ledger
}

fn is_marked(tab: BrowserTab, field: Str) -> Bool { tab.attribute(field, "aria-invalid") == "true" }

// A new bill for the motor, with no charge yet. It will have the id 2.
fn begun_bill() -> BrowserTab {
  tab = open_with(ledger_of([], door: guaranteed_door()), address: "/?machine=1")
  tab.click("New bill")
  for (field, typed) in [
    ("Fault", "Motor hums"),
    ("Contractor", "Bolt"),
    ("Invoice number", "B-7"),
    ("Reported on", "2027-02-01"),
    ("Finished on", "2027-02-01"),
    ("Part 1", "Motor"),
  ] {
    tab.type(field, typed)
  }

  tab
}

// With two parts in the form, a label alone would name two fields.
fn in_first_part(label: Str) -> Text {
  at = ["Materials ($)", "Labor ($)", "Materials guarantee", "Labor guarantee"].find(label)
    else panic("a part has no such field")
  css(`[aria-label="Work on part 1"] .fields > :nth-child(` + "{at + 1}) input")
}

test "charges that begin with a dollar sign are kept when a part is added" {
  tab = begun_bill()
  tab.type("Materials ($)", "$50")
  tab.type("Labor ($)", "$1,200.50")
  tab.click("Add a part")
  tab.type("Call-out ($)", "40")
  expect tab.texts(css("output")) == ["$1,290.50"]
  tab.click("Save")
  expect saved(tab).entries[2].bill.total() == 1290.50
}

test "a disputed amount may begin with a dollar sign" {
  tab = open_with(ledger_of([bolts_repair()], door: guaranteed_door()))
  tab.type("Dispute from Motor, labor", "$30")
  tab.click("Pay $70.00 and dispute $70.00")
  expect tab.texts(css(".banner p")) == ["$70.00 paid and $70.00 disputed."]
}

test "a settlement may begin with a dollar sign" {
  tab = open_with(worn_door(), address: "/?bill=3&letter=1")
  tab.click("Record a settlement")
  tab.type("Amount ($)", "$30")
  tab.click("Save")
  expect saved(tab).entries[3].tally("Bolt").open == 50
}

test "a charge and a guarantee that can't be read stay, and stop the save until they're corrected" {
  tab = begun_bill()
  (materials, term) = (in_first_part("Materials ($)"), in_first_part("Labor guarantee"))
  tab.type(materials, "fifty")
  tab.type("Labor ($)", "100")
  tab.type(term, "90 days")
  tab.click("Add a part")
  tab.click("Part 1")
  expect tab.value(materials) == "fifty" and is_marked(tab, materials)
  expect tab.value(term) == "90 days" and is_marked(tab, term)

  for (field, corrected) in [(materials, "50"), (term, "90")] {
    tab.click("Save")
    expect saved(tab).entries.is_empty() and tab.has_text(css("form .danger"), tab.value(field))
    tab.type(field, corrected)
    expect not is_marked(tab, field)
  }

  tab.click("Save")
  bill = saved(tab).entries[2].bill
  expect bill.total() == 150 and bill.lines.map(it => it.guarantee.labor) == [days(90)]
}
