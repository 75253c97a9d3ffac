// What a correction does to the decisions on one door, in cases that were worked out by hand.
import json
import test_tabs { BrowserTab, css }
import ./books { Books }
import ./rules/examples { bolts_repair, guaranteed_door, ledger_of, worn_door }
import ./views/fixture { open_with }

with test_tabs

fn correct_door(tab: BrowserTab, cost: Str, count: Str, unit: Str) {
  tab.click("Machines")
  tab.click("Front door")
  tab.click("Edit")
  tab.type("{cost} guarantee", count)
  tab.type("{cost} guarantee unit", unit)
  tab.click("Save")
}

test "a corrected guarantee marks the decisions just while it gives them other cover" {
  set_time_limit(120s)
  tab = open_with(worn_door())
  for (cost, count, unit, marked) in [
    ("Materials", "3", "years", 0),
    ("Labor", "24", "months", 0),
    ("Labor", "3", "years", 2),
    ("Labor", "2", "years", 0),
  ] {
    correct_door(tab, cost, count, unit)
    expect (cost, count, tab.count(css(".visits .outdated"))) == (cost, count, marked)
    saved = json.decode<Books>(tab.stored(:unsent, "books") else "")
    expect saved.ledger.entries == worn_door().entries
  }
}

test "a half-made split keeps its amounts through a correction, unless its cover changes" {
  (cost, count, unit, amount) = each(
    ("Materials", "3", "years", "30.00"),
    ("Labor", "24", "months", "30.00"),
    ("Labor", "3", "years", "100.00"),
  )
  tab = open_with(ledger_of([bolts_repair()], door: guaranteed_door()))
  tab.type("Dispute from Motor, labor", "30")
  correct_door(tab, cost, count, unit)
  tab.click(css("nav a", showing: "Queue"))
  expect tab.value("Dispute from Motor, labor") == amount
}
