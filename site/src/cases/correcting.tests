// What a correction does to the decisions on one door, in cases that were worked out by hand.
import test_tabs { BrowserTab, css }
import ../rules/examples {
  add_returned_bill, bolts_repair, disputed_door, guaranteed_door, ledger_of, plain_door, worn_door,
}
import ../views/fixture { open_with, saved_ledger }

with test_tabs

fn correct_door(tab: BrowserTab, cost: Str, count: Str, unit: Str) {
  tab.click("Machines")
  tab.click("Front door")
  tab.click("Edit")
  tab.type("{cost} guarantee", count)
  tab.type("{cost} guarantee unit", unit)
  tab.click("Save")
}

test "a corrected guarantee marks the decisions just while it gives them other cover" {
  set_time_limit(120s)
  tab = open_with(worn_door())
  for (cost, count, unit, marked) in [
    ("Materials", "3", "years", 0),
    ("Labor", "24", "months", 0),
    ("Labor", "3", "years", 2),
    ("Labor", "2", "years", 0),
  ] {
    correct_door(tab, cost, count, unit)
    expect (cost, count, tab.count(css(".visits .outdated"))) == (cost, count, marked)
    expect saved_ledger(tab).entries == worn_door().entries
  }
}

test "a half-made split keeps its amounts through a correction, unless its cover changes" {
  (cost, count, unit, amount) = each(
    ("Materials", "3", "years", "30.00"),
    ("Labor", "24", "months", "30.00"),
    ("Labor", "3", "years", "100.00"),
  )
  tab = open_with(ledger_of([bolts_repair()], door: guaranteed_door()))
  tab.type("Dispute from Motor, labor", "30")
  correct_door(tab, cost, count, unit)
  tab.click(css("nav a", showing: "Queue"))
  expect tab.value("Dispute from Motor, labor") == amount
}

test "a harmless correction to the open bill clears its refusal, and keeps its half-made split" {
  tab = open_with(ledger_of([bolts_repair()], door: plain_door()))
  tab.click("Split")
  tab.type("Dispute from Motor, labor", "30")
  tab.click("Pay $110.00 and dispute $30.00")
  expect tab.has_text(css(".decision .danger"), "Give a reason")
  tab.click("Edit")
  tab.type("Contractor", "Cole")
  tab.click("Save")
  expect tab.count(css(".decision .danger")) == 0
  expect tab.value("Dispute from Motor, labor") == "30.00"
}

test "a returned bill names another firm's guarantee as it now stands, and asks only the biller" {
  set_time_limit(120s)
  tab = open_with(ledger_of([bolts_repair()], door: guaranteed_door()))
  tab.click("Return")
  tab.type("Reason", "Not ordered.")
  tab.click("Return all $140.00")
  for (count, note) in [
    ("2", "Guaranteed by Apex through Jun 1, 2027"),
    ("3", "Guaranteed by Apex through Jun 1, 2028"),
    ("", "No guarantee"),
  ] {
    if count != "2" { correct_door(tab, "Labor", count, "years") }
    tab.visit("/?bill=2")
    expect tab.texts(css(".charges .cover")) == [note, note] and tab.count(css(".outdated")) == 0

    tab.click("Letter to Bolt")
    expect tab.texts(css(".ticket strong")) == ["Bolt"]
    expect tab.is_visible("Please send us a credit note for $140.00.")
    expect not tab.has_text(css(".letter"), "Apex")
    tab.click("Disputes")
    expect tab.has_text(css("main"), "Bolt") and not tab.has_text(css("main"), "Apex")
  }
}

test "a returned charge that the biller and another firm had both guaranteed names the two" {
  var ledger = disputed_door()
  add_returned_bill(edit ledger)
  notes: List<Text> = [
    "Guaranteed by Bolt through Apr 5, 2026",
    "Guaranteed by Apex through Jun 1, 2027",
  ]
  expect open_with(ledger, address: "/?bill=4").texts(css(".charges .cover")) == notes + notes
}
