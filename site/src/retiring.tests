// What becomes of one door when it's replaced, in cases that were worked out by hand.
import test_tabs { BrowserTab, css, role }
import ./rules/bills { Bill }
import ./rules/examples { front_door, mark_replaced, new_door, replaced_door, visit, worn_door }
import ./rules/ledgers { Ledger }
import ./rules/machines { Machine }
import ./views/fixture { choose_file, open_with, save_elsewhere }

with test_tabs

// The version before machines could be marked wrote this, of the worn door. It stays as it is.
const settled_backup: [u8] = embed "golden/settled_backup.json"

// How far over or under its price each machine on Replace is.
fn on_replace(tab: BrowserTab) -> List<Text> {
  tab.visit("/?show=replace")
  tab.texts(css(".gap"))
}

fn restore(tab: BrowserTab, backup: Str) {
  tab.click("Records")
  choose_file(tab, backup)
  tab.click("Replace them")
}

// Fills in the open form with Cole's C-5, for $90, and saves it.
fn enter_c5(tab: BrowserTab, reported: Str) {
  for (field, typed) in [
    ("Fault", "Motor hums"),
    ("Contractor", "Cole"),
    ("Invoice number", "C-5"),
    ("Reported on", reported),
    ("Finished on", reported),
    ("Part 1", "Motor"),
    ("What was done", "Repaired"),
    ("Labor ($)", "50"),
    ("Call-out ($)", "40"),
  ] {
    tab.type(field, typed)
  }

  tab.click("Save")
}

// A machine's count of bills, and its cost to mend.
fn bills_and_cost(tab: BrowserTab, id: Int) -> (Int, Text) {
  tab.visit("/?machine={id}")
  (tab.count(css(".visits li")), tab.texts(css(".comparison b"))[0])
}

test "a replaced machine leaves the CSV, and the machines in service stay in it" {
  var ledger = replaced_door()
  back_door = Machine { ..front_door(), name: "Back door", replacement_price: 200 }
  machine_id = ledger.add_machine(back_door)
  _ = ledger.add_bill(Bill { ..visit("Cole", "2026-01-01"), machine_id })

  tab = open_with(ledger)
  expect on_replace(tab) == ["$250.00 over"]
  tab.click("Download CSV")
  expect tab.downloads()[0].text().lines()[1..] == ["Back door,Elm Street,0.00,450.00,200.00"]
}

test "a machine's guarantees end with it, but still cover a fault from its last day" {
  var ledger = worn_door()
  id = ledger.add_bill(visit("Cole", "2027-02-15", part: "Lock"))
  mark_replaced(edit ledger, "2027-02-15")

  // Cole finished the lock two days after the door was taken out, so that has no bars.
  tab = open_with(ledger, address: "/?machine=1")
  expect tab.count(css(".in-force")) == 0 and tab.count(css(".bar")) == 3
  expect tab.texts(css(".labor .standing")) == [
    "ended Apr 5, 2026",
    "not guaranteed",
    "not guaranteed",
    "removed Feb 15, 2027",
    "removed Feb 15, 2027",
  ]

  tab.visit("/?bill={id}")
  expect tab.has_text(css(".banner p"), "$450.00 was under guarantee from Apex")
  expect tab.is_visible("through Jun 1, 2027")
  tab.visit("/?bill=3")
  expect not tab.is_visible(css(".outdated"))
}

test "the bill form doesn't offer a replaced machine, and saves no fault on it after its day" {
  var ledger = replaced_door()
  _ = ledger.add_machine(Machine { ..front_door(), name: "Back door" })
  tab = open_with(ledger)
  before = tab.stored(:unsent, "books")
  tab.click("New bill")
  tab.type("Machine", "door")
  expect tab.texts(css("[role=option]")) == ["Back door, Elm Street"]
  tab.type("Machine", "Front door, Elm Street")
  enter_c5(tab, "2027-02-16")
  expect tab.has_text(role(:alert), "A fault can't be reported after its machine was replaced.")
  expect tab.stored(:unsent, "books") == before
}

// On February 15 either door could have had the fault, so only the form tells them apart.
test "a late bill for the old door stays on it, until the new one is chosen" {
  var ledger = replaced_door()
  id = ledger.add_machine(new_door())
  tab = open_with(ledger, address: "/?machine=1")
  tab.click("New bill")
  expect tab.value("Machine") == "Front door, Elm Street (replaced)"
  enter_c5(tab, "2027-02-15")
  tab.click("Edit")
  tab.type("Tax ($)", "5")
  tab.click("Save")
  expect tab.has_text(css(".banner p"), "$95.00 was under guarantee from Apex")

  tab.click("Edit")
  tab.type("Machine", "Front")
  tab.click(role(:option, "Front door, Elm Street"))
  tab.click("Save")
  expect tab.has_text(css(".banner p"), "$95.00 was under guarantee from Dane")
  expect bills_and_cost(tab, 1).0 == 2 and bills_and_cost(tab, id).0 == 1
}

test "a bill stays on its door while another tab replaces that" {
  tab = open_with(worn_door(), address: "/?machine=1")
  tab.click("New bill")
  var ledger = replaced_door()
  _ = ledger.add_machine(new_door())
  save_elsewhere(tab, ledger)
  enter_c5(tab, "2027-02-16")
  expect tab.has_text(role(:alert), "A fault can't be reported after its machine was replaced.")
  enter_c5(tab, "2027-02-15")
  expect bills_and_cost(tab, 1).0 == 3
}

test "a backup from before machines could be marked has the door in service" {
  tab = open_with(Ledger())
  restore(tab, settled_backup.utf8_lossy())
  expect on_replace(tab) == ["$10.00 over"]
  tab.click("Records")
  tab.click("Download a backup")
  expect tab.downloads()[0].text() == settled_backup.utf8_lossy().trim()
}
