// What becomes of one door when it's replaced, in cases that were worked out by hand.
import test_tabs { BrowserTab, css }
import ./rules/bills { Bill }
import ./rules/examples { front_door, mark_replaced, replaced_door, visit, worn_door }
import ./rules/ledgers { Ledger }
import ./rules/machines { Machine }
import ./views/fixture { choose_file, open_with }

with test_tabs

// The version before machines could be marked wrote this, of the worn door. It stays as it is.
const settled_backup: [u8] = embed "golden/settled_backup.json"

// How far over or under its price each machine on Replace is.
fn on_replace(tab: BrowserTab) -> List<Text> {
  tab.visit("/?show=replace")
  tab.texts(css(".gap"))
}

fn restore(tab: BrowserTab, backup: Str) {
  tab.click("Records")
  choose_file(tab, backup)
  tab.click("Replace them")
}

test "a replaced machine leaves the CSV, and the machines in service stay in it" {
  var ledger = replaced_door()
  back_door = Machine { ..front_door(), name: "Back door", replacement_price: 200 }
  machine_id = ledger.add_machine(back_door)
  _ = ledger.add_bill(Bill { ..visit("Cole", "2026-01-01"), machine_id })

  tab = open_with(ledger)
  expect on_replace(tab) == ["$250.00 over"]
  tab.click("Download CSV")
  expect tab.downloads()[0].text().lines()[1..] == ["Back door,Elm Street,0.00,450.00,200.00"]
}

test "a machine's guarantees end with it, but still cover a fault from its last day" {
  var ledger = worn_door()
  id = ledger.add_bill(visit("Cole", "2027-02-15", part: "Lock"))
  mark_replaced(edit ledger, "2027-02-15")

  // Cole finished the lock two days after the door was taken out, so that has no bars.
  tab = open_with(ledger, address: "/?machine=1")
  expect tab.count(css(".in-force")) == 0 and tab.count(css(".bar")) == 3
  expect tab.texts(css(".labor .standing")) == [
    "ended Apr 5, 2026",
    "not guaranteed",
    "not guaranteed",
    "removed Feb 15, 2027",
    "removed Feb 15, 2027",
  ]

  tab.visit("/?bill={id}")
  expect tab.has_text(css(".banner p"), "$450.00 was under guarantee from Apex")
  expect tab.is_visible("through Jun 1, 2027")
  tab.visit("/?bill=3")
  expect not tab.is_visible(css(".outdated"))
}

test "a backup from before machines could be marked has the door in service" {
  tab = open_with(Ledger())
  restore(tab, settled_backup.utf8_lossy())
  expect on_replace(tab) == ["$10.00 over"]
  tab.click("Records")
  tab.click("Download a backup")
  expect tab.downloads()[0].text() == settled_backup.utf8_lossy().trim()
}
