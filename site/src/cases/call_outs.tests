// Who bears the call-out on a bill for several parts.
import test_tabs { BrowserTab, css }
import ../rules/examples { bolts_repair, coles_repair, guaranteed_door, ledger_of, plain_door }
import ../rules/ledgers { Ledger }
import ../views/fixture { downloaded_backup, open_with, paired_texts, restore, rewritten }

with test_tabs

// An earlier version wrote this, when it had the bank pay C-2's call-out. It stays as it is.
const call_out_backup: [u8] = embed "../golden/call_out_backup.json"

// Each letter's addressee, and what it asks for.
fn letters(tab: BrowserTab) -> List<Text> {
  tab.click("Letters")
  paired_texts(tab, ".ticket strong", ".ticket .number")
}

test "the call-out goes to the firm that guaranteed all the labor, whoever else guaranteed some" {
  tab = open_with(
    ledger_of([bolts_repair(), coles_repair()], door: guaranteed_door()),
    address: "/?bill=3",
  )
  tab.click("Pay $0.00 and dispute $180.00")
  expect letters(tab) == ["Cole: Notice only", "Bolt: $80.00", "Apex: $100.00"]
}

test "the bank pays the call-out if no firm guaranteed all the labor" {
  tab = open_with(
    ledger_of([bolts_repair(), coles_repair()], door: plain_door()),
    address: "/?bill=3",
  )
  tab.click("Pay $100.00 and dispute $80.00")
  expect letters(tab) == ["Cole: Notice only", "Bolt: $80.00"]
}

test "an old decision that paid such a call-out is restored as it was made, and marked outdated" {
  tab = open_with(Ledger())
  restore(tab, call_out_backup)
  tab.visit("/?bill=3")
  expect tab.texts(css(".banner p")) == ["$40.00 paid and $140.00 disputed."]
  expect tab.texts(css(".visits .tag")) == ["Split", "Outdated", "Waiting"]
  expect letters(tab) == ["Cole: Notice only", "Bolt: $80.00", "Apex: $60.00"]
  expect downloaded_backup(tab) == rewritten(call_out_backup)
}
