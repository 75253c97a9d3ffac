import test_tabs
import ../rules/examples { bolts_repair, ledger_of, plain_door }
import ./fixture { open_with, saved_text }

with test_tabs

test "deleting a bill asks a question that says what will be lost, and a no changes nothing" {
  tab = open_with(ledger_of([bolts_repair()], door: plain_door()))
  before = saved_text(tab)
  tab.click("Delete")
  expect tab.is_visible("Delete invoice B-1?")
  expect tab.is_visible("Its work and its guarantees will go from the machine's history too.")
  tab.click("Cancel")
  expect saved_text(tab) == before and tab.is_visible("1 bill waiting")
}
