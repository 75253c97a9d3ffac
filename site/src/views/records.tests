import test_tabs { BrowserTab, css, open_tab, role }
import ../rules/examples { bolts_repair, ledger_of, plain_door, visit }
import ./fixture { choose_file, downloaded_backup, open_with, restore, rewritten, saved_text }

with test_tabs

// People keep their backups, so this file stays as it is. It has a taxed bill that was split.
const first_backup: [u8] = embed "../golden/first_backup.json"

test "a backup brings back what was erased" {
  tab = open_tab("/")
  tab.click("Return all $1,205.00")
  backup = downloaded_backup(tab)
  tab.click("Erase everything")
  tab.click("Replace them")
  expect tab.is_visible("Start with a machine")

  tab.click("Records")
  choose_file(tab, backup)
  expect tab.is_visible("Replace your records with a backup of 20 bills?")
  tab.click("Replace them")
  expect tab.is_visible("5 bills waiting")
}

test "a backup from the first version is restored, and nothing in it is lost" {
  tab = open_tab("/")
  restore(tab, first_backup)
  tab.reload()
  expect tab.is_visible("1 bill waiting")
  expect downloaded_backup(tab) == rewritten(first_backup)
}

test "a backup whose amounts don't add up is refused" {
  tab = open_tab("/")
  choose_file(tab, downloaded_backup(tab).replace(`"call_out":85.00`, `"call_out":86.00`))
  expect tab.is_visible("That isn't a backup, or it's damaged. Nothing has changed.")
}

test "a backup that breaks a rule is refused, with the bill at fault" {
  set_time_limit(120s)
  (right, wrong, flaw) = each(
    ("Bolt-2026-06-01", "Bolt-2025-01-01", "is on record twice"),
    (`"2025-01-03"`, `"2027-03-02"`, "has a date in the future"),
    ("2020-01-01", "2025-01-02", "is for a fault from before its machine was installed"),
    (`"verdict":"repeat"`, `"verdict":"pay"`, "has an outcome that doesn't match what's disputed"),
    ("They came last week.", " ", "is disputed with no guarantee and no reason"),
  )
  tab = open_with(ledger_of([visit("Bolt", "2025-01-01"), visit("Bolt", "2026-06-01")]))
  tab.click("Return")
  tab.type("Reason", "They came last week.")
  tab.click("Return all $450.00")
  before = saved_text(tab)
  choose_file(tab, downloaded_backup(tab).replace(right, wrong))
  expect tab.is_visible(
    "That backup can't be restored. Invoice Bolt-2025-01-01 from Bolt {flaw}. Nothing has changed."
  )
  expect not tab.is_visible("Replace them") and saved_text(tab) == before
}

test "a half-made decision doesn't pass to another bill when the records are replaced" {
  tab = open_tab("/")
  tab.type("Reason", "Half a thought")
  tab.click("Records")
  tab.click("Load the sample")
  tab.click("Replace them")
  expect tab.value("Reason") == ""
}

test "some other program's file isn't taken for an empty backup" {
  tab = open_tab("/")
  tab.click("Records")
  choose_file(tab, `{"name":"something else"}`)
  expect tab.is_visible("That isn't a backup, or it's damaged. Nothing has changed.")
}

test "erasing asks a question that says what will be lost, and a no changes nothing" {
  tab = open_with(ledger_of([bolts_repair()], door: plain_door()))
  before = saved_text(tab)
  tab.click("Records")
  tab.click(each("Erase everything", "Load the sample"))
  expect tab.is_visible("Every machine, bill and letter that's here now will be erased.")
  tab.click("Cancel")
  expect saved_text(tab) == before
}

test "the sample is left only once that's confirmed, and stays gone" {
  tab = open_tab("/")
  tab.click("Start your own records")
  tab.click("Cancel")
  expect tab.is_visible("6 bills waiting")
  tab.click("Start your own records")
  tab.click("Replace them")
  tab.reload()
  expect tab.is_visible("Start with a machine") and not tab.is_visible("Start your own records")
}

fn open_unreadable() -> BrowserTab {
  tab = open_tab("/")
  tab.store(:unsent, "books", "nonsense")
  tab.reload()
  tab
}

test "the page says so when its records can't be read" {
  expect open_unreadable().has_text(role(:alert), "couldn't be read")
}

test "when the storage is full, the page keeps saying so, and asks before a reload discards work" {
  tab = open_with(ledger_of([visit("Bolt", "2025-01-01")]))
  tab.set_storage_full(true)
  tab.click("Pay $450.00")
  expect tab.has_text(css(".strip"), "couldn't be saved")
  expect downloaded_backup(tab).contains(`"verdict":"pay"`)
  tab.reload()
  expect tab.browser_messages() == ["Leave site?"]
}

test "unreadable records are replaced only after a yes" {
  tab = open_unreadable()
  tab.click("Return all $1,205.00")
  expect saved_text(tab) == "nonsense"
  tab.click("Records")
  tab.click("Erase everything")
  tab.click("Replace them")
  expect tab.is_visible("Start with a machine")
}

test "a backup of unreadable records has those records, and not the sample" {
  tab = open_unreadable()
  expect downloaded_backup(tab) == "nonsense"
}

test "with unreadable records, a tick is refused and a backup says that it needs mending" {
  tab = open_unreadable()
  tab.click("Letters")
  expect tab.is_visible("Dear Brightline Electric,")
  tab.click("I've sent this letter")
  expect tab.is_visible("Nothing can be changed while the saved records can't be read.")
  expect saved_text(tab) == "nonsense"
  _ = downloaded_backup(tab)
  expect tab.is_visible(
    "That file has the records that couldn't be read, so it needs mending before it's restored."
  )
}

test "a backup that couldn't be restored says so as it's downloaded" {
  tab = open_with(ledger_of([visit("Bolt", "2027-06-01")]))
  _ = downloaded_backup(tab)
  expect tab.screen().contains("Invoice Bolt-2027-06-01 from Bolt has a date in the future.")
}

test "changes that a full storage refused are all saved once there's room" {
  tab = open_with(
    ledger_of(["Motor", "Belt", "Lock"].map(part => visit(part, "2025-01-01", part: part)))
  )
  for is_full in [true, true, false] {
    tab.set_storage_full(is_full)
    tab.click(css("nav a", showing: "Queue"))
    tab.click("Pay $450.00")
    expect tab.is_visible(css(".strip")) == is_full
  }

  tab.reload()
  expect tab.is_visible("0 bills waiting") and tab.browser_messages().is_empty()
}
