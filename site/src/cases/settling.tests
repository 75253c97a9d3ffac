// How the disputes on one door end, in cases that were worked out by hand.
import test_tabs { BrowserTab, css, open_tab }
import ../rules/examples { add_returned_bill, disputed_door, remind, send, settle, worn_door }
import ../rules/ledgers { Ledger }
import ../rules/money { Usd }
import ../rules/refusals { Refusal }
import ../views/fixture {
  choose_file, downloaded_backup, fill_in, open_with, restore, save_elsewhere, saved_text, to_apex,
  to_bolt, to_cole,
}

with test_tabs

// An earlier version wrote this, with Bolt's letter ticked and no day for it. It stays as it is.
const ticked_backup: [u8] = embed "../golden/ticked_backup.json"

fn with_30_recovered() -> Ledger {
  var ledger = disputed_door()
  settle(edit ledger, "Apex", :recovered, 30)
  ledger
}

// Each field that isn't given keeps its default.
fn record(tab: BrowserTab, fields: [(Str, Str)]) {
  tab.click("Record a settlement")
  fill_in(tab, fields)
  tab.click("Save")
}

// What's asked, recovered, conceded and open, for each dispute on the screen.
fn tally(tab: BrowserTab) -> Text { tab.texts(css(".tally dd")).join(" ") }

// C-2's outcome, and what's billed, paid, disputed, recovered and open.
fn row_for_c2(tab: BrowserTab) -> Text {
  tab.click("Bills")
  tab.texts(css("tbody td"))[4..10].join(" ")
}

fn cost_of_door(tab: BrowserTab) -> Text {
  tab.visit("/?machine=1")
  tab.texts(css(".comparison b"))[0]
}

test "what's conceded moves from disputed to paid, and what's recovered stays disputed" {
  var ledger = disputed_door()
  expect cost_of_door(open_with(ledger)) == "$140.00"
  settle(edit ledger, "Apex", :recovered, 30)
  settle(edit ledger, "Apex", :conceded, 70)

  tab = open_with(ledger, address: "/?bill=3")
  expect tab.texts(css(".banner p")) == ["$70.00 paid and $110.00 disputed."]
  expect tab.texts(css(".balance dd")) == ["$70.00", "$110.00", "$180.00"]
  expect tab.texts(css(".charges .disputed"))
    == ["$80.00 disputed", "$60.00 disputed", "$40.00 disputed"]

  expect row_for_c2(tab) == "Split $180.00 $70.00 $110.00 $30.00 $80.00"
  expect tab.texts(css(".stats dt"))
    == ["Billed", "Paid", "Disputed", "Recovered", "Open", "Waiting"]
  expect tab.texts(css(".stats dd"))
    == ["$320.00", "$210.00", "$110.00", "$30.00", "$80.00", "$0.00"]
  tab.click("Download CSV")
  expect tab.downloads()[0].text().lines()[0].ends_with(",Billed,Paid,Disputed,Recovered,Open")
  expect tab.downloads()[0].text().lines()[1].ends_with(",Split,180.00,70.00,110.00,30.00,80.00")

  expect cost_of_door(tab) == "$210.00"
  tab.click("Replace")
  expect tab.texts(css(".gap")) == ["$10.00 over"]
}

test "a dispute that's part recovered and part conceded reads Settled, and says whom to pay" {
  tab = open_with(disputed_door(), address: to_apex)
  letter = tab.texts(css(".letter"))
  record(tab, [("Amount ($)", "30"), ("Day", "2027-01-10"), ("Note", " Check 114 ")])
  expect tab.is_visible("3 letters to send") and tab.count(css(".ending")) == 0
  record(tab, [("Kind", "Conceded"), ("Day", "2027-02-01")])
  tab.reload()
  expect tab.texts(css(".disputes .ending")) == ["Settled"]
  expect tally(tab) == "$100.00 $30.00 $70.00 $0.00" and not tab.is_visible("Record a settlement")
  expect tab.texts(css(".letter")) == letter and tab.is_visible("2 letters to send")
  expect tab.texts(css(".ticket .tag")) == ["To send", "To send", "Settled"]

  for address in [to_apex, "/?bill=3"] {
    tab.visit(address)
    expect tab.texts(css(".settlements b"))
      == ["$30.00 recovered from Apex", "$70.00 conceded to Apex"]
    expect tab.texts(css(".settlements small"))
      == ["Jan 10, 2027", "Check 114", "Feb 1, 2027", "The bank must pay Cole $70.00."]
  }

  tab.click("Remove $70.00 conceded to Apex")
  tab.click("Remove it")
  expect tally(tab) == "$80.00 $0.00 $0.00 $80.00 $100.00 $30.00 $0.00 $70.00"
  expect cost_of_door(tab) == "$140.00"
}

test "a notice takes no settlement, and a letter lists only its own" {
  tab = open_with(with_30_recovered(), address: to_cole)
  expect tally(tab) == "" and not tab.is_visible("Record a settlement")
  tab.visit(to_bolt)
  expect tab.count(css(".settlements li")) == 0 and tab.is_visible("Record a settlement")
}

test "a notice isn't needed while every dispute on its bill has ended" {
  tab = open_with(worn_door(), address: to_cole)
  notice = tab.texts(css(".letter"))
  expect tab.is_visible("2 letters to send")
  tab.visit(to_bolt)
  record(tab, [("Kind", each("Recovered", "Conceded"))])
  tab.visit(to_cole)
  expect tab.is_visible("0 letters to send") and tab.count(css("nav .badge")) == 0
  expect tab.texts(css(".ticket .tag"))[0] == "Not needed" and tab.texts(css(".letter")) == notice

  for tag in ["Sent", "Not needed"] {
    tab.click("I've sent this letter")
    expect tab.texts(css(".ticket .tag"))[0] == tag and tab.is_visible("0 letters to send")
  }

  tab.visit(to_bolt)
  tab.click(css(".settlements button"))
  tab.click("Remove it")
  expect tab.is_visible("2 letters to send")
  expect tab.texts(css(".ticket .tag")) == ["To send", "To send", "Settled"]
}

test "a notice is needed while a cent is open on its own bill, whatever other bills have open" {
  (amount, tag) = each((Usd.units(7999), "To send"), (Usd.units(8000), "Not needed"))
  var ledger = worn_door()
  add_returned_bill(edit ledger)
  settle(edit ledger, "Bolt", :recovered, amount)
  expect open_with(ledger, address: to_cole).texts(css(".ticket .tag"))[0] == tag
}

test "a settlement starts as all that's open, today" {
  tab = open_with(with_30_recovered(), address: to_apex)
  tab.click("Record a settlement")
  expect tab.value("Amount ($)") == "70.00" and tab.value("Day") == "2027-03-01"
  tab.type("Note", "Half a thought")
  tab.reload()
  expect tab.browser_messages() == ["Leave site?"]
}

test "a settlement that's out of range is refused, and changes nothing" {
  tab = open_with(with_30_recovered(), address: to_apex)
  before = saved_text(tab)
  tab.click("Record a settlement")
  for (amount, day, problem) in [
    ("70.01", "2027-03-01", "That's more than what's open."),
    ("0", "2027-03-01", "Enter an amount above $0."),
    ("", "2027-03-01", "Enter the amount."),
    ("-5", "2027-03-01", "Enter an amount above $0."),
    ("10", "2026-11-30", "The day can't be before the bill was decided."),
    ("10", "2027-03-02", "The day can't be in the future."),
    ("10", "", "Enter the day."),
  ] {
    tab.type("Amount ($)", amount)
    tab.type("Day", day)
    tab.click("Save")
    expect tab.texts(css("form .danger")) == [problem] and saved_text(tab) == before
  }
}

test "of two tabs that record the same $70, the second is refused" {
  first = open_with(with_30_recovered(), address: to_apex)
  second = open_tab(to_apex)
  for tab in [first, second] { tab.click("Record a settlement") }
  for tab in [first, second] { tab.click("Save") }
  expect first.texts(css(".disputes .ending")) == ["Won"]
  expect second.texts(css("form .danger")) == ["Nothing is open on this letter."]

  first.visit(to_bolt)
  record(first, [("Kind", "Conceded")])
  expect first.texts(css(".disputes .ending")) == ["Lost"]
  expect first.is_visible("The bank must pay Cole $80.00.")
  expect row_for_c2(first) == "Split $180.00 $80.00 $100.00 $100.00 –"
}

test "a tab that hasn't heard of a settlement can't overdraw its dispute, or reopen its bill" {
  tab = open_with(disputed_door(), address: each(to_apex, "/?bill=3"))
  is_on_letter = tab.is_visible("Record a settlement")
  save_elsewhere(tab, with_30_recovered())
  before = saved_text(tab)
  if is_on_letter { record(tab, []) } else { tab.click("Reopen") }
  expect tab.is_visible((if is_on_letter { Refusal.over_open } else { Refusal.changed }).message)
  expect saved_text(tab) == before
}

test "a letter that's settled from the top of the list stays open" {
  var ledger = disputed_door()
  send(edit ledger, "Cole", "2027-03-01")
  tab = open_with(ledger, address: "/?show=letters")
  record(tab, [])
  expect tab.is_visible("Dear Bolt,") and tab.texts(css(".ticket strong"))[0] == "Apex"
}

test "a settlement outlasts a corrected guarantee, and holds its bill shut until a yes removes it" {
  tab = open_with(with_30_recovered(), address: "/?machine=1")
  tab.click("Edit")
  for field in ["Materials guarantee", "Labor guarantee"] { tab.type(field, "") }
  tab.click("Save")
  tab.visit("/?bill=3")
  expect tab.is_visible("Outdated") and tally(tab).ends_with("$100.00 $30.00 $0.00 $70.00")
  expect tab.is_disabled("Reopen")
  expect tab.is_visible("A bill that has settlements can't be reopened. Remove them first.")

  tab.click("Remove $30.00 recovered from Apex")
  expect tab.is_visible("Remove this settlement of $30.00?")
  tab.click("Cancel")
  expect tab.is_visible("$30.00 recovered from Apex")
  tab.click("Remove $30.00 recovered from Apex")
  tab.click("Remove it")
  tab.click("Reopen")
  expect tab.is_visible("1 bill waiting")
}

test "an old backup's tick counts as sent on the decision's day, and can be chased" {
  tab = open_with(Ledger())
  restore(tab, ticked_backup)
  expect row_for_c2(tab) == "Split $180.00 – $180.00 – $180.00"
  tab.click("Disputes")
  expect tab.texts(css(".firms tbody td"))[8..].join(" ") == "Bolt – – $80.00 – – – $80.00"
  expect tab.is_visible("Reminder due")

  tab.click("C-2, letter to Bolt")
  expect tab.value("Sent on") == "2026-12-01"
  tab.click("Open the reminder")
  tab.click("I've sent this reminder")
  tab.click("Back to the letter")
  expect tab.value("Sent on") == "2026-12-01" and not tab.is_visible("Reminder due")
}

test "an old backup's tick can be given another day, and then be unticked" {
  tab = open_with(Ledger())
  restore(tab, ticked_backup)
  tab.visit(to_bolt)
  expect tab.value("Sent on") == "2026-12-01"
  tab.type("Sent on", "2027-02-10")
  tab.click("Correct the day")
  tab.reload()
  expect tab.value("Sent on") == "2027-02-10"
  tab.click("Disputes")
  expect tab.texts(css(".firms tbody td"))[8..].join(" ") == "Bolt – – $80.00 – $80.00 – –"
  expect not tab.is_visible("Reminder due")

  tab.click("C-2, letter to Bolt")
  tab.click("I've sent this letter")
  expect tab.is_visible("3 letters to send")
  tab.click("Disputes")
  expect tab.texts(css(".stats dd")).join(" ") == "$0.00 $0.00 $180.00 $180.00 $0.00 $0.00 $0.00"
}

// The door has letters sent, a reminder and settlements.
fn open_busy_door() -> BrowserTab {
  var ledger = with_30_recovered()
  send(edit ledger, "Apex", "2026-12-31")
  remind(edit ledger, "Apex", "2027-03-01")
  add_returned_bill(edit ledger)
  tab = open_with(ledger, address: "/?bill=4&letter=0")
  record(tab, [("Kind", "Conceded"), ("Amount ($)", "20"), ("Note", "Agreed by phone")])
  tab
}

test "a backup brings back each settlement, day and reminder" {
  tab = open_busy_door()
  backup = downloaded_backup(tab)
  before = saved_text(tab)
  tab.click("Erase everything")
  tab.click("Replace them")
  restore(tab, backup)
  expect saved_text(tab) == before
  tab.visit(to_apex)
  expect tab.value("Sent on") == "2026-12-31" and tab.is_visible("Reminder sent Mar 1, 2027")
  expect tally(tab) == "$100.00 $30.00 $0.00 $70.00"
  tab.visit("/?bill=4")
  expect tab.is_visible("Agreed by phone")
}

test "a backup with an impossible settlement is refused, naming its invoice" {
  (right, wrong, flaw) = each(
    (`"amount":30.00`, `"amount":100.01`, "has settlements for more than its letter asked"),
    (`"firm":"Apex"`, `"firm":"Cole"`, "has a settlement with a firm that wasn't asked for money"),
    ("2027-01-10", "2027-03-02", "has a date in the future"),
  )
  tab = open_busy_door()
  backup = downloaded_backup(tab)
  before = saved_text(tab)
  choose_file(tab, backup.replace(right, wrong))
  expect tab.is_visible(
    "That backup can't be restored. Invoice C-2 from Cole {flaw}. Nothing has changed."
  )
  expect saved_text(tab) == before
}
