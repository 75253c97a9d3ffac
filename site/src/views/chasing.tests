import test_tabs { BrowserTab, css, wait }
import ../rules/examples { add_returned_bill, disputed_door, remind, send, settle }
import ../rules/ledgers { Ledger }
import ../rules/machines { Machine }
import ../rules/refusals { Refusal }
import ./fixture { open_with, to_apex, to_bolt }

with test_tabs

// Apex's letter went out on December 31, and $30 of its $100 has been recovered.
fn chased_door() -> Ledger {
  var ledger = disputed_door()
  send(edit ledger, "Apex", "2026-12-31")
  settle(edit ledger, "Apex", :recovered, 30)
  ledger
}

test "a tick records today, which can be corrected back to the decision's day" {
  tab = open_with(disputed_door(), address: to_bolt)
  tab.click("I've sent this letter")
  expect tab.value("Sent on") == "2027-03-01"
  for (day, is_due) in [("2027-01-31", false), ("2027-01-30", true), ("2026-12-01", true)] {
    tab.type("Sent on", day)
    tab.click("Correct the day")
    expect tab.is_visible("Open the reminder") == is_due
    expect tab.texts(css(".ticket .tag"))[2] == if is_due { "Reminder due" } else { "Sent" }
  }

  (day, problem) = each(
    ("2026-11-30", "The day can't be before the bill was decided."),
    ("2027-03-02", "The day can't be in the future."),
    ("", "Enter the day."),
  )
  tab.type("Sent on", day)
  tab.click("Correct the day")
  expect tab.is_visible(problem)
  tab.reload()
  expect tab.value("Sent on") == "2026-12-01"
}

test "a reminder asks for what's open, and is copied and downloaded like a letter" {
  tab = open_with(chased_door(), address: to_apex)
  tab.type("Signed by", "Ana")
  tab.click("Open the reminder")
  tab.click("Copy the text")
  tab.click("Download")
  file = tab.downloads()[0]
  expect file.name == "C-2 reminder to Apex.txt" and tab.copied() == file.text()
  expect file.text() == """
    March 1, 2027

    Reminder about invoice C-2: Front door, Elm Street

    Dear Apex,

    On December 31, 2026, we wrote to you about invoice C-2 from Cole, and asked you to pay them $100.00 under your guarantee.

    $70.00 is still open.

    Please pay Cole $70.00, and tell us when you have.

    Sincerely,
    Ana

    """
}

test "a reminder to the biller asks for a credit note, less what was conceded" {
  var ledger = disputed_door()
  add_returned_bill(edit ledger)
  settle(edit ledger, "Bolt", :conceded, 20, id: 4)
  tab = open_with(ledger, address: "/?bill=4&reminder=0")
  expect tab.texts(css(".letter p"))[2..5] == [
    "On December 1, 2026, we wrote to you about your invoice B-3, and asked for a credit note for $120.00.",
    "$100.00 is still open.",
    "Please send us a credit note for $100.00.",
  ]
}

test "a reminder's tick holds its letter's, and can be undone" {
  tab = open_with(chased_door(), address: to_apex)
  tab.click("Open the reminder")
  for is_sent in [true, false, true] {
    tab.click("I've sent this reminder")
    expect tab.is_checked("I've sent this reminder") == is_sent
    expect tab.is_visible("Reminder due") != is_sent
  }

  tab.click("Back to the letter")
  tab.click("I've sent this letter")
  expect tab.is_checked("I've sent this letter") and tab.is_visible(Refusal.has_reminder.message)
  expect tab.is_visible("Reminder sent Mar 1, 2027")
  tab.click("Undo")
  tab.click("I've sent this letter")
  expect tab.is_visible("3 letters to send")
}

test "the next reminder is due on March 31, and not on March 30" {
  var ledger = chased_door()
  remind(edit ledger, "Apex", "2027-03-01")
  open_with(ledger).close()
  wait(24h * 29)
  tab = test_tabs.open_tab("/?bill=3&reminder=2")
  expect tab.texts(css(".letter p"))[0] == "December 1, 2026" and not tab.is_visible("Reminder due")
  wait(24h)
  expect tab.texts(css(".letter p"))[0] == "March 31, 2027" and tab.is_visible("Reminder due")
}

test "a dispute that has ended has no reminder" {
  tab = open_with(chased_door(), address: "/?bill=3&reminder=2")
  expect tab.is_visible("I've sent this reminder")
  tab.click("Record a settlement")
  tab.click("Save")
  expect tab.is_visible("I've sent this letter") and not tab.is_visible("Open the reminder")
}

test "a reminder has its letter's Outdated warning, and is all that's printed" {
  set_time_limit(120s)
  var ledger = chased_door()
  door = copy ledger.machines[1]
  ledger.revise_machine(1, door, Machine { ..door, installer: "Acme" })
  tab = open_with(ledger, address: "/?bill=3&reminder=2")
  for is_printing in [false, true] {
    tab.set_printing(is_printing)
    expect tab.is_visible("$70.00 is still open.")
    for extra in [css(".outdated"), css(".chase"), css(".disputes")] {
      expect tab.is_visible(extra) != is_printing
    }
  }
}

test "reopening a bill says that its reminders will go" {
  var ledger = disputed_door()
  send(edit ledger, "Bolt", "2026-12-01")
  remind(edit ledger, "Bolt", "2027-01-05")
  tab = open_with(ledger, address: "/?bill=3")
  tab.click("Reopen")
  expect tab.is_visible(
    "You've already written to Bolt. Reopening discards that letter and its reminders here."
  )
}
