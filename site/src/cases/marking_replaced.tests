// What becomes of one door when it's replaced, in cases that were worked out by hand.
import test_tabs { BrowserTab, css, open_tab, role }
import ../rules/bills { Bill }
import ../rules/examples {
  day, front_door, mark_replaced, new_door, replaced_door, visit, worn_door,
}
import ../rules/ledgers { Ledger }
import ../rules/machines { Machine }
import ../rules/refusals { Refusal }
import ../views/fixture {
  choose_file, downloaded_backup, fill_in, fill_in_bill, open_with, restore, save_elsewhere,
  saved_ledger, saved_text, to_bolt,
}

with test_tabs

// The version before machines could be marked wrote this, of the worn door. It stays as it is.
const settled_backup: [u8] = embed "../golden/settled_backup.json"

// How far over or under its price each machine on Replace is.
fn on_replace(tab: BrowserTab) -> List<Text> {
  tab.visit("/?show=replace")
  tab.texts(css(".gap"))
}

// With no day, the form keeps its default.
fn mark(tab: BrowserTab, on: Str? = none) {
  tab.visit("/?machine=1")
  tab.click("Mark as replaced")
  if on is some(typed) { tab.type("Taken out on", typed) }
  tab.click("Save")
}

fn add_new_door(tab: BrowserTab) {
  tab.visit("/?show=machines")
  tab.click("Add a machine")
  fill_in(tab, [
    ("Name", "Front door"),
    ("Branch", "Elm Street"),
    ("Installed by", "Dane"),
    ("Installed on", "2027-02-15"),
    ("Materials guarantee", "1"),
    ("Labor guarantee", "1"),
    ("Labor guarantee unit", "years"),
    ("Price of a new one ($)", "900"),
  ])
  tab.click("Save")
}

// Fills in the open form with Cole's C-5, for $90, and saves it.
fn enter_c5(tab: BrowserTab, reported: Str) {
  fill_in_bill(tab, "C-5", "Cole", reported, [
    ("Part 1", "Motor"),
    ("What was done", "Repaired"),
    ("Labor ($)", "50"),
    ("Call-out ($)", "40"),
  ])
  tab.click("Save")
}

// A machine's count of bills, and its cost to mend.
fn bills_and_cost(tab: BrowserTab, id: Int) -> (Int, Text) {
  tab.visit("/?machine={id}")
  (tab.count(css(".visits li")), tab.texts(css(".comparison b"))[0])
}

test "a replaced door leaves Replace, and keeps its bills, its letters and its cost" {
  tab = open_with(worn_door(), address: to_bolt)
  letters = tab.texts(css(".desk"))
  tab.visit("/?bill=3")
  expect tab.is_visible("Cheaper to replace") and on_replace(tab) == ["$10.00 over"]

  mark(tab, on: "2027-02-15")
  expect tab.texts(css("hgroup .tag")) == ["Replaced Feb 15, 2027"]
  expect tab.count(css(".in-force")) == 0 and bills_and_cost(tab, 1) == (2, "$210.00")
  expect on_replace(tab).is_empty() and tab.is_disabled("Download CSV")
  tab.visit("/?bill=3")
  expect not tab.is_visible("Cheaper to replace")
  tab.click("Machines")
  expect tab.texts(css("tbody td")) == [
    "Front door Replaced Feb 15, 2027",
    "Elm Street",
    "Door",
    "Jun 1, 2025",
    "$210.00",
    "$200.00",
  ]
  tab.click("Bills")
  expect tab.texts(css(".stats dd"))
    == ["$320.00", "$210.00", "$110.00", "$30.00", "$80.00", "$0.00"]
  tab.visit(to_bolt)
  expect tab.texts(css(".desk")) == letters
}

test "a door that's replaced today is no longer getting close, and has no guarantee running" {
  tab = open_with(worn_door(), address: "/?machine=1")
  tab.click("Edit")
  tab.type("Price of a new one ($)", "260")
  tab.click("Save")
  expect on_replace(tab) == ["$50.00 to go"] and tab.is_visible("Getting close")
  mark(tab)
  expect tab.is_visible("Replaced Mar 1, 2027") and tab.count(css(".in-force")) == 0
  expect on_replace(tab).is_empty() and not tab.is_visible("Getting close")
}

test "a day that's out of range is refused, and changes nothing" {
  (on, problem) = each(
    ("2027-03-02", "The day can't be in the future."),
    ("2026-01-31", "The day can't be before this machine's latest reported fault."),
    ("2025-05-31", "A machine can't be replaced before it was installed."),
    ("", "Enter the day."),
  )
  tab = open_with(worn_door())
  before = saved_text(tab)
  mark(tab, on: on)
  expect tab.texts(css("form .danger")) == [problem] and saved_text(tab) == before
  tab.reload()
  expect tab.browser_messages() == ["Leave site?"]
}

test "a new door takes the old one's name, and starts with its own guarantee and no bills" {
  tab = open_with(worn_door())
  add_new_door(tab)
  expect tab.has_text(role(:alert), "This branch already has a machine with that name.")
  tab.click("Cancel")
  tab.click("Discard")
  mark(tab, on: "2027-02-15")
  add_new_door(tab)
  expect tab.texts(css(".standing")) == ["through Feb 15, 2028", "through Feb 15, 2028"]
  expect bills_and_cost(tab, 4) == (0, "$0.00")

  tab.click(css("nav a", showing: "Queue"))
  tab.click("New bill")
  tab.type("Machine", "Front door, Elm Street")
  enter_c5(tab, "2027-02-20")
  expect tab.has_text(css(".banner p"), "$90.00 was under guarantee from Dane")
  expect bills_and_cost(tab, 4) == (1, "$0.00") and bills_and_cost(tab, 1) == (2, "$210.00")
  add_new_door(tab)
  expect tab.has_text(role(:alert), "This branch already has a machine with that name.")
}

test "undoing the mark puts the door back as it was" {
  tab = open_with(replaced_door(), address: "/?machine=1")
  tab.click("Undo the mark")
  expect tab.texts(css(".in-force .standing")) == ["through Jun 1, 2027", "through Jun 1, 2027"]
  expect tab.count(css(".replaced")) == 0 and on_replace(tab) == ["$10.00 over"]
  expect saved_ledger(tab) == worn_door()
}

test "the old door has to be renamed before its mark is undone beside a new one" {
  tab = open_with(replaced_door())
  add_new_door(tab)
  tab.visit("/?machine=1")
  tab.click("Undo the mark")
  expect tab.is_visible(Refusal.name_taken.message)
  tab.click("Edit")
  tab.type("Name", "Old front door")
  tab.click("Save")
  expect tab.is_visible("Replaced Feb 15, 2027")
  tab.click("Undo the mark")
  expect on_replace(tab) == ["$10.00 over"]
}

test "of two tabs that mark a door and report a later fault on it, the second is refused" {
  marking = open_with(worn_door(), address: "/?machine=1")
  billing = open_tab("/?machine=1")
  marking.click("Mark as replaced")
  marking.type("Taken out on", "2027-02-15")
  billing.click("New bill")
  if each(true, false) {
    marking.click("Save")
    enter_c5(billing, "2027-02-16")
    expect billing.has_text(role(:alert), Refusal.after_replacement.message)
  } else {
    enter_c5(billing, "2027-02-16")
    marking.click("Save")
    expect marking.has_text(role(:alert), Refusal.before_fault.message)
  }
}

test "a replaced machine leaves the CSV, and the machines in service stay in it" {
  var ledger = replaced_door()
  back_door = Machine { ..front_door(), name: "Back door", replacement_price: 200 }
  machine_id = ledger.add_machine(back_door)
  _ = ledger.add_bill(Bill { ..visit("Cole", "2026-01-01"), machine_id })

  tab = open_with(ledger)
  expect on_replace(tab) == ["$250.00 over"]
  tab.click("Download CSV")
  expect tab.downloads()[0].text().lines()[1..] == ["Back door,Elm Street,0.00,450.00,200.00"]
}

test "a machine's guarantees end with it, but still cover a fault from its last day" {
  var ledger = worn_door()
  id = ledger.add_bill(visit("Cole", "2027-02-15", part: "Lock"))
  mark_replaced(edit ledger, "2027-02-15")

  // Cole finished the lock two days after the door was taken out, so that has no bars.
  tab = open_with(ledger, address: "/?machine=1")
  expect tab.count(css(".in-force")) == 0 and tab.count(css(".bar")) == 3
  expect tab.texts(css(".labor .standing")) == [
    "ended Apr 5, 2026",
    "not guaranteed",
    "not guaranteed",
    "removed Feb 15, 2027",
    "removed Feb 15, 2027",
  ]

  tab.visit("/?bill={id}")
  expect tab.has_text(css(".banner p"), "$450.00 was under guarantee from Apex")
  expect tab.is_visible("through Jun 1, 2027")
  tab.visit("/?bill=3")
  expect not tab.is_visible(css(".outdated"))
}

test "the bill form doesn't offer a replaced machine, and saves no fault on it after its day" {
  var ledger = replaced_door()
  _ = ledger.add_machine(Machine { ..front_door(), name: "Back door" })
  tab = open_with(ledger)
  before = saved_text(tab)
  tab.click("New bill")
  tab.type("Machine", "door")
  expect tab.texts(css("[role=option]")) == ["Back door, Elm Street"]
  tab.type("Machine", "Front door, Elm Street")
  enter_c5(tab, "2027-02-16")
  expect tab.has_text(role(:alert), "A fault can't be reported after its machine was replaced.")
  expect saved_text(tab) == before
}

// On February 15 either door could have had the fault, so only the form tells them apart.
test "a late bill for the old door stays on it, until the new one is chosen" {
  var ledger = replaced_door()
  id = ledger.add_machine(new_door())
  tab = open_with(ledger, address: "/?machine=1")
  tab.click("New bill")
  expect tab.value("Machine") == "Front door, Elm Street (replaced)"
  enter_c5(tab, "2027-02-15")
  tab.click("Edit")
  tab.type("Tax ($)", "5")
  tab.click("Save")
  expect tab.has_text(css(".banner p"), "$95.00 was under guarantee from Apex")

  tab.click("Edit")
  tab.type("Machine", "Front")
  tab.click(role(:option, "Front door, Elm Street"))
  tab.click("Save")
  expect tab.texts(css("form .danger")) == ["Choose which machine had the fault."]
  tab.click("Installed by Dane on Feb 15, 2027, and still in service")
  tab.click("Save")
  expect tab.has_text(css(".banner p"), "$95.00 was under guarantee from Dane")
  expect bills_and_cost(tab, 1).0 == 2 and bills_and_cost(tab, id).0 == 1
}

const old_choice = "Installed by Apex on Jun 1, 2025, and taken out on Feb 15, 2027"
const new_choice = "Installed by Dane on Feb 10, 2027, and still in service"

// Both doors were in place from February 10 through 15. The new one has the id 4.
fn overlapping_doors(address: Str = "/") -> BrowserTab {
  var ledger = replaced_door()
  _ = ledger.add_machine(Machine { ..new_door(), installed: day("2027-02-10") })
  tab = open_with(ledger, address: address)
  tab.click("New bill")
  if address == "/" { tab.type("Machine", "Front door, Elm Street") }
  tab
}

test "a fault from when two doors were in place waits for a choice, which Edit can change" {
  tab = overlapping_doors()
  before = saved_text(tab)
  enter_c5(tab, "2027-02-12")
  expect saved_text(tab) == before
  expect tab.texts(css("form .danger")) == ["Choose which machine had the fault."]
  expect tab.texts(css(".namesakes legend")) == [
    "Another machine with this name and branch was in place on Feb 12, 2027. Which had the fault?",
  ]
  expect tab.texts(css(".namesakes label")) == [old_choice, new_choice]
  expect not tab.is_checked(old_choice) and not tab.is_checked(new_choice)
  tab.click(new_choice)
  tab.click("Save")
  expect tab.has_text(css(".banner p"), "$90.00 was under guarantee from Dane")

  tab.click("Edit")
  expect tab.is_checked(new_choice)
  tab.click(old_choice)
  tab.click("Save")
  expect tab.has_text(css(".banner p"), "$90.00 was under guarantee from Apex")
  expect bills_and_cost(tab, 1).0 == 3 and bills_and_cost(tab, 4).0 == 0
}

test "a fault from before the new door came can be saved from Queue, on the old door alone" {
  tab = overlapping_doors()
  enter_c5(tab, "2027-02-01")
  tab.click(new_choice)
  tab.click("Save")
  expect tab.texts(css("form .danger")) == [Refusal.before_installation.message]
  tab.click(old_choice)
  tab.click("Save")
  expect tab.has_text(css(".banner p"), "$90.00 was under guarantee from Apex")
}

test "a fault from after the old door went goes on the new one, with no question" {
  tab = overlapping_doors()
  if each(false, true) {
    tab.type("Reported on", "2027-02-15")
    tab.click(old_choice)
  }

  tab.type("Reported on", "2027-02-16")
  expect not tab.is_visible(css(".namesakes"))
  enter_c5(tab, "2027-02-16")
  expect tab.has_text(css(".banner p"), "$90.00 was under guarantee from Dane")
}

test "a replaced door's label names no machine when it's typed in a form from Queue" {
  tab = overlapping_doors()
  tab.type("Machine", "Front door, Elm Street (replaced)")
  enter_c5(tab, "2027-02-12")
  expect not tab.is_visible(css(".namesakes"))
  expect tab.texts(css("form .danger"))
    == ["Choose a machine from the list, or add it under Machines first."]
}

test "a form that's opened on either door offers the other, and keeps its own" {
  (id, choice, installer) = each((1, old_choice, "Apex"), (4, new_choice, "Dane"))
  tab = overlapping_doors(address: "/?machine={id}")
  tab.type("Reported on", "2027-02-10")
  expect tab.count(css(".namesakes label")) == 2 and tab.is_checked(choice)
  enter_c5(tab, "2027-02-10")
  expect tab.has_text(css(".banner p"), "$90.00 was under guarantee from {installer}")
}

test "a bill stays on its door while another tab replaces that" {
  tab = open_with(worn_door(), address: "/?machine=1")
  tab.click("New bill")
  var ledger = replaced_door()
  _ = ledger.add_machine(new_door())
  save_elsewhere(tab, ledger)
  enter_c5(tab, "2027-02-16")
  expect tab.has_text(role(:alert), "A fault can't be reported after its machine was replaced.")
  enter_c5(tab, "2027-02-15")
  expect bills_and_cost(tab, 1).0 == 3
}

test "a backup keeps the mark, and is refused if its day breaks the rules" {
  tab = open_with(replaced_door())
  add_new_door(tab)
  tab.click("New bill")
  enter_c5(tab, "2027-02-20")
  before = saved_text(tab)
  backup = downloaded_backup(tab)
  for (out, flaw) in [
    (`"replaced":"2027-03-02"`, "has a date in the future"),
    (`"replaced":"2026-01-31"`, "is marked as replaced before its latest reported fault"),
  ] {
    choose_file(tab, backup.replace(`"replaced":"2027-02-15"`, out))
    expect tab.is_visible(
      "That backup can't be restored. Front door, Elm Street {flaw}. Nothing has changed."
    )
    expect saved_text(tab) == before
  }

  tab.click("Erase everything")
  tab.click("Replace them")
  restore(tab, backup)
  expect saved_text(tab) == before and on_replace(tab).is_empty()
}

test "a backup from before machines could be marked has the door in service" {
  tab = open_with(Ledger())
  restore(tab, settled_backup)
  expect on_replace(tab) == ["$10.00 over"]
  expect downloaded_backup(tab) == settled_backup.utf8_lossy().trim()
}
