import test_tabs { BrowserTab, css, open_tab }
import ../rules/examples { add_returned_bill, disputed_door, remind, send, settle }
import ./fixture { open_with }

with test_tabs

const screen = "/?show=disputes"

// Each firm, with what's recovered, conceded and open, and then what's open at each age.
fn firms(tab: BrowserTab) -> List<Text> {
  tab.texts(css(".firms tbody td")).chunks(8).map(row => row.join(" "))
}

fn total(tab: BrowserTab) -> Text { tab.texts(css(".stats dd")).join(" ") }

fn reminder_count(tab: BrowserTab) -> List<Text> {
  tab.texts(css("nav a[aria-label=Disputes] .badge"))
}

test "unsent disputes are listed by firm, and a notice isn't one" {
  tab = open_with(disputed_door())
  tab.click("Disputes")
  expect tab.texts(css(".stats dt")) == [
    "Recovered", "Conceded", "Open", "Not sent", "Under 30 days", "30 to 59 days",
    "60 days or more",
  ]
  expect firms(tab) == ["Apex – – $100.00 $100.00 – – –", "Bolt – – $80.00 $80.00 – – –"]
  expect total(tab) == "$0.00 $0.00 $180.00 $180.00 $0.00 $0.00 $0.00"
  expect reminder_count(tab).is_empty() and not tab.is_visible("Reminder due")
  tab.click("C-2, letter to Bolt")
  expect tab.is_visible("Dear Bolt,")
}

test "a firm whose dispute has ended keeps its row, and has nothing listed as open" {
  var ledger = disputed_door()
  settle(edit ledger, "Apex", :recovered, 30)
  settle(edit ledger, "Apex", :conceded, 70)
  tab = open_with(ledger, address: screen)
  expect firms(tab) == ["Bolt – – $80.00 $80.00 – – –", "Apex $30.00 $70.00 – – – – –"]
  expect total(tab) == "$30.00 $70.00 $80.00 $80.00 $0.00 $0.00 $0.00"
  expect tab.count(css(".open-disputes .row-link")) == 1

  send(edit ledger, "Bolt", "2026-12-31")
  settle(edit ledger, "Bolt", :recovered, 80)
  ended = open_with(ledger, address: screen)
  expect ended.is_visible("Every dispute has ended.") and reminder_count(ended).is_empty()
}

test "a sent letter's amount is in the column for its age, and its reminder is counted from 30 days" {
  (sent, ages) = each(
    ("2027-01-31", "$80.00 – –"),
    ("2027-01-30", "– $80.00 –"),
    ("2027-01-01", "– $80.00 –"),
    ("2026-12-31", "– – $80.00"),
  )
  var ledger = disputed_door()
  send(edit ledger, "Bolt", sent)
  tab = open_with(ledger, address: screen)
  is_due = sent != "2027-01-31"
  expect firms(tab)[1] == "Bolt – – $80.00 – {ages}" and tab.is_visible("Reminder due") == is_due
  expect reminder_count(tab) == if is_due { ["1"] } else { [] }
}

test "the open disputes are listed and downloaded with the unsent first, and then the longest sent" {
  var ledger = disputed_door()
  add_returned_bill(edit ledger)
  send(edit ledger, "Apex", "2026-12-31")
  settle(edit ledger, "Apex", :recovered, 30)
  remind(edit ledger, "Apex", "2027-03-01")
  tab = open_with(ledger, address: screen)
  expect firms(tab) == ["Bolt – – $200.00 $80.00 – – $120.00", "Apex $30.00 – $70.00 – – – $70.00"]
  expect tab.texts(css(".open-disputes tbody td")).chunks(7).map(row => row.join(" | ")) == [
    "C-2 | Bolt | Front door, Elm Street | Not sent | – | $80.00 | $80.00",
    "B-3 | Bolt | Front door, Elm Street | Dec 1, 2026 | Reminder due | $120.00 | $120.00",
    "C-2 | Apex | Front door, Elm Street | Dec 31, 2026 | – | $100.00 | $70.00",
  ]

  tab.click("Download CSV")
  expect tab.downloads()[0].text().lines()[1..] == [
    `C-2,Bolt,"Front door, Elm Street",,,80.00,80.00`,
    `B-3,Bolt,"Front door, Elm Street",2026-12-01,Due,120.00,120.00`,
    `C-2,Apex,"Front door, Elm Street",2026-12-31,,100.00,70.00`,
  ]
}

test "once its only disputed bill is reopened, the screen says that it's empty" {
  tab = open_with(disputed_door(), address: "/?bill=3")
  tab.click("Reopen")
  tab.click("Disputes")
  expect tab.is_visible("There are no disputes. Each letter that asks for money is followed here.")
  expect tab.count(css("table")) == 0
}

test "the sample has a firm that has paid up, and one to chase" {
  tab = open_tab(screen)
  expect firms(tab)
    == ["Brightline Electric – – $220.00 – – – $220.00", "Polar Air $96.00 – – – – – –"]
  expect reminder_count(tab) == ["1"]
}
