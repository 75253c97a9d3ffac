import test_tabs { BrowserTab, css }
import ../rules/examples {
  bolts_repair, bolts_return_visit, guaranteed_door, ledger_of, visit, worn_door,
}
import ../rules/guarantees { no_term }
import ./fixture { downloaded_backup, open_with, paired_texts, restore, to_bolt }

with test_tabs

// An earlier version wrote this, of B-1 split as advised with a reason. It stays as it is.
const reason_backup: [u8] = embed "../golden/reason_backup.json"

// Splits a bill from Bolt, whose materials Apex had guaranteed, and opens the letter to Apex.
fn open_letter() -> BrowserTab {
  tab = open_with(ledger_of([visit("Bolt", "2021-06-01")]))
  tab.click("Pay $150.00 and dispute $300.00")
  tab.click("Letter to Apex")
  tab
}

test "a split writes to the biller and to the guarantor" {
  tab = open_letter()
  expect tab.texts(css(".ticket strong")) == ["Bolt", "Apex"]
  expect tab.texts(css("nav .badge")) == ["2"]
  expect tab.texts(css(".ticket .number")) == ["Notice only", "$300.00"]
  expect tab.texts(css(".letter li b")) == ["Motor, materials", "$300.00"]
  expect tab.is_visible("Dear Apex,")
  expect tab.is_visible("Please pay Bolt $300.00, and tell us when you have.")
}

test "a letter is signed, copied and downloaded" {
  tab = open_letter()
  tab.type("Your bank", "Elm Bank")
  tab.type("Signed by", "Ana")
  tab.reload()
  tab.click("Copy the text")
  tab.click("Download")
  file = tab.downloads()[0]
  expect file.name == "Bolt-2021-06-01 to Apex.txt" and tab.copied() == file.text()
  expect file.text().contains("Dear Apex,") and file.text().ends_with("Sincerely,\nAna\nElm Bank\n")
}

test "only the letter is printed" {
  set_time_limit(120s)
  tab = open_letter()
  expect tab.is_visible("Print") and tab.is_visible("2 letters to send")
  tab.set_printing(true)
  expect tab.is_visible("Dear Apex,")
  expect not tab.is_visible("Print") and not tab.is_visible("2 letters to send")
}

test "a letter that's ticked as sent moves down, and stays open" {
  tab = open_letter()
  tab.click(css("nav a", showing: "Letters"))
  tab.click("I've sent this letter")
  expect tab.texts(css(".ticket strong")) == ["Apex", "Bolt"]
  expect tab.is_visible("Dear Bolt,") and tab.is_visible("1 letter to send")
  tab.click("I've sent this letter")
  expect tab.is_visible("2 letters to send")
}

// Each letter's addressee, and the invoice that it's about.
fn listed(tab: BrowserTab) -> List<Text> {
  paired_texts(tab, ".ticket strong", ".ticket small").map(it => it.replace(" · Motor stopped", ""))
}

test "the letters to send are listed first, and then the newest" {
  var ledger = worn_door()
  _ = ledger.add_bill(bolts_return_visit())
  tab = open_with(ledger)
  tab.click("Return all $120.00")
  tab.click("Letters")
  expect listed(tab) == ["Bolt: B-3", "Cole: C-2", "Bolt: C-2", "Apex: C-2"]
  expect tab.is_visible("3 letters to send")
  tab.click("I've sent this letter")
  expect listed(tab) == ["Cole: C-2", "Bolt: C-2", "Bolt: B-3", "Apex: C-2"]
  expect tab.is_visible("2 letters to send")
}

test "renaming a machine changes a sent letter's subject, and nothing else about it" {
  tab = open_with(worn_door(), address: to_bolt)
  tab.click("I've sent this letter")
  tab.visit("/?machine=1")
  tab.click("Edit")
  tab.type("Name", "Side door")
  tab.click("Save")
  tab.visit(to_bolt)
  expect tab.texts(css(".letter h1")) == ["Claim under your guarantee: Side door, Elm Street"]
  expect tab.texts(css(".letter p"))[0] == "December 1, 2026"
  expect tab.is_visible("Please pay Cole $80.00, and tell us when you have.")
  expect tab.texts(css(".ticket[aria-current] .tag")) == ["Sent"]
  expect tab.count(css(".outdated")) == 0
}

test "the address of a letter that was never written shows none, beside those there are" {
  tab = open_with(worn_door(), address: each("/?bill=3&letter=9", "/?bill=2&letter=0"))
  expect tab.is_visible("No letter to show") and tab.is_visible("2 letters to send")
}

test "reopening a bill withdraws its letters, and asks first if one was sent" {
  tab = open_letter()
  tab.click("I've sent this letter")
  tab.visit("/?bill=2")
  tab.click("Reopen")
  tab.click("Cancel")
  expect tab.is_visible("Letter to Apex")
  tab.click("Reopen")
  tab.click("Reopen it")
  tab.visit("/?show=letters")
  expect tab.is_visible("No letter to show")

  tab.visit("/?bill=2")
  tab.click("Pay $150.00 and dispute $300.00")
  tab.click("Letter to Apex")
  expect tab.is_visible("2 letters to send") and not tab.is_checked("I've sent this letter")
}

test "a letter warns when the guarantee that it cites is no longer on record" {
  ledger = ledger_of([visit("Bolt", "2025-01-01"), visit("Bolt", "2025-02-01")])
  tab = open_with(ledger, address: "/?bill=3")
  tab.click("Return all $450.00")
  tab.visit("/?bill=2")
  tab.click("Delete")
  tab.click("Delete it")
  tab.click(css("nav a", showing: "Letters"))
  expect tab.count(css(".alert.warning"), showing: "history has changed") == 1
}

// This firm's letter on bill 2, as it's shown, copied and downloaded.
fn versions_of_letter(tab: BrowserTab, firm: Str) -> List<Text> {
  tab.visit("/?bill=2")
  tab.click("Letter to {firm}")
  tab.click("Copy the text")
  tab.click("Download")
  [tab.texts(css(".letter"))[0], tab.copied() else "", tab.downloads().last()?.text() else ""]
}

test "the reason for disputing Bolt's materials is in Bolt's letter, and not in Apex's" {
  var door = guaranteed_door(), bill = bolts_repair()
  door.guarantee.materials = no_term
  bill.lines[0].materials = 200
  tab = open_with(ledger_of([bill], door: door))
  reason = "You overcharged for the motor. Our agreed price is $150."
  tab.type("Dispute from Motor, materials", "50")
  tab.type("Reason", reason)
  tab.click("Pay $150.00 and dispute $190.00")

  for text in versions_of_letter(tab, "Bolt") {
    expect text.contains(reason) and text.contains("a credit note for $50.00.")
  }

  for text in versions_of_letter(tab, "Apex") {
    expect text.contains("Please pay Bolt $140.00")
    expect not text.contains("overcharged") and not text.contains("$150")
  }
}

test "a reason is in the biller's notice alone, on a new decision or one that's restored" {
  tab = open_with(ledger_of([bolts_repair()], door: guaranteed_door()))
  if each(false, true) {
    restore(tab, reason_backup)
  } else {
    tab.type("Reason", "Third call this year.")
    tab.click("Pay $0.00 and dispute $140.00")
  }

  for text in versions_of_letter(tab, "Bolt") { expect text.contains("Third call this year.") }
  for text in versions_of_letter(tab, "Apex") {
    expect text.contains("Please pay Bolt $140.00") and not text.contains("Third call")
  }

  expect downloaded_backup(tab) == reason_backup.utf8_lossy().trim()
}
