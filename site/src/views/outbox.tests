import test_tabs { BrowserTab, css }
import ../rules/examples { ledger_of, visit }
import ./fixture { open_with }

with test_tabs

// Splits a bill from Bolt, whose materials Apex had guaranteed, and opens the letter to Apex.
fn open_letter() -> BrowserTab {
  tab = open_with(ledger_of([visit("Bolt", "2021-06-01")]))
  tab.click("Pay $150.00 and dispute $300.00")
  tab.click("Letter to Apex")
  tab
}

test "a split writes to the biller and to the guarantor" {
  tab = open_letter()
  expect tab.texts(css(".ticket strong")) == ["Bolt", "Apex"]
  expect tab.texts(css("nav .badge")) == ["2"]
  expect tab.texts(css(".ticket .number")) == ["Notice only", "$300.00"]
  expect tab.texts(css(".letter li b")) == ["Motor, materials", "$300.00"]
  expect tab.is_visible("Dear Apex,")
  expect tab.is_visible("Please pay Bolt $300.00, and tell us when you have.")
}

test "a letter is signed, copied and downloaded" {
  tab = open_letter()
  tab.type("Your bank", "Elm Bank")
  tab.type("Signed by", "Ana")
  tab.reload()
  tab.click("Copy the text")
  tab.click("Download")
  file = tab.downloads()[0]
  expect file.name == "Bolt-2021-06-01 to Apex.txt" and tab.copied() == file.text()
  expect file.text().contains("Dear Apex,") and file.text().ends_with("Sincerely,\nAna\nElm Bank\n")
}

test "only the letter is printed" {
  set_time_limit(120s)
  tab = open_letter()
  expect tab.is_visible("Print") and tab.is_visible("2 letters to send")
  tab.set_printing(true)
  expect tab.is_visible("Dear Apex,")
  expect not tab.is_visible("Print") and not tab.is_visible("2 letters to send")
}

test "a letter that's ticked as sent moves down, and stays open" {
  tab = open_letter()
  tab.click(css("nav a", showing: "Letters"))
  tab.click("I've sent this letter")
  expect tab.texts(css(".ticket strong")) == ["Apex", "Bolt"]
  expect tab.is_visible("Dear Bolt,") and tab.is_visible("1 letter to send")
  tab.click("I've sent this letter")
  expect tab.is_visible("2 letters to send")
}

test "reopening a bill withdraws its letters, and asks first if one was sent" {
  tab = open_letter()
  tab.click("I've sent this letter")
  tab.visit("/?bill=2")
  tab.click("Reopen")
  tab.click("Cancel")
  expect tab.is_visible("Letter to Apex")
  tab.click("Reopen")
  tab.click("Reopen it")
  tab.visit("/?show=letters")
  expect tab.is_visible("No letter to show")

  tab.visit("/?bill=2")
  tab.click("Pay $150.00 and dispute $300.00")
  tab.click("Letter to Apex")
  expect tab.is_visible("2 letters to send") and not tab.is_checked("I've sent this letter")
}

test "a letter warns when the guarantee that it cites is no longer on record" {
  ledger = ledger_of([visit("Bolt", "2025-01-01"), visit("Bolt", "2025-02-01")])
  tab = open_with(ledger, address: "/?bill=3")
  tab.click("Return all $450.00")
  tab.visit("/?bill=2")
  tab.click("Delete")
  tab.click("Delete it")
  tab.click(css("nav a", showing: "Letters"))
  expect tab.count(css(".alert.warning"), showing: "history has changed") == 1
}
