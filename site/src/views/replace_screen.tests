import test_tabs { css, open_tab }
import ../rules/examples { ledger_of, visit }
import ./fixture { open_with }

with test_tabs

test "the sample has two machines to replace and one to watch" {
  tab = open_tab("/?show=replace")
  expect tab.texts(css("h2"))
    == ["Server room cooler", "Parking lot lights", "Getting close", "Staff entrance door"]
  expect tab.texts(css(".comparison b"))
    == ["$4,695.00", "$4,200.00", "$2,594.00", "$2,100.00", "$1,560.00", "$1,900.00"]
  expect tab.texts(css(".gap")) == ["$495.00 over", "$494.00 over", "$340.00 to go"]
  tab.click("Download CSV")
  expect tab.downloads()[0].text().lines()[1..] == [
    "Server room cooler,Union Square,3415.00,1280.00,4200.00",
    "Parking lot lights,Old Mill,1974.00,620.00,2100.00",
  ]
}

test "paying a covered bill anyway can put a machine on the list" {
  bills = [visit("Apex", "2020-06-01"), visit("Bolt", "2023-01-01"), visit("Bolt", "2025-01-01")]
  tab = open_with(ledger_of(bills), address: "/?show=replace")
  expect tab.is_visible("No machine has cost more to mend than to replace.")
  expect (tab.attribute(css(".owed"), "style") else "").contains("90%")
  expect (tab.attribute(css(".price"), "style") else "").contains("100%")
  tab.visit("/")
  tab.click("Pay")
  tab.click("Pay $450.00")
  tab.click("Replace")
  expect tab.texts(css(".gap")) == ["$350.00 over"]
}
