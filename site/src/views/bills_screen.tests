import test_tabs { css, open_tab, wait }
import ../rules/bills { Bill }
import ../rules/examples { ledger_of, visit }
import ../rules/ledgers { Ledger }
import ./fixture { open_with }

with test_tabs

test "the totals and the download cover just the bills that match" {
  tab = open_tab("/?show=bills")
  expect tab.count(css("tbody .tag")) == 20
  tab.type("Search", "polar")
  wait(1s)
  expect tab.texts(css(".stats dd"))
    == ["$3,860.18", "$300.00", "$96.00", "$96.00", "$0.00", "$3,464.18"]
  expect tab.texts(css("tbody td"))[14..]
    == ["Split", "$396.00", "$300.00", "$96.00", "$96.00", "–"]
  tab.click("Download CSV")
  expect tab.downloads()[0].text().lines()[1..] == [
    `PA-4852,Polar Air,"Rooftop air conditioner, Old Mill",2027-02-13,Waiting,3464.18,0.00,0.00,0.00,0.00`,
    `PA-3460,Polar Air,"Rooftop air conditioner, Old Mill",2025-11-06,Split,396.00,300.00,96.00,96.00,0.00`,
  ]
}

test "with no bills, the totals are nothing" {
  tab = open_with(Ledger(), address: "/?show=bills")
  expect tab.is_visible("No bills are on record yet.")
  expect tab.texts(css(".stats dd")) == ["$0.00", "$0.00", "$0.00", "$0.00", "$0.00", "$0.00"]
}

test "an invoice number that a spreadsheet would change is marked as text" {
  invoice = each("000417", "3-4", "12E5", "4006381333931234")
  bill = Bill { ..visit("Bolt", "2025-01-01"), invoice }
  tab = open_with(ledger_of([bill]), address: "/?show=bills")
  tab.click("Download CSV")
  expect tab.downloads()[0].text().lines()[1]
    == `"'`
      + invoice
      + `","Bolt","Front door, Elm Street","2025-01-01","Waiting","450.00","0.00","0.00","0.00","0.00"`
}
