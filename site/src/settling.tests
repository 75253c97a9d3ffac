// How the disputes on one door end, in cases that were worked out by hand.
import test_tabs { BrowserTab, css }
import ./rules/examples { disputed_door, settle }
import ./views/fixture { open_with }

with test_tabs

// C-2's outcome, and what's billed, paid, disputed, recovered and open.
fn row_for_c2(tab: BrowserTab) -> Text {
  tab.click("Bills")
  tab.texts(css("tbody td"))[4..10].join(" ")
}

fn cost_of_door(tab: BrowserTab) -> Text {
  tab.visit("/?machine=1")
  tab.texts(css(".comparison b"))[0]
}

test "what's conceded moves from disputed to paid, and what's recovered stays disputed" {
  var ledger = disputed_door()
  expect cost_of_door(open_with(ledger)) == "$140.00"
  settle(edit ledger, "Apex", :recovered, 30)
  settle(edit ledger, "Apex", :conceded, 70)

  tab = open_with(ledger, address: "/?bill=3")
  expect tab.texts(css(".banner p")) == ["$70.00 paid and $110.00 disputed."]
  expect tab.texts(css(".balance dd")) == ["$70.00", "$110.00", "$180.00"]
  expect tab.texts(css(".charges .disputed"))
    == ["$80.00 disputed", "$60.00 disputed", "$40.00 disputed"]

  expect row_for_c2(tab) == "Split $180.00 $70.00 $110.00 $30.00 $80.00"
  expect tab.texts(css(".stats dt"))
    == ["Billed", "Paid", "Disputed", "Recovered", "Open", "Waiting"]
  expect tab.texts(css(".stats dd"))
    == ["$320.00", "$210.00", "$110.00", "$30.00", "$80.00", "$0.00"]
  tab.click("Download CSV")
  expect tab.downloads()[0].text().lines()[0].ends_with(",Billed,Paid,Disputed,Recovered,Open")
  expect tab.downloads()[0].text().lines()[1].ends_with(",Split,180.00,70.00,110.00,30.00,80.00")

  expect cost_of_door(tab) == "$210.00"
  tab.click("Replace")
  expect tab.texts(css(".gap")) == ["$10.00 over"]
}
