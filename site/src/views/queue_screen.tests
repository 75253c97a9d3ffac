import test_tabs { css, open_tab }
import ../rules/examples { ledger_of, visit }
import ./fixture { open_with }

with test_tabs

test "the queue lists each waiting bill with its finding, and adds up what's covered" {
  tab = open_with(ledger_of([
    visit("Bolt", "2025-08-01"),
    visit("Bolt", "2025-01-01"),
    visit("Bolt", "2025-02-01"),
  ]))
  expect tab.texts(css(".ticket .tag")) == ["Not covered", "Repeat visit", "Has cover"]
  expect tab.is_visible("3 bills waiting")
  expect tab.texts(css(".at-stake")) == ["$750.00 of $1,350.00 is already under warranty"]
}

test "the first visit opens the sample's oldest bill" {
  tab = open_tab("/")
  expect tab.texts(css(".ticket .number"))
    == ["$1,205.00", "$3,464.18", "$298.50", "$1,280.00", "$670.00", "$684.00"]
  expect tab.texts(css("h1")) == ["Door sticks half open"]
  expect tab.is_visible("Return it as a repeat visit")
}

test "a bill shows each charge with its tax and its cover, and who should pay" {
  tab = open_tab("/")
  tab.click(css(".ticket", showing: "Blowing warm air"))
  tab.reload()
  expect tab.texts(css(".facts dd")) == ["Feb 13, 2027", "Feb 15, 2027", "$234.18"]
  expect tab.texts(css(".charges .amount")) == ["$2,305.88", "$1,029.60", "$128.70"]
  expect tab.texts(css(".charges .cover"))
    == ["Guaranteed by Polar Air through May 25, 2029", "No guarantee", "No guarantee"]
  expect tab.texts(css(".banner p")) == [
    "$2,305.88 was under guarantee from Polar Air when the fault was reported on Feb 13, 2027. The bank owes the other $1,158.30.",
  ]

  tab.back()
  expect tab.texts(css("h1")) == ["Door sticks half open"]
}

test "an empty queue and a missing bill each say so" {
  tab = open_with(ledger_of([]))
  expect tab.is_visible("No bills are waiting")
  tab.visit("/?bill=99")
  expect tab.is_visible("That bill isn't on record")
}

test "a part that keeps failing is pointed out, and work on other parts isn't counted" {
  tab = open_tab("/")
  expect tab.texts(css(".recurrences li")) == ["Drive motor: 3 visits in 63 days"]
  tab.click(css(".ticket", showing: "Icing up overnight"))
  expect tab.count(css(".recurrences li")) == 0
}

test "the advice names the guarantor, who needn't be the one billing" {
  tab = open_with(ledger_of([visit("Bolt", "2020-06-01")]))
  expect tab.texts(css(".banner p")) == [
    "$450.00 was under guarantee from Apex when the fault was reported on Jun 1, 2020. The bank owes nothing.",
  ]
}
