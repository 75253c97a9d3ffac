import test_tabs { css, open_blank_tab, open_tab, wait }
import ../rules/examples { ledger_of, visit }
import ./fixture { open_with }

with test_tabs

test "a machine is found by searching, and opened" {
  tab = open_tab("/?show=machines")
  tab.type("Search", "cooler")
  wait(1s)
  expect tab.texts(css("tbody td")) == [
    "Server room cooler", "Union Square", "Air conditioning", "Jul 5, 2022", "$4,695.00",
    "$4,200.00",
  ]
  tab.click("Server room cooler")
  expect tab.texts(css(".visits .number")) == ["$1,280.00", "$910.00", "$535.00", "$1,970.00"]
  expect tab.texts(css(".visits .tag")) == ["Waiting", "Paid", "Paid", "Paid"]
}

test "a guarantee runs out on a page that's left open overnight" {
  open_with(ledger_of([visit("Bolt", "2026-02-27")])).close()
  tab = open_blank_tab()
  tab.set_time_zone("Pacific/Kiritimati")  // There it's an hour before midnight.
  tab.visit("/?machine=1")
  expect tab.is_visible("through Mar 1, 2027")
  wait(62m)
  expect tab.is_visible("ended Mar 1, 2027") and tab.is_visible("Today, Mar 2")
}

test "a missing machine says so" {
  expect open_tab("/?machine=99").is_visible("That machine isn't on record")
}
