import test_tabs { css, open_blank_tab, open_tab, wait }
import ../rules/examples { front_door, ledger_of, visit }
import ../rules/ledgers { Ledger }
import ../rules/machines { Machine }
import ./fixture { open_with, save_elsewhere }

with test_tabs

test "a machine is found by searching, and opened" {
  tab = open_tab("/?show=machines")
  tab.type("Search", "cooler")
  wait(1s)
  expect tab.texts(css("tbody td")) == [
    "Server room cooler", "Union Square", "Air conditioning", "Jul 5, 2022", "$4,695.00",
    "$4,200.00",
  ]
  tab.click("Server room cooler")
  expect tab.texts(css(".visits .number")) == ["$1,280.00", "$910.00", "$535.00", "$1,970.00"]
  expect tab.texts(css(".visits .tag")) == ["Waiting", "Paid", "Paid", "Paid"]
}

test "a guarantee runs out on a page that's left open overnight" {
  open_with(ledger_of([visit("Bolt", "2026-02-27")])).close()
  tab = open_blank_tab()
  tab.set_time_zone("Pacific/Kiritimati")  // There it's an hour before midnight.
  tab.visit("/?machine=1")
  expect tab.is_visible("through Mar 1, 2027")
  wait(62m)
  expect tab.is_visible("ended Mar 1, 2027") and tab.is_visible("Today, Mar 2")
}

test "a missing machine says so" {
  expect open_tab("/?machine=99").is_visible("That machine isn't on record")
}

test "a yes doesn't delete a machine that the reviewer hasn't seen" {
  tab = open_with(ledger_of([]), address: "/?machine=1")
  tab.click("Delete")
  var restored = Ledger()
  _ = restored.add_machine(Machine { ..front_door(), name: "Vault door" })
  save_elsewhere(tab, restored)
  tab.click("Delete it")
  expect tab.is_visible("That has been changed or deleted in another tab.")
  expect tab.texts(css("h1")) == ["Vault door"]
}
