import test_tabs { BrowserTab, css, open_tab }
import ./rules/examples { day, ledger_of, visit, worn_door }
import ./views/fixture { fill_in_bill, open_with }

with test_tabs

test "every screen fits a phone and a tablet" {
  set_time_limit(120s)
  tab = open_tab("/")
  for address in [
    "/?bill=28", "/?machine=4", "/?show=letters", "/?show=bills", "/?show=replace",
    "/?show=disputes", "/?bill=12", "/?bill=17&reminder=0",
  ] {
    tab.visit(address)
    for width in [360, 820] {
      tab.resize(width, 800)
      expect not tab.overflows_horizontally(css("html"))
    }
  }
}

test "clicking and typing at random breaks nothing" {
  set_time_limit(5m)
  open_tab(each("/", "/?machine=1", "/?show=letters", "/?bill=17&letter=0")).run_random_steps(60)
}

test "an address that names no screen opens Queue" {
  tab = open_with(worn_door(), address: "/?show=nonsense")
  expect tab.texts(css("nav a[aria-current]")) == ["Queue"] and tab.is_visible("0 bills waiting")
}

type Detour = other_bill | machine | other_screen | correction | new_bill

// Leaves bill 2, or changes its cover, and ends up on it again.
fn take_detour(tab: BrowserTab, detour: Detour, number: Int) {
  match detour {
    :other_bill => tab.click(css(".visits a", text: "Sensor stopped"))
    :machine => tab.click(css("hgroup a", text: "Front door, Elm Street"))
    :other_screen => tab.click("Replace")
    :correction => {
      tab.click("Edit")
      tab.type("Tax ($)", "{number + 1}")
      return tab.press("enter")
    }
    :new_bill => {
      tab.click("New bill")
      fill_in_bill(tab, "C-{number}", "Cole", "2021-01-01", [
        ("Machine", "Front door, Elm Street"),
        ("Call-out ($)", "50"),
      ])
      tab.press("enter")
    }
  }

  tab.click(css("nav a", showing: "Queue"))
  tab.click(css(".ticket", showing: "Motor stopped"))
}

test "a reason outlasts any detour through the page, with nothing asked" {
  set_time_limit(5m)
  tab = open_with(ledger_of([
    visit("Apex", "2021-06-01"),
    visit("Bolt", "2025-01-01", part: "Sensor"),
  ]))
  tab.type("Reason", "You were on site.")
  for number, detour in [each(Detour.all), each(Detour.all)] { take_detour(tab, detour, number) }
  expect tab.value("Reason") == "You were on site." and tab.browser_messages().is_empty()
}

test "a reload asks first just when it would lose something" {
  set_time_limit(5m)
  (opener, field, saver) = each(
    ("Split", "Reason", "Pay $150.00 and dispute $300.00"),
    ("Edit", "Fault", "Save"),
    ("Machines", "Name", "Save"),
  )
  (is_typed, is_saved, is_full) = (each(false, true), each(false, true), each(false, true))
  tab = open_with(ledger_of([visit("Apex", "2021-06-01")]))
  tab.set_storage_full(is_full)
  tab.click(opener)
  if opener == "Machines" {
    tab.click("Front door")
    tab.click("Edit")
  }

  if is_typed { tab.type(field, "Some words") }
  if is_typed and is_saved { tab.click(saver) }
  tab.reload()
  would_lose = is_typed and (is_full or not is_saved)
  expect tab.browser_messages() == if would_lose { ["Leave site?"] } else { [] }
}

test "every screen that shows a decision says just when it's outdated" {
  set_time_limit(120s)
  bill = visit("Apex", "2021-06-01")
  var ledger = ledger_of([bill])
  ledger.decide(2, bill, ledger.advice(bill), :split([300, 0, 0]), "", day("2021-08-01"))

  // Only an earlier job on the same part changes the cover.
  (reported, part) = (each("2021-01-01", "2021-07-01"), each("Motor", "Sensor"))
  _ = ledger.add_bill(visit("Cole", reported, part: part))
  is_outdated = reported == "2021-01-01" and part == "Motor"

  tab = open_with(ledger)
  for address in ["/?bill=2", "/?bill=3", "/?machine=1", "/?show=letters", "/?show=bills"] {
    tab.visit(address)
    expect (address, tab.is_visible(css(".outdated"))) == (address, is_outdated)
  }
}
