import test_tabs { BrowserTab, css, open_tab, role }
import ../rules/bills { Bill }
import ../rules/examples { ledger_of, line_for, visit }
import ../views/fixture { open_with, save_elsewhere, saved_text }

with test_tabs

// Apex's guarantee covers $300 of the first bill's $450, and nothing covers the second.
fn open_queue() -> BrowserTab {
  open_with(ledger_of([visit("Apex", "2021-06-01"), visit("Bolt", "2025-01-01", part: "Sensor")]))
}

fn balance(tab: BrowserTab) -> Text { tab.texts(css(".balance dd")).join(" ") }

test "the form starts from the advice, and each choice adds up to the bill" {
  tab = open_queue()
  expect tab.is_checked("Split") and balance(tab) == "$150.00 $300.00 $450.00"
  tab.click("Pay")
  expect balance(tab) == "$450.00 $0.00 $450.00" and tab.is_visible("Pay $450.00")
  expect (tab.attribute(css(".divide span"), "style") else "").contains("100%")
  tab.click("Return")
  expect balance(tab) == "$0.00 $450.00 $450.00" and tab.is_visible("Return all $450.00")
}

test "a split is saved to the cent, and the bill leaves the queue" {
  tab = open_queue()
  tab.type("Dispute from Motor, materials", "120.05")
  tab.click("Pay $329.95 and dispute $120.05")
  expect tab.is_focused("Next bill")
  tab.reload()
  expect tab.is_visible("Split on Mar 1, 2027") and tab.is_visible("1 bill waiting")
  expect tab.texts(css(".banner p")) == ["$329.95 paid and $120.05 disputed."]
  expect tab.texts(css(".charges .disputed")) == ["$120.05 disputed"]
  tab.click("Next bill")
  expect tab.texts(css("h1")) == ["Sensor stopped"]
}

test "a split that's too large, negative, unreadable or empty isn't saved" {
  tab = open_queue()
  for typed in ["300.01", "-1", "12.345", "lots", ""] {
    tab.type("Dispute from Motor, materials", typed)
    tab.press("enter")
    expect tab.is_visible("2 bills waiting")
  }

  expect tab.is_visible("Dispute something, or choose to pay the bill.")
}

test "returning more than is covered takes a reason" {
  tab = open_queue()
  tab.click("Return")
  tab.click("Return all $450.00")
  expect tab.has_text(role(:alert), "Give a reason") and tab.is_visible("2 bills waiting")
  tab.type("Reason", "You came for this in May.")
  tab.click("Return all $450.00")
  expect tab.is_visible("Returned on Mar 1, 2027") and tab.is_visible("You came for this in May.")
}

// Apex guaranteed the materials, and in June 2020 the labor too. Cole had repaired the sensor.
test "no decision hides a guarantee that its bill showed, or shows one where there was none" {
  set_time_limit(120s)
  lines = [line_for("Motor", :replaced), line_for("Sensor", :replaced)]
  bill = Bill { ..visit(each("Apex", "Bolt", "Cole"), each("2020-06-01", "2021-06-01")), lines }
  tab = open_with(
    ledger_of([bill, visit("Cole", "2020-05-01", part: "Sensor", job: :repaired)]),
    address: "/?bill=2",
  )
  shown = tab.texts(css(".charges .cover"))
  tab.click(each("Pay", "Split", "Return"))
  tab.type("Reason", "Not ordered.")
  tab.click(css(".decision button"))

  charges = tab.texts(css(".charges li"))
  expect tab.is_visible("Reopen") and charges.size == 5
  for at, charge in charges {
    expect charge.contains(shown[at])
    expect charge.contains("No guarantee") == (shown[at] == "No guarantee")
    expect charge.contains("Guaranteed by") == (shown[at] != "No guarantee")
  }
}

test "the form says who will read a reason, before it's typed and after" {
  tab = open_with(ledger_of([visit("Bolt", "2021-06-01")]))
  for reason in ["", "You overcharged."] {
    tab.type("Reason", reason)
    for (verdict, readers) in [
      ("Split", "This goes to Bolt, and to no other firm."),
      ("Return", "This goes to Bolt, and to no other firm."),
      ("Pay", "Nobody else will read this. It's only for your own records."),
    ] {
      tab.click(verdict)
      expect tab.texts(css(".readers")) == [readers]
    }
  }
}

test "what's typed for one bill doesn't follow the reviewer to the next" {
  tab = open_queue()
  tab.type("Reason", "Half a thought")
  tab.click(css(".ticket", showing: "Sensor stopped"))
  expect tab.value("Reason") == "" and tab.is_checked("Pay")
}

test "a half-made decision is still there after a look at an earlier bill" {
  tab = open_queue()
  tab.type("Dispute from Call-out", "20")
  tab.type("Reason", "You were on site already.")
  tab.click(css(".visits a", text: "Sensor stopped"))
  tab.back()
  expect tab.value("Reason") == "You were on site already."
  expect tab.is_visible("Pay $130.00 and dispute $320.00")
}

test "reopening asks before it discards a written reason" {
  tab = open_queue()
  tab.type("Reason", "You were on site already.")
  tab.click("Pay $150.00 and dispute $300.00")
  tab.click("Reopen")
  tab.click("Cancel")
  expect tab.is_visible("You were on site already.")
}

test "a double click decides one bill, and reopening takes it back" {
  tab = open_queue()
  tab.double_click("Pay $150.00 and dispute $300.00")
  expect tab.is_visible("1 bill waiting")
  tab.click("Reopen")
  expect tab.is_visible("2 bills waiting") and tab.is_visible("Split it")
}

test "two tabs each keep the other's decisions" {
  first = open_queue()
  second = open_tab("/?bill=3")
  second.type("Reason", "Checked with the branch.")
  first.click("Pay $150.00 and dispute $300.00")
  second.click("Pay $450.00")
  expect first.is_visible("0 bills waiting") and second.is_visible("Checked with the branch.")
}

test "a tab that hasn't heard of a decision can't overwrite it" {
  tab = open_queue()
  tab.click("Pay $150.00 and dispute $300.00")
  decided = saved_text(tab)
  tab.click("Reopen")
  tab.store(:unsent, "books", decided, is_heard: false)
  tab.click("Pay")
  tab.click("Pay $450.00")
  tab.reload()
  expect tab.is_visible("Split on Mar 1, 2027")
}

test "a bill isn't decided on cover that the reviewer hasn't seen" {
  bill = visit("Bolt", "2021-06-01")
  tab = open_with(ledger_of([bill]))
  save_elsewhere(tab, ledger_of([bill, visit("Cole", "2021-01-01")]))
  tab.click("Pay $150.00 and dispute $300.00")
  expect tab.is_visible("That has been changed or deleted in another tab.")
  expect tab.is_visible("2 bills waiting")
  expect tab.is_visible("Guaranteed by Cole through Jan 3, 2022")
}
