import test_tabs { BrowserTab, css, role }
import ../rules/examples { ledger_of, visit }
import ../views/fixture { open_with }

with test_tabs

fn filled_form() -> BrowserTab {
  tab = open_with(ledger_of([]), address: "/?show=machines")
  tab.click("Add a machine")
  tab.type("Name", "Vault lights")
  tab.type("Branch", "elm street")
  tab.type("Installed by", "APEX")
  tab.type("Installed on", "2026-01-15")
  tab.type("Materials guarantee", "18")
  tab.type("Materials guarantee unit", "months")
  tab.type("Price of a new one ($)", "800")
  tab
}

test "a new machine takes the known spellings, and can be deleted while it has no bills" {
  tab = filled_form()
  tab.click("Save")
  expect tab.is_visible("Elm Street · Installed Jan 15, 2026 by Apex")
  expect tab.texts(css(".standing")) == ["through Jul 15, 2027", "not guaranteed"]
  expect tab.is_visible("$800.00 to go")
  tab.click("Delete")
  tab.click("Delete it")
  expect tab.texts(css(".row-link")) == ["Front door"]
}

test "each mistake is named" {
  set_time_limit(120s)
  (field, typed, message) = each(
    ("Name", " ", "Enter the machine's name."),
    ("Name", "front door", "This branch already has a machine with that name."),
    ("Installed on", "2027-03-02", "The day that it was installed can't be in the future."),
    ("Price of a new one ($)", "", "Enter the price of a new one."),
  )
  tab = filled_form()
  tab.type(field, typed)
  tab.click("Save")
  expect tab.has_text(role(:alert), message)
}

test "a half-filled form isn't lost to a stray Escape, and starts afresh once it's discarded" {
  tab = filled_form()
  tab.press("escape")
  tab.click("Keep editing")
  expect tab.value("Name") == "Vault lights"
  tab.click("Cancel")
  tab.click("Discard")
  tab.click("Add a machine")
  expect tab.value("Name") == ""
}

test "correcting a guarantee flags a bill that was paid without it" {
  tab = open_with(ledger_of([visit("Apex", "2023-01-01")]))
  tab.click("Pay $450.00")
  expect not tab.is_visible(css(".alert.warning"))
  tab.click("Front door, Elm Street")
  tab.click("Edit")
  tab.type("Materials guarantee", "5")
  tab.click("Save")
  tab.click("Motor stopped")
  expect tab.has_text(css(".alert.warning"), "history has changed since the decision")
}
