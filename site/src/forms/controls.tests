import test_tabs { css }
import ../rules/examples { worn_door }
import ../views/fixture { open_with, to_bolt }

with test_tabs

const question = "Discard what you've entered?"

test "a dialog asks before it's closed only once it's changed, and then starts afresh" {
  (address, opener, field, start, wrong, refusal) = each(
    (
      "/?machine=1",
      "Mark as replaced",
      "Taken out on",
      "2027-03-01",
      "2027-03-02",
      "The day can't be in the future.",
    ),
    (to_bolt, "Record a settlement", "Amount ($)", "80.00", "$81", "That's more than what's open."),
    ("/?machine=1", "Edit", "Name", "Front door", "", "Enter the machine's name."),
    ("/?machine=1", "New bill", "Fault", "", "Motor hums", "Enter the contractor."),
  )
  tab = open_with(worn_door(), address: address)
  tab.click(opener)
  tab.click("Cancel")
  expect not tab.is_visible(question) and not tab.is_visible(field)

  tab.click(opener)
  tab.type(field, wrong)
  tab.click("Save")
  expect tab.texts(css("form .danger")) == [refusal]
  tab.click("Cancel")
  expect tab.is_visible(question)
  tab.click("Discard")
  tab.click(opener)
  expect tab.value(field) == start and tab.count(css("form .danger")) == 0
}
