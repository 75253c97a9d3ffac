// Why the ledger turns a change down, in the words that the reviewer is shown.

pub table Refusal     | message: Str {
  changed             | "That has been changed or deleted in another tab."
  decided             | "This bill has already been decided."
  no_charge           | "A visit with no charge takes no decision."
  no_machine          | "That machine is no longer on record."
  duplicate_bill      | "This contractor already has a bill with that invoice number."
  duplicate_machine   | "This branch already has a machine with that name."
  second_spelling     | "Another tab has just spelled one of these names differently. Save again to match it."
  before_installation | "A fault can't be reported before its machine was installed."
  after_replacement   | "A fault can't be reported after its machine was replaced."
  replaced_too_soon   | "A machine can't be replaced before it was installed."
  before_fault        | "The day can't be before this machine's latest reported fault."
  name_taken          | "Another machine at this branch now has this name. Rename one of them, and then undo the mark."
  unreadable          | "Nothing can be changed while the saved records can't be read."
  has_bills           | "A machine that has bills can't be deleted."
  has_settlements     | "A bill that has settlements can't be reopened. Remove them first."
  no_amount           | "Enter an amount above $0."
  nothing_open        | "Nothing is open on this letter."
  over_open           | "That's more than what's open."
  before_decision     | "The day can't be before the bill was decided."
  in_future           | "The day can't be in the future."
  past_reminder       | "The letter can't have been sent after a reminder of it."
  has_reminder        | "A letter with a sent reminder can't be unticked. Undo the reminder first."
  not_due             | "No reminder is due on this letter."
}

pub Refusal is Shown {
  fn text(self) -> Text { @message }
}
