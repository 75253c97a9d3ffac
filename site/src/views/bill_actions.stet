// The buttons that correct or delete a bill that has no decision, or reopen one that has.
import icons { Icon }
import locale
import router
import widgets/dialog
import ../books
import ../forms/bill_form
import ../places { Section }
import ../rules/bills { Bill }
import ../rules/entries { Entry }
import ../rules/refusals { Refusal }
import ./refusal_toast { show_refusal }

pub view BillActions(id: Int, entry: Entry) {
  <div class="row tools">
    if entry.decision is none {
      <button class="ghost" on.click={bill_form.open_existing(id, entry.bill)}>
        <Icon name={icons.pencil}/>"Edit"
      </button>
      <button class="ghost" on.click={remove(id, entry.bill)}>
        <Icon name={icons.trash}/>"Delete"
      </button>
    } else {
      if not entry.settlements.is_empty() {
        <small class="muted">{Refusal.has_settlements.message}</small>
      }
      <button
        class="ghost"
        disabled={not entry.settlements.is_empty()}
        on.click={reopen(id, entry)}
      >
        <Icon name={icons.rotate_ccw}/>"Reopen"
      </button>
    }
  </div>
}

action remove(id: Int, bill: Bill) {
  skip if running

  question = "Delete invoice {bill.invoice}?"
  detail = "Its work and its guarantees will go from the machine's history too."
  if not await dialog.confirm(question, detail: detail, accept: "Delete it", is_destructive: true) {
    return
  }

  books.remove_bill(id, bill) catch refusal { return show_refusal(refusal) }
  router.replace(Section.queue.link())
}

action reopen(id: Int, entry: Entry) {
  skip if running

  if lost_by_reopening(entry) is some(detail) {
    if not await dialog.confirm("Reopen this bill?", detail: detail, accept: "Reopen it") { return }
  }

  books.reopen(id, entry) catch refusal { show_refusal(refusal) }
}

fn lost_by_reopening(entry: Entry) -> Text? {
  firms = entry.written_to()
  if not firms.is_empty() {
    lost = if entry.has_reminders() { "that letter and its reminders" } else { "that letter" }
    return "You've already written to {locale.list(firms)}. Reopening discards {lost} here."
  }

  reason = (try entry.decision).reason
  if reason.is_empty() { none } else { "Reopening discards your reason: “{reason}”" }
}
