// The form that records what was recovered or conceded on one letter.
import time { Date }
import ../books
import ../rules/envelopes { Envelope }
import ../rules/money { Usd, dollars }
import ../rules/settlements { Kind, Settlement }
import ./controls { FormDialog, NumberField }
import ./drafts { Problem }
import ./numbers { Typed, read_dollars }

data Draft {
  kind: Kind = :recovered,
  amount: Typed<Usd> = :blank,
  day: Date? = none,
  note: Text = "",
}

// The dispute as it stood when the form was opened.
var subject: Envelope? = none
var draft = Draft {}
var untouched = Draft {}
var problem: Text? = none

pub live is_changed = @subject is not none and @draft != @untouched

pub fn open(dispute: Envelope) {
  start = Draft { amount: :number(dispute.tally.open), day: books.today }
  (@subject, @draft, @untouched, @problem) = (dispute, start, start, none)
}

fn save(dispute: Envelope) {
  amount = @draft.amount.finish() else fail Problem { message: "Enter the amount." }
  day = @draft.day else fail Problem { message: "Enter the day." }
  settlement = Settlement {
    firm: dispute.letter.to,
    kind: @draft.kind,
    day,
    amount,
    note: @draft.note.trim(),
  }

  books.settle(dispute.bill_id, dispute.decision, settlement)
  @subject = none
}

pub view SettlementForm() {
  dispute = @subject else return

  <FormDialog
    title="Settlement with {dispute.letter.to}"
    is_changed={@is_changed}
    problem={@problem}
    on.save={save(dispute) catch refusal { @problem = "{refusal}" }}
    on.close={@subject = none}
  >
    <p>"{dollars(dispute.tally.open)} is open on invoice {dispute.bill.invoice}."</p>
    <div class="fields">
      <label>
        "Kind"
        <select value={edit @draft.kind}>
          for kind in Kind.all { <option value={kind.name}>{kind.label}</option> }
        </select>
      </label>
      <label>
        "Amount ($)"
        <NumberField inputmode="decimal" typed={edit @draft.amount} reader={read_dollars}/>
      </label>
      <label>"Day" <input type="date" value={edit @draft.day}/></label>
    </div>
    <p class="muted">
      if @draft.kind == :conceded {
        "The bank gives this up, and must pay it to {dispute.bill.contractor}."
      } else if dispute.letter.to == dispute.bill.contractor {
        "{dispute.letter.to} has credited this."
      } else {
        "{dispute.letter.to} has credited this, or paid it to {dispute.bill.contractor}."
      }
    </p>
    <label>"Note" <input placeholder="Optional" value={edit @draft.note}/></label>
  </FormDialog>
}
