// The form that records what was recovered or conceded on one letter.
import time { Date }
import ../books
import ../rules/envelopes { Envelope }
import ../rules/money { Usd, dollars }
import ../rules/settlements { Kind, Settlement }
import ./controls { FormDialog, NumberField }
import ./drafts { Problem }
import ./editing { Editing }
import ./numbers { Typed, read_dollars }

data Draft {
  kind: Kind = :recovered,
  amount: Typed<Usd> = :blank,
  day: Date? = none,
  note: Text = "",
}

var form: Editing<Envelope, Draft> = editing.closed(Draft {})

pub live is_changed = @form.is_changed()

pub fn open(dispute: Envelope) {
  @form.open(dispute, Draft { amount: :number(dispute.tally.open), day: books.today })
}

fn save(dispute: Envelope) {
  amount = @form.draft.amount.finish() else fail Problem { message: "Enter the amount." }
  day = @form.draft.day else fail Problem { message: "Enter the day." }
  settlement = Settlement {
    firm: dispute.letter.to,
    kind: @form.draft.kind,
    day,
    amount,
    note: @form.draft.note.trim(),
  }

  books.settle(dispute.bill_id, dispute.decision, settlement)
  @form.close()
}

pub view SettlementForm() {
  dispute = @form.subject else return

  <FormDialog
    title="Settlement with {dispute.letter.to}"
    form={edit @form}
    on.save={save(dispute) catch refusal { @form.refuse("{refusal}") }}
  >
    <p>"{dollars(dispute.tally.open)} is open on invoice {dispute.bill.invoice}."</p>
    <div class="fields">
      <label>
        "Kind"
        <select value={edit @form.draft.kind}>
          for kind in Kind.all { <option value={kind.name}>{kind.label}</option> }
        </select>
      </label>
      <label>
        "Amount ($)"
        <NumberField inputmode="decimal" typed={edit @form.draft.amount} reader={read_dollars}/>
      </label>
      <label>"Day" <input type="date" value={edit @form.draft.day}/></label>
    </div>
    <p class="muted">
      if @form.draft.kind == :conceded {
        "The bank gives this up, and must pay it to {dispute.bill.contractor}."
      } else if dispute.letter.to == dispute.bill.contractor {
        "{dispute.letter.to} has credited this."
      } else {
        "{dispute.letter.to} has credited this, or paid it to {dispute.bill.contractor}."
      }
    </p>
    <label>"Note" <input placeholder="Optional" value={edit @form.draft.note}/></label>
  </FormDialog>
}
