// The form that enters a bill, or corrects one that has no decision.
import icons { Icon }
import locale
import router
import ../books
import ../places
import ../rules/bills { Bill, Job }
import ../rules/machines { Machine }
import ../rules/money { dollars }
import ../rules/names { is_same_name }
import ./bill_draft { BillDraft, LineDraft, LostGuarantee }
import ./controls { FormDialog, GuaranteeFields, MoneyField, NameField, NumberField }
import ./editing { Editing, Record }
import ./numbers { read_visit }

var form: Editing<Record<Bill>, BillDraft> = editing.closed(BillDraft {})

pub live is_changed = @form.is_changed()

pub fn open_new() { @form.open(:new, BillDraft {}) }

pub fn open_for(machine_id: Int, machine: Machine) {
  @form.open(:new, BillDraft.for_machine(machine_id, machine))
}

pub fn open_existing(id: Int, bill: Bill) {
  @form.open(:existing(id, bill), BillDraft.of(id, bill, books.ledger))
}

fn remove_line(id: Int) { @form.draft.lines.retain(line => line.id != id) }

fn save(record: Record<Bill>) {
  bill = @form.draft.finish(books.ledger, books.today)
  id = match record {
    :existing(existing, seen) => {
      books.revise_bill(existing, seen, bill)
      existing
    }
    :new => books.add_bill(bill)
  }

  @form.close()
  router.push(places.bill_link(id))
}

pub view BillForm() {
  record = @form.subject else return

  <FormDialog
    title={if record is :new { "New bill" } else { "Edit bill" }}
    form={edit @form}
    on.save={save(record) catch refusal { @form.refuse("{refusal}") }}
  >
    <Particulars/>
    known_parts = @form.draft.known_parts(books.ledger)
    lost = @form.draft.lost_guarantees(books.ledger, books.today)
    for at, line in @form.draft.lines {
      // allow(old-index): A line moves only at a click on Remove, and its fields write at once.
      <LineFields
        number={at + 1}
        line={edit @form.draft.lines[at]}
        known_parts={known_parts}
        lost={lost}
      />
    }
    <div class="fields">
      <button type="button" on.click={@form.draft.add_line()}>
        <Icon name={icons.plus}/>"Add a part"
      </button>
      <MoneyField label="Call-out" amount={edit @form.draft.call_out}/>
      <MoneyField label="Tax" amount={edit @form.draft.tax}/>
      <p class="running-total">"Total" <output>{dollars(@form.draft.total())}</output></p>
    </div>
  </FormDialog>
}

view Particulars() {
  live titles =
    books.ledger.machines.values().filter(it => it.is_in_service()).map(it => it.title())
  live contractors = names.contractors(books.ledger)

  <div class="fields">
    <NameField label="Machine" text={edit @form.draft.machine.text} known={@titles}/>
    <label>
      "Fault" <input placeholder="What the branch reported" value={edit @form.draft.fault}/>
    </label>
  </div>
  <div class="fields">
    <NameField label="Contractor" text={edit @form.draft.contractor} known={@contractors}/>
    <label>
      "Invoice number" <input placeholder="Or the job number" value={edit @form.draft.invoice}/>
    </label>
    <label>"Reported on" <input type="date" value={edit @form.draft.reported}/></label>
    <label>"Finished on" <input type="date" value={edit @form.draft.finished}/></label>
  </div>
  <Namesakes/>
  <div class="visit">
    <label>
      "Visit number"
      <NumberField
        inputmode="numeric"
        placeholder="1"
        typed={edit @form.draft.visit}
        reader={read_visit}
      />
    </label>
    <small class="muted">
      "If this machine has several bills that were reported on that day, number them in order."
    </small>
  </div>
}

// Asks which machine is meant, if another of that name was in place on the report day.
view Namesakes() {
  live choices = @form.draft.machine.choices(books.ledger, @form.draft.reported)
  live meant = @form.draft.machine.meant(books.ledger, @form.draft.reported)

  reported = @form.draft.reported else return

  if @choices.is_empty() { return }
  <fieldset class="namesakes">
    <legend>
      "Another machine with this name and branch was in place on {locale.date(reported)}. "
      "Which had the fault?"
    </legend>
    for id in @choices {
      machine = books.ledger.machines[id]
      <label>
        <input
          type="radio"
          name="machine"
          checked={@meant == id}
          on.change={@form.draft.machine.chosen = id}
        />
        "Installed by {machine.installer} on {locale.date(machine.installed)}, and "
        if machine.replaced is some(out) {
          "taken out on {locale.date(out)}"
        } else {
          "still in service"
        }
      </label>
    }
  </fieldset>
}

// `lost` has each guarantee that the whole bill gives up.
view LineFields(number: Int, edit line: LineDraft, known_parts: [Text], lost: [LostGuarantee]) {
  live is_unknown =
    not @line.part.is_blank() and not known_parts.any(part => is_same_name(part, @line.part))

  <div class="line" role="group" aria-label="Work on part {number}">
    <div class="part">
      <NameField label="Part {number}" text={edit @line.part} known={known_parts}/>
      <select aria-label="What was done" value={edit @line.job}>
        for job in Job.all { <option value={job.name}>{job.label}</option> }
      </select>
      <button
        type="button"
        class="ghost icon"
        aria-label="Remove part {number}"
        on.click={remove_line(@line.id)}
      >
        <Icon name={icons.x}/>
      </button>
    </div>
    <div class="fields">
      <MoneyField label="Materials" amount={edit @line.materials}/>
      <MoneyField label="Labor" amount={edit @line.labor}/>
      <GuaranteeFields guarantee={edit @line.guarantee}/>
    </div>
    for ended in lost key (ended.guarantor, ended.part, ended.cost) {
      if @line.job != :replaced or not is_same_name(ended.part, @line.part) { continue }
      if @line.guarantee.promises(ended.cost) { continue }
      <p class="alert warning" role="status">
        "{ended.guarantor}'s {ended.cost.name} guarantee on the {ended.part} will end, "
        "since this replaces it with no {ended.cost.name} guarantee. "
        "If the new part has one, enter it above."
      </p>
    }
    if @is_unknown and not known_parts.is_empty() {
      <small class="muted">
        "No other bill names this part. They name {locale.list(known_parts)}."
      </small>
    }
  </div>
}
