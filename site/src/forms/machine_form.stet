// The form that adds a machine, or corrects one.
import router
import ../books
import ../places
import ../rules/machines { Kind, Machine }
import ../rules/names
import ./controls { FormDialog, GuaranteeFields, MoneyField, NameField }
import ./editing { Editing, Record }
import ./machine_draft { MachineDraft }

var form: Editing<Record<Machine>, MachineDraft> = editing.closed(MachineDraft {})

pub live is_changed = @form.is_changed()

pub fn open_new() { @form.open(:new, MachineDraft {}) }

pub fn open_existing(id: Int, machine: Machine) {
  @form.open(:existing(id, machine), MachineDraft.of(id, machine))
}

fn save(record: Record<Machine>) {
  machine = @form.draft.finish(books.ledger, books.today)
  match record {
    :existing(id, seen) => books.revise_machine(id, seen, machine)
    :new => router.push(places.machine_link(books.add_machine(machine)))
  }

  @form.close()
}

pub view MachineForm() {
  record = @form.subject else return

  <FormDialog
    title={if record is :new { "New machine" } else { "Edit machine" }}
    form={edit @form}
    on.save={save(record) catch refusal { @form.refuse("{refusal}") }}
  >
    <div class="fields">
      <label>"Name" <input placeholder="Front door" value={edit @form.draft.name}/></label>
      <NameField
        label="Branch"
        text={edit @form.draft.branch}
        known={names.branches(books.ledger, none)}
      />
      <label>
        "Kind"
        <select value={edit @form.draft.kind}>
          for kind in Kind.all { <option value={kind.name}>{kind.label}</option> }
        </select>
      </label>
    </div>
    <div class="fields">
      <NameField
        label="Installed by"
        text={edit @form.draft.installer}
        known={names.contractors(books.ledger)}
      />
      <label>"Installed on" <input type="date" value={edit @form.draft.installed}/></label>
    </div>
    <div class="fields">
      <GuaranteeFields guarantee={edit @form.draft.guarantee}/>
      <MoneyField label="Price of a new one" amount={edit @form.draft.price}/>
    </div>
  </FormDialog>
}
