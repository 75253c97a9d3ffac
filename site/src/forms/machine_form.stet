// The form that adds a machine, or corrects one.
import router
import ../books
import ../places
import ../rules/machines { Kind, Machine }
import ../rules/names
import ./controls { FormDialog, GuaranteeFields, MoneyField, NameField }
import ./machine_draft { MachineDraft }

var is_open = false
var draft = MachineDraft {}
var original: (Int, Machine)? = none
var problem: Text? = none

live untouched = if @original is some((id, seen)) {
  MachineDraft.of(id, seen)
} else {
  MachineDraft {}
}

pub live is_changed = @is_open and @draft != @untouched

pub fn open(existing: (Int, Machine)? = none) {
  @original = existing
  (@is_open, @draft, @problem) = (true, @untouched, none)
}

fn save() {
  machine = @draft.finish(books.ledger, books.today)
  match @original {
    some((id, seen)) => books.revise_machine(id, seen, machine)
    none => router.push(places.machine_link(books.add_machine(machine)))
  }

  @is_open = false
}

pub view MachineForm() {
  if not @is_open { return }
  <FormDialog
    title={if @original is none { "New machine" } else { "Edit machine" }}
    is_changed={@is_changed}
    problem={@problem}
    on.save={save() catch refusal { @problem = "{refusal}" }}
    on.close={@is_open = false}
  >
    <div class="fields">
      <label>"Name" <input placeholder="Front door" value={edit @draft.name}/></label>
      <NameField
        label="Branch"
        text={edit @draft.branch}
        known={names.branches(books.ledger, none)}
      />
      <label>
        "Kind"
        <select value={edit @draft.kind}>
          for kind in Kind.all { <option value={kind.name}>{kind.label}</option> }
        </select>
      </label>
    </div>
    <div class="fields">
      <NameField
        label="Installed by"
        text={edit @draft.installer}
        known={names.contractors(books.ledger)}
      />
      <label>"Installed on" <input type="date" value={edit @draft.installed}/></label>
    </div>
    <div class="fields">
      <GuaranteeFields guarantee={edit @draft.guarantee}/>
      <MoneyField label="Price of a new one" amount={edit @draft.price}/>
    </div>
  </FormDialog>
}
