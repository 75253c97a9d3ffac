// The form that marks a machine as replaced.
import time { Date }
import ../books
import ../rules/machines { Machine }
import ./controls { FormDialog }
import ./drafts { Problem }
import ./editing { Editing }

// Its draft is the day that the machine was taken out.
var form: Editing<(Int, Machine), Date?> = editing.closed(none)

pub live is_changed = @form.is_changed()

pub fn open(id: Int, machine: Machine) { @form.open((id, machine), books.today) }

fn save(id: Int, seen: Machine) {
  books.mark_replaced(id, seen, @form.draft else fail Problem { message: "Enter the day." })
  @form.close()
}

pub view MarkReplacedForm() {
  (id, machine) = @form.subject else return

  <FormDialog
    title="Mark {machine.name} as replaced"
    form={edit @form}
    on.save={save(id, machine) catch refusal { @form.refuse("{refusal}") }}
  >
    <p>"Its guarantees end with it, and its name is free for a new machine. Its bills are kept."</p>
    <label>"Taken out on" <input type="date" value={edit @form.draft}/></label>
  </FormDialog>
}
