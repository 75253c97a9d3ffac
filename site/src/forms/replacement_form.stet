// The form that marks a machine as replaced.
import time { Date }
import ../books
import ../rules/machines { Machine }
import ./controls { FormDialog }
import ./drafts { Problem }

var subject: (Int, Machine)? = none
var day: Date? = none
var untouched: Date? = none
var problem: Text? = none

pub live is_changed = @subject is not none and @day != @untouched

pub fn open(id: Int, machine: Machine) {
  (@subject, @day, @untouched, @problem) = ((id, machine), books.today, books.today, none)
}

fn save(id: Int, seen: Machine) {
  books.mark_replaced(id, seen, @day else fail Problem { message: "Enter the day." })
  @subject = none
}

pub view ReplacementForm() {
  (id, machine) = @subject else return

  <FormDialog
    title="Mark {machine.name} as replaced"
    is_changed={@is_changed}
    problem={@problem}
    on.save={save(id, machine) catch refusal { @problem = "{refusal}" }}
    on.close={@subject = none}
  >
    <p>"Its guarantees end with it, and its name is free for a new machine. Its bills are kept."</p>
    <label>"Taken out on" <input type="date" value={edit @day}/></label>
  </FormDialog>
}
