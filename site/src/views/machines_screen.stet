// The list of machines, and each one's own screen.
import fields
import icons { Icon }
import locale
import router
import time { Date }
import extra/data_table { DataTable, column }
import widgets/dialog
import ../books
import ../forms/bill_form
import ../forms/machine_form
import ../forms/mark_replaced_form
import ../places
import ../rules/machines { Machine }
import ../rules/money { Usd, dollars }
import ../rules/timelines { Timeline }
import ../rules/upkeep { upkeep_of }
import ./chart { Chart }
import ./refusal_toast { show_refusal }
import ./replace_screen { Comparison }
import ./visits { Visits }

pub data Row {
  id: Int,
  name: Text,
  branch: Text,
  kind: Text,
  installed: Date,
  mending: Usd,
  price: Usd,
  replaced: Date?,
}

pub Row is fields.Fields

fn row_for(id: Int, machine: Machine) -> Row {
  Row {
    id,
    name: machine.name,
    branch: machine.branch,
    kind: machine.kind.label,
    installed: machine.installed,
    mending: upkeep_of(books.ledger, id).cost(),
    price: machine.replacement_price,
    replaced: machine.replaced,
  }
}

pub view MachinesScreen() {
  live rows = books.ledger.machines.map((id, machine) => row_for(id, machine))
  live columns = [
    column("name", "Machine"),
    column("branch", "Branch", filter: true),
    column("kind", "Kind", filter: true),
    column("installed", "Installed"),
    column("mending", "Mending"),
    column("price", "A new one"),
  ]
  live table = data_table.table(@rows, row => "{row.id}", @columns, default_sort: "branch")

  <title>"Machines · Already Under Warranty"</title>
  <main class="report">
    <header>
      <hgroup>
        <h1>"Machines"</h1>
        <p>"Open one before you call a contractor, to see whose guarantee it's under."</p>
      </hgroup>
      <button class="primary" on.click={machine_form.open_new()}>
        <Icon name={icons.plus}/>"Add a machine"
      </button>
    </header>
    <div class="paper">
      <DataTable table={@table} label="Machines" empty="No machines are on record yet.">
        view cell(row, field) {
          match field {
            "name" => {
              <a class="row-link" href={places.machine_link(row.id)}>{row.name}</a>
              <ReplacedTag day={row.replaced}/>
            }
            "installed" => "{locale.date(row.installed)}"
            "mending" => "{dollars(row.mending)}"
            "price" => "{dollars(row.price)}"
            else => "{@table.cell_text(row, field)}"
          }
        }
      </DataTable>
    </div>
  </main>
}

pub view MachineScreen(id: Int) {
  <title>"Machine · Already Under Warranty"</title>
  <main class="report">
    if books.ledger.machines.get(id) is some(machine) {
      <Details id={id} machine={machine}/>
    } else {
      <div class="empty">
        <h1>"That machine isn't on record"</h1><p>"It may have been deleted."</p>
      </div>
    }
  </main>
}

view Details(id: Int, machine: Machine) {
  <header>
    <hgroup>
      <h1>{machine.name}</h1>
      <p>
        "{machine.branch} · Installed {locale.date(machine.installed)} by {machine.installer}"
        <ReplacedTag day={machine.replaced}/>
      </p>
    </hgroup>
    <div class="row tools">
      <button class="ghost" on.click={machine_form.open_existing(id, machine)}>
        <Icon name={icons.pencil}/>"Edit"
      </button>
      if machine.is_in_service() {
        <button class="ghost" on.click={mark_replaced_form.open(id, machine)}>
          <Icon name={icons.archive}/>"Mark as replaced"
        </button>
      } else {
        <button class="ghost" on.click={undo_mark(id, machine)}>
          <Icon name={icons.rotate_ccw}/>"Undo the mark"
        </button>
      }
      if books.ledger.bills_for(id).is_empty() {
        <button class="ghost" on.click={remove(id, machine)}>
          <Icon name={icons.trash}/>"Delete"
        </button>
      }
      <button class="primary" on.click={bill_form.open_for(id, machine)}>
        <Icon name={icons.plus}/>"New bill"
      </button>
    </div>
  </header>
  <div class="side-by-side">
    <section class="paper stack">
      <h2>"Guarantees today"</h2>
      timeline = Timeline(books.ledger.history(id), [], books.today, gone: machine.replaced)
      <Chart timeline={timeline} day_label="Today,"/>
    </section>
    <div class="stack">
      <section class="paper">
        <h2>"Mend or replace"</h2>
        <Comparison upkeep={upkeep_of(books.ledger, id)}/>
      </section>
      <Visits machine_id={id}/>
    </div>
  </div>
}

view ReplacedTag(day: Date?) {
  out = day else return

  " "
  <span class="tag replaced">"Replaced {locale.date(out)}"</span>
}

fn undo_mark(id: Int, machine: Machine) {
  books.undo_replaced(id, machine) catch refusal { show_refusal(refusal) }
}

action remove(id: Int, machine: Machine) {
  skip if running

  if not await dialog.confirm("Delete this machine?", accept: "Delete it", is_destructive: true) {
    return
  }

  books.remove_machine(id, machine) catch refusal { return show_refusal(refusal) }

  router.replace(places.Section.machines.link())
}
