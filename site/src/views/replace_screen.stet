// The machines that have cost more to mend than they would to replace.
import icons { Icon }
import ../books
import ../places
import ../rules/money { dollars, percent_of }
import ../rules/upkeep { Upkeep, machines_to }
import ../spreadsheets { download_csv }

pub live worn_out = machines_to(:replace, books.ledger)

pub view ReplaceScreen() {
  live watched = machines_to(:watch, books.ledger)

  <title>"Replace · Already Under Warranty"</title>
  <main class="report">
    <header>
      <hgroup>
        <h1>"Cheaper to replace"</h1>
        <p>
          "These have cost the bank more in repairs than a new one would. Disputed charges don't count."
        </p>
      </hgroup>
      <div class="row tools">
        <button disabled={@worn_out.is_empty()} on.click={download()}>
          <Icon name={icons.download}/>"Download CSV"
        </button>
        <button on.click={Window.print()}><Icon name={icons.printer}/>"Print"</button>
      </div>
    </header>
    if @worn_out.is_empty() {
      <p class="empty paper">"No machine has cost more to mend than to replace."</p>
    } else {
      <Cards upkeeps={@worn_out}/>
    }
    if not @watched.is_empty() {
      <hgroup>
        <h2>"Getting close"</h2>
        <p>"Their repairs have reached three quarters of the price of a new one."</p>
      </hgroup>
      <Cards upkeeps={@watched}/>
    }
  </main>
}

view Cards(upkeeps: [Upkeep]) {
  <ul class="cards">
    for upkeep in upkeeps key upkeep.machine_id {
      machine = books.ledger.machines[upkeep.machine_id]
      bill_count = books.ledger.bills_for(upkeep.machine_id).size
      <li class="paper">
        <p class="eyebrow">"{machine.branch} · {bill_count.with_noun("bill", "bills")}"</p>
        <h2><a href={places.machine_link(upkeep.machine_id)}>{machine.name}</a></h2>
        <Comparison upkeep={upkeep}/>
      </li>
    }
  </ul>
}

// Two bars on one scale, for mending and for replacing.
pub view Comparison(upkeep: Upkeep) {
  live scale = max(upkeep.cost(), upkeep.price)
  live gap = upkeep.cost() - upkeep.price

  <div class="comparison {upkeep.outlook().name}">
    <p>"Mending" <b>{dollars(upkeep.cost())}</b></p>
    <div class="meter" aria-hidden="true">
      <span class="paid" style.width="{percent_of(upkeep.paid, @scale)}%"></span>
      <span class="owed" style.width="{percent_of(upkeep.owed, @scale)}%"></span>
    </div>
    <p>"A new one" <b>{dollars(upkeep.price)}</b></p>
    <div class="meter" aria-hidden="true">
      <span class="price" style.width="{percent_of(upkeep.price, @scale)}%"></span>
    </div>
    <p class="gap">
      if @gap > 0 { "{dollars(@gap)} over" } else { "{dollars(-@gap)} to go" }
    </p>
    if upkeep.owed > 0 {
      <small class="muted">
        "The stripes are {dollars(upkeep.owed)} that the bank owes on waiting bills."
      </small>
    }
  </div>
}

fn download() {
  var rows = List<List<Text>>()
  for upkeep in @worn_out {
    machine = books.ledger.machines[upkeep.machine_id]
    rows.push([machine.name, machine.branch, "{upkeep.paid}", "{upkeep.owed}", "{upkeep.price}"])
  }

  header: List<Text> = ["Machine", "Branch", "Paid", "Owed", "Price new"]
  download_csv("cheaper-to-replace.csv", header, rows, text_columns: 2)
}
