// Every bill on record, with what became of it.
import fields
import icons { Icon }
import locale
import time { Date }
import extra/data_table { DataTable, column }
import ../books
import ../places
import ../rules/bills { VisitNumber }
import ../rules/entries { Entry }
import ../rules/money { Usd, dollars }
import ../spreadsheets { download_csv }
import ./phrases { dollars_or_dash }
import ./visits { Outcome }

pub data Row {
  id: Int,
  invoice: Text,
  contractor: Text,
  machine: Text,
  reported: Date,
  visit: VisitNumber,
  outcome: Text,
  billed: Usd,
  paid: Usd,
  disputed: Usd,
  recovered: Usd,
  open: Usd,
}

pub Row is fields.Fields

fn row_for(id: Int, entry: Entry) -> Row {
  Row {
    id,
    invoice: entry.bill.invoice,
    contractor: entry.bill.contractor,
    machine: books.ledger.machines[entry.bill.machine_id].title(),
    reported: entry.bill.reported,
    visit: entry.bill.visit,
    outcome: phrases.outcome_of(entry),
    billed: entry.bill.total(),
    paid: entry.paid(),
    disputed: entry.disputed(),
    recovered: entry.recovered(),
    open: entry.open(),
  }
}

live columns = [
  column("invoice", "Invoice"),
  column("contractor", "Contractor", filter: true),
  column("machine", "Machine", cell_class: "wrap"),
  column("reported", "Reported"),
  column("outcome", "Outcome", filter: true),
  column("billed", "Billed"),
  column("paid", "Paid"),
  column("disputed", "Disputed"),
  column("recovered", "Recovered"),
  column("open", "Open"),
]

pub view BillsScreen() {
  live rows = books.ledger.entries.map((id, entry) => row_for(id, entry))
  live table = data_table.table(@rows, row => "{row.id}", @columns, default_sort: "-reported")

  <title>"Bills · Already Under Warranty"</title>
  <main class="report">
    <header>
      <hgroup>
        <h1>"All bills"</h1>
        <p>"The totals and the download follow your search and filters."</p>
      </hgroup>
      <button class="tools" on.click={download(@table.matching_rows())}>
        <Icon name={icons.download}/>"Download CSV"
      </button>
    </header>
    <Totals rows={@table.matching_rows()}/>
    <div class="paper">
      <DataTable table={@table} label="Bills" empty="No bills are on record yet.">
        view cell(row, field) {
          match field {
            "invoice" => <a class="row-link" href={places.bill_link(row.id)}>{row.invoice}</a>
            "reported" => "{locale.date(row.reported)}{phrases.visit_note(row.visit)}"
            "outcome" => <Outcome id={row.id}/>
            "billed" => "{dollars(row.billed)}"
            "paid" => "{dollars_or_dash(row.paid)}"
            "disputed" => "{dollars_or_dash(row.disputed)}"
            "recovered" => "{dollars_or_dash(row.recovered)}"
            "open" => "{dollars_or_dash(row.open)}"
            else => "{@table.cell_text(row, field)}"
          }
        }
      </DataTable>
    </div>
  </main>
}

view Totals(rows: [Row]) {
  live billed = rows.sum(row => row.billed)
  live paid = rows.sum(row => row.paid)
  live disputed = rows.sum(row => row.disputed)

  <dl class="stats paper">
    <div><dt>"Billed"</dt><dd>{dollars(@billed)}</dd></div>
    <div><dt>"Paid"</dt><dd>{dollars(@paid)}</dd></div>
    <div><dt>"Disputed"</dt><dd>{dollars(@disputed)}</dd></div>
    <div><dt>"Recovered"</dt><dd>{dollars(rows.sum(row => row.recovered))}</dd></div>
    <div><dt>"Open"</dt><dd>{dollars(rows.sum(row => row.open))}</dd></div>
    <div><dt>"Waiting"</dt><dd>{dollars(@billed - @paid - @disputed)}</dd></div>
  </dl>
}

fn download(rows: [Row]) {
  download_csv("bills.csv", @columns.map(it => it.label), rows.map(cells), text_columns: 3)
}

fn cells(row: Row) -> List<Text> {
  about: List<Text> = [row.invoice, row.contractor, row.machine, "{row.reported}", row.outcome]
  about + [row.billed, row.paid, row.disputed, row.recovered, row.open].map(amount => amount.text())
}
