// The Disputes screen: what each firm has open, and which letters are still unanswered.
import fields
import icons { Icon }
import locale
import time { Date }
import extra/data_table { column }
import ../books
import ../places
import ../rules/disputes { Account, Totals, accounts_of, disputes_among, still_open, totals_of }
import ../rules/envelopes { Age, Envelope }
import ../rules/money { Usd, dollars }
import ../spreadsheets { download_csv }
import ./phrases

pub data Row {
  bill_id: Int,
  number: Int,
  invoice: Text,
  firm: Text,
  machine: Text,
  sent: Date?,
  reminder: Text,
  asked: Usd,
  open: Usd,
}

pub Row is fields.Fields

fn row_for(dispute: Envelope) -> Row {
  Row {
    bill_id: dispute.bill_id,
    number: dispute.number,
    invoice: dispute.bill.invoice,
    firm: dispute.letter.to,
    machine: books.ledger.machines[dispute.bill.machine_id].title(),
    sent: dispute.sent(),
    reminder: if dispute.is_reminder_due { "Due" } else { "" },
    asked: dispute.tally.asked,
    open: dispute.tally.open,
  }
}

// Each of the totals, with its field and its label.
fn figures(totals: Totals) -> List<(Text, Text, Usd)> {
  [
    ("totals.recovered", "Recovered", totals.recovered),
    ("totals.conceded", "Conceded", totals.conceded),
    ("totals.open", "Open", totals.open),
    ("totals.unsent", Age.unsent.label, totals.unsent),
    ("totals.under_30", Age.under_30.label, totals.under_30),
    ("totals.under_60", Age.under_60.label, totals.under_60),
    ("totals.older", Age.older.label, totals.older),
  ]
}

pub view DisputesScreen() {
  live all = disputes_among(books.envelopes)

  <title>"Disputes · Already Under Warranty"</title>
  <main class="report">
    <header>
      <hgroup>
        <h1>"Disputes"</h1>
        <p>"What's open is divided by the days since its letter was sent."</p>
      </hgroup>
    </header>
    if @all.is_empty() {
      <p class="empty paper">
        "There are no disputes. Each letter that asks for money is followed here."
      </p>
    } else {
      <Firms accounts={accounts_of(@all)} total={totals_of(@all)}/>
      <OpenDisputes rows={still_open(@all).map(row_for)}/>
    }
  </main>
}

view Firms(accounts: List<Account>, total: Totals) {
  live columns = [column("firm", "Firm", sortable: false, cell_class: "wrap")]
    + figures(total).map(((field, label, _)) => column(field, label, sortable: false))
  live table = data_table.table(accounts, account => account.firm, @columns)

  <section class="total paper">
    <h2>"Total for all firms"</h2>
    <dl class="stats">
      for (field, label, amount) in figures(total) key field {
        <div><dt>{label}</dt><dd>{dollars(amount)}</dd></div>
      }
    </dl>
  </section>
  <div class="firms paper">
    <data_table.Table table={@table} label="Firms">
      view cell(account, field) {
        match figures(account.totals).first_where(it => it.0 == field) {
          some((_, _, amount)) => "{phrases.dollars_or_dash(amount)}"
          none => <b>{account.firm}</b>
        }
      }
    </data_table.Table>
    if @table.page_count > 1 { <data_table.Footer table={@table} label="Pages of firms"/> }
  </div>
}

live open_columns = [
  column("invoice", "Invoice"),
  column("firm", "Firm"),
  column("machine", "Machine", cell_class: "wrap"),
  column("sent", "Sent"),
  column("reminder", "Reminder"),
  column("asked", "Asked"),
  column("open", "Open"),
]

view OpenDisputes(rows: List<Row>) {
  live table = data_table.table(rows, row => "{row.bill_id}-{row.number}", @open_columns)

  <header>
    <h2>"Open disputes"</h2>
    <button class="tools" disabled={rows.is_empty()} on.click={download(@table.matching_rows())}>
      <Icon name={icons.download}/>"Download CSV"
    </button>
  </header>
  <div class="open-disputes paper">
    <data_table.Table table={@table} label="Open disputes" empty="Every dispute has ended.">
      view cell(row, field) {
        match field {
          "invoice" => <a
            class="row-link"
            href={places.letter_link(row.bill_id, row.number)}
            aria-label="{row.invoice}, letter to {row.firm}"
          >
            {row.invoice}
          </a>
          "sent" => "{row.sent.map(day => locale.date(day)) else Age.unsent.label}"
          "reminder" => if row.reminder.is_empty() {
            "–"
          } else {
            <span class="tag tone-bad">"Reminder due"</span>
          }
          "asked" => "{dollars(row.asked)}"
          "open" => "{dollars(row.open)}"
          else => "{@table.cell_text(row, field)}"
        }
      }
    </data_table.Table>
    if @table.page_count > 1 {
      <data_table.Footer table={@table} label="Pages of disputes"/>
    }
  </div>
}

fn download(rows: [Row]) {
  download_csv(
    "open-disputes.csv",
    @open_columns.map(it => it.label),
    rows.map(cells),
    text_columns: 3,
  )
}

fn cells(row: Row) -> List<Text> {
  sent = row.sent.map(day => "{day}") else ""
  [row.invoice, row.firm, row.machine, sent, row.reminder, row.asked.text(), row.open.text()]
}
