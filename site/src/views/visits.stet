// Every bill for one machine, with the newest first.
import ../books
import ../places
import ../rules/money { dollars }
import ./phrases

pub view Visits(machine_id: Int, open_id: Int? = none) {
  live ids = books.ledger.bills_for(machine_id)

  <section class="paper" aria-label="Bills for this machine">
    <h2>"{@ids.size.with_noun("bill", "bills")} for this machine"</h2>
    <ol class="visits">
      for id in @ids {
        entry = books.ledger.entries[id]
        <li>
          <a href={places.bill_link(id)} aria-current={if open_id == id { "true" }}>
            {entry.bill.fault}
          </a>
          <small>
            "{phrases.report_day(entry.bill)} · {phrases.work_done(entry.bill)} · {entry.bill.contractor}"
          </small>
          <Outcome id={id}/>
          <span class="number">{dollars(entry.bill.total())}</span>
        </li>
      }
    </ol>
  </section>
}

pub view Outcome(id: Int) {
  entry = books.ledger.entries.get(id) else return

  <span class="outcome">
    if entry.decision is some(made) {
      <span class="tag verdict-{made.verdict.name}">{phrases.outcome(made.verdict)}</span>
      if books.ledger.is_outdated(entry.bill, made) {
        <span class="tag tone-bad outdated">"Outdated"</span>
      }
    } else {
      <span class="tag">{phrases.outcome_of(entry)}</span>
    }
  </span>
}
