// The main screen: the waiting bills down one side, and the open one beside them.
import icons { Icon }
import ../books
import ../forms/bill_form
import ../forms/machine_form
import ../places
import ../rules/advice { advised_verdict }
import ../rules/money { dollars }
import ./phrases
import ./review { Review }

pub live open_id = if places.current is :bill(id) { some(id) } else { books.queue.first() }

pub view QueueScreen() {
  <title>"Queue · Already Under Warranty"</title>
  <main class="desk">
    <Waiting/>
    if @open_id is some(id) {
      if books.ledger.entries.get(id) is some(entry) {
        <Review key={id} id={id} entry={entry}/>
      } else {
        <div class="empty">
          <h1>"That bill isn't on record"</h1><p>"It may have been deleted."</p>
        </div>
      }
    } else if books.ledger.machines.is_empty() {
      <div class="empty">
        <Icon name={icons.air_vent}/>
        <h1>"Start with a machine"</h1>
        <p>"Add a door, a light or an air conditioner. Then enter its bills, old and new."</p>
        <button class="primary" on.click={machine_form.open_new()}>"Add a machine"</button>
      </div>
    } else {
      <div class="empty">
        <Icon name={icons.inbox}/>
        <h1>"No bills are waiting"</h1>
        <p>"Enter the next one when it comes, and it will be checked against earlier work."</p>
      </div>
    }
  </main>
}

view Waiting() {
  live billed = books.queue.sum(id => books.ledger.entries[id].bill.total())
  live covered = books.queue.sum(id => {
    books.ledger.advice(books.ledger.entries[id].bill).sum(share => share.disputed)
  })

  <aside class="tray" aria-label="Waiting bills">
    <header>
      <h2>"{books.queue.size.with_noun("bill", "bills")} waiting"</h2>
      if not books.ledger.machines.is_empty() {
        <button class="small" on.click={bill_form.open_new()}>
          <Icon name={icons.plus}/>"New bill"
        </button>
      }
    </header>
    if not books.queue.is_empty() {
      <p class="at-stake">
        <strong>{dollars(@covered)}</strong>
        " of {dollars(@billed)} is already under warranty"
      </p>
    }
    <ol>
      for id in books.queue { <li><Ticket id={id}/></li> }
    </ol>
  </aside>
}

view Ticket(id: Int) {
  bill = books.ledger.entries.get(id)?.bill else return
  verdict = advised_verdict(bill, books.ledger.advice(bill))

  <a class="ticket" href={places.bill_link(id)} aria-current={if @open_id == id { "true" }}>
    <strong>{bill.fault}</strong>
    <small>
      "{books.ledger.machines[bill.machine_id].title()}{phrases.visit_note(bill.visit)}"
    </small>
    <span class="tag verdict-{verdict.name}">{phrases.finding(verdict)}</span>
    <span class="number">{dollars(bill.total())}</span>
    if not books.ledger.lookalikes(id).is_empty() {
      <span class="duplicate"><Icon name={icons.triangle_alert}/>"Possible duplicate"</span>
    }
  </a>
}
