// One bill under review.
import icons { Icon }
import ../books
import ../rules/advice { advised_shares, advised_verdict }
import ../rules/bills { Bill }
import ../rules/history { History }
import ../rules/ledgers { Entry }
import ../rules/timelines { Timeline }
import ./chart { Chart }
import ./invoice { Charges, Invoice }
import ./visits { Visits }
import ./words

pub view Review(id: Int, entry: Entry) {
  live history = books.ledger.history(entry.bill.machine_id)

  <article class="review">
    <header>
      <hgroup>
        <h1>{entry.bill.fault}</h1>
        <p>{@history.machine.title()}</p>
      </hgroup>
    </header>
    <Advice bill={entry.bill} history={@history}/>
    <div class="side-by-side">
      <Invoice bill={entry.bill}>
        <Charges shares={advised_shares(entry.bill, @history)}/>
      </Invoice>
      <div class="stack">
        <Trace bill={entry.bill} history={@history}/>
        <Visits machine_id={entry.bill.machine_id} open_id={id}/>
      </div>
    </div>
  </article>
}

view Advice(bill: Bill, history: History) {
  live advised = advised_shares(bill, history)
  live verdict = advised_verdict(bill, @advised)

  <div class="banner verdict-{@verdict.name}">
    match @verdict {
      :pay => <Icon name={icons.banknote}/>
      :split => <Icon name={icons.split}/>
      :repeat => <Icon name={icons.undo_2}/>
    }
    <div>
      <h2>{words.recommendation(@verdict)}</h2>
      <p>{words.who_should_pay(bill, @advised)}</p>
    </div>
  </div>
}

view Trace(bill: Bill, history: History) {
  live timeline = Timeline(history.as_of(bill.reported), bill.parts(), bill.reported)

  <section class="trace paper">
    <h2>"Guarantees when the fault was reported"</h2>
    <Chart timeline={@timeline} day_label="Reported"/>
  </section>
}
