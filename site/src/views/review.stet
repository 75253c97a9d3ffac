// One bill under review.
import icons { Icon }
import ../books
import ../rules/advice { advised_shares, advised_verdict }
import ../rules/bills { Bill }
import ../rules/history { History }
import ../rules/ledgers { Entry }
import ./invoice { Charges, Invoice }
import ./words

pub view Review(entry: Entry) {
  live history = books.ledger.history(entry.bill.machine_id)

  <article class="review">
    <header>
      <hgroup>
        <h1>{entry.bill.fault}</h1>
        <p>{@history.machine.title()}</p>
      </hgroup>
    </header>
    <Advice bill={entry.bill} history={@history}/>
    <div class="side-by-side">
      <Invoice bill={entry.bill}>
        <Charges shares={advised_shares(entry.bill, @history)}/>
      </Invoice>
    </div>
  </article>
}

view Advice(bill: Bill, history: History) {
  live advised = advised_shares(bill, history)
  live verdict = advised_verdict(bill, @advised)

  <div class="banner verdict-{@verdict.name}">
    match @verdict {
      :pay => <Icon name={icons.banknote}/>
      :split => <Icon name={icons.split}/>
      :repeat => <Icon name={icons.undo_2}/>
    }
    <div>
      <h2>{words.recommendation(@verdict)}</h2>
      <p>{words.who_should_pay(bill, @advised)}</p>
    </div>
  </div>
}
