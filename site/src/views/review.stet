// One bill under review.
import icons { Icon }
import locale
import ../books
import ../forms/decision_form { DecisionForm }
import ../places
import ../rules/advice { advised_shares, advised_verdict }
import ../rules/bills { Bill }
import ../rules/decisions { Decision }
import ../rules/entries { Entry }
import ../rules/history { History }
import ../rules/letters { letters_for }
import ../rules/money { dollars }
import ../rules/timelines { Timeline }
import ./bill_actions { BillActions }
import ./chart { Chart }
import ./invoice { Invoice, Stamped }
import ./phrases
import ./replace_screen
import ./settling { BillDisputes }
import ./visits { Outcome, Visits }

pub view Review(id: Int, entry: Entry) {
  live history = books.ledger.history(entry.bill.machine_id)

  <article class="review">
    <header>
      <hgroup>
        <h1>{entry.bill.fault}</h1>
        <p>
          <a href={places.machine_link(entry.bill.machine_id)}>{@history.machine.title()}</a>
          if replace_screen.worn_out.any(upkeep => upkeep.machine_id == entry.bill.machine_id) {
            " "
            <a class="tag tone-bad" href={places.Section.replace.link()}>"Cheaper to replace"</a>
          }
        </p>
      </hgroup>
      <BillActions id={id} entry={entry}/>
    </header>
    if entry.decision is some(decision) {
      <Decided id={id} entry={entry} decision={decision} history={@history}/>
    } else if entry.is_waiting() {
      <Advice bill={entry.bill} history={@history}/>
      <Lookalikes id={id}/>
    } else {
      <NoCharge bill={entry.bill} history={@history}/>
    }
    <div class="side-by-side">
      <Invoice bill={entry.bill}>
        if entry.decision is some(decision) {
          <Stamped
            decision={decision}
            uncited={decision.uncited_covers(entry.bill, @history)}
            paid={entry.paid()}
            disputed={entry.disputed()}
          />
        } else if entry.is_waiting() {
          <DecisionForm id={id} bill={entry.bill} history={@history}/>
        } else {
          <p>{phrases.work_done(entry.bill)}</p>
        }
      </Invoice>
      <div class="stack">
        if entry.decision is some(decision) {
          <BillDisputes id={id} entry={entry} decision={decision}/>
        }
        <Trace bill={entry.bill} history={@history}/>
        <Visits machine_id={entry.bill.machine_id} open_id={id}/>
      </div>
    </div>
  </article>
}

view Advice(bill: Bill, history: History) {
  live advised = advised_shares(bill, history)
  live verdict = advised_verdict(bill, @advised)

  <div class="banner verdict-{@verdict.name}">
    match @verdict {
      :pay => <Icon name={icons.banknote}/>
      :split => <Icon name={icons.split}/>
      :repeat => <Icon name={icons.undo_2}/>
    }
    <div>
      <h2>{phrases.recommendation(@verdict)}</h2>
      <p>{phrases.who_should_pay(bill, @advised)}</p>
    </div>
    <Recurrences bill={bill} history={history}/>
  </div>
}

view Lookalikes(id: Int) {
  if not books.ledger.entries.has(id) { return }

  others = books.ledger.lookalikes(id)

  if others.is_empty() { return }

  <div class="alert warning lookalikes">
    <p>
      "This may be the same bill, or a second visit that needs its own report day or visit number. "
      "It has the same machine and report day, and the same total or a part in common, as:"
    </p>
    <ul>
      for other in others {
        bill = books.ledger.entries[other].bill
        <li>
          <a href={places.bill_link(other)}>
            "Invoice {bill.invoice} from {bill.contractor}{phrases.visit_note(bill.visit)}"
          </a>
          " "
          <Outcome id={other}/>
        </li>
      }
    </ul>
  </div>
}

view NoCharge(bill: Bill, history: History) {
  <div class="banner tone-good">
    <Icon name={icons.wrench}/>
    <div>
      <h2>"No charge"</h2>
      <p>"There's nothing to decide. The work counts in this machine's history like any other."</p>
    </div>
    <Recurrences bill={bill} history={history}/>
  </div>
}

view Recurrences(bill: Bill, history: History) {
  <ul class="recurrences">
    for note in phrases.recurrences(bill, history) { <li class="tag">{note}</li> }
  </ul>
}

view Decided(id: Int, entry: Entry, decision: Decision, history: History) {
  <div class="banner verdict-{decision.verdict.name}" role="status">
    <Icon name={icons.stamp}/>
    <div>
      <h2>"{phrases.outcome(decision.verdict)} on {locale.date(decision.day)}"</h2>
      <p>"{dollars(entry.paid())} paid and {dollars(entry.disputed())} disputed."</p>
    </div>
    for number, letter in letters_for(entry.bill, decision) key number {
      <a class="button" href={places.letter_link(id, number)}>
        <Icon name={icons.mail}/>"Letter to {letter.to}"
      </a>
    }
    if books.queue.first() is some(next) {
      <a id="next-bill" class="button primary" href={places.bill_link(next)}>"Next bill"</a>
    }
  </div>
  if decision.is_outdated(entry.bill, history) {
    <p class="alert warning outdated">
      "A rule or this machine's history has changed since the decision, and so has this bill's cover. "
      "Reopen it to judge it again."
    </p>
  }
}

view Trace(bill: Bill, history: History) {
  live timeline = Timeline(history.as_of(bill.reported, bill.visit), bill.parts(), bill.reported)

  <section class="trace paper">
    <h2>"Guarantees when the fault was reported"</h2>
    <Chart timeline={@timeline} day_label="Reported"/>
  </section>
}
