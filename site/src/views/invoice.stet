// A bill, drawn as the paper that it came on.
import icons { Icon }
import locale
import ../rules/advice { Share }
import ../rules/bills { Bill }
import ../rules/coverage { Cover }
import ../rules/decisions { Decision }
import ../rules/money { Usd, dollars, percent_of }
import ./phrases

pub view Invoice(bill: Bill, children: view()) {
  <section class="invoice paper" aria-label="The bill">
    <header>
      <div>
        <p class="eyebrow">"Invoice {bill.invoice}"</p>
        <h2>{bill.contractor}</h2>
      </div>
      <p class="total">{dollars(bill.total())}</p>
    </header>
    <dl class="facts">
      <div><dt>"Fault reported"</dt><dd>{phrases.report_day(bill)}</dd></div>
      <div><dt>"Work finished"</dt><dd>{locale.date(bill.finished)}</dd></div>
      if bill.tax > 0 {
        <div><dt>"Tax, spread below"</dt><dd>{dollars(bill.tax)}</dd></div>
      }
    </dl>
    children()
  </section>
}

// `uncited` has any more cover to name on each charge, and `dispute` draws what's disputed from it.
pub view Charges(shares: [Share], uncited: [Cover?] = [], dispute: view(Int, Share)) {
  <ul class="charges">
    for at, share in shares key at {
      covers = [share.cover, uncited.get(at) else none].filter_map(cover => cover)
      <li class.covered={not covers.is_empty()}>
        <span class="item">{share.charge.item.label()}</span>
        <span class="amount number">{dollars(share.charge.amount)}</span>
        <div>
          if covers.is_empty() {
            <small class="cover"><Icon name={icons.shield_off}/>"No guarantee"</small>
          }
          for place, cover in covers key place {
            <small class="cover">
              <Icon name={icons.shield_check}/>{phrases.cover_note(cover)}
            </small>
          }
        </div>
        dispute(at, share)
      </li>
    }
  </ul>
}

pub view Balance(paid: Usd, disputed: Usd) {
  <div class="balance">
    <div class="divide" aria-hidden="true">
      <span style.width="{percent_of(paid, paid + disputed)}%"></span>
    </div>
    <dl>
      <div class="paid"><dt>"Bank pays"</dt><dd>{dollars(paid)}</dd></div>
      <div class="disputed"><dt>"Disputed"</dt><dd>{dollars(disputed)}</dd></div>
      <div class="sum"><dt>"Bill"</dt><dd>{dollars(paid + disputed)}</dd></div>
    </dl>
  </div>
}

// What was decided, with a rubber stamp on it. Only the balance follows its settlements.
pub view Stamped(decision: Decision, uncited: [Cover?], paid: Usd, disputed: Usd) {
  <Charges shares={decision.shares} uncited={uncited}>
    view dispute(_, share) {
      if share.disputed > 0 {
        <small class="disputed">"{dollars(share.disputed)} disputed"</small>
      }
    }
  </Charges>
  <Balance paid={paid} disputed={disputed}/>
  if not decision.reason.is_empty() { <p class="reason">{decision.reason}</p> }
  <p class="stamp verdict-{decision.verdict.name}">
    {phrases.outcome(decision.verdict)}
    <small>{locale.date(decision.day)}</small>
  </p>
}
