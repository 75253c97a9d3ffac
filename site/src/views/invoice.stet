// A bill, drawn as the paper that it came on.
import icons { Icon }
import locale
import ../rules/advice { Share }
import ../rules/bills { Bill }
import ../rules/money { dollars }
import ./words

pub view Invoice(bill: Bill, children: view()) {
  <section class="invoice paper" aria-label="The bill">
    <header>
      <div>
        <p class="eyebrow">"Invoice {bill.invoice}"</p>
        <h2>{bill.contractor}</h2>
      </div>
      <p class="total">{dollars(bill.total())}</p>
    </header>
    <dl class="facts">
      <div><dt>"Fault reported"</dt><dd>{locale.date(bill.reported)}</dd></div>
      <div><dt>"Work finished"</dt><dd>{locale.date(bill.finished)}</dd></div>
      if bill.tax > 0 {
        <div><dt>"Tax, spread below"</dt><dd>{dollars(bill.tax)}</dd></div>
      }
    </dl>
    children()
  </section>
}

pub view Charges(shares: [Share]) {
  <ul class="charges">
    for at, share in shares key at {
      <li class.covered={share.cover is not none}>
        <span class="item">{share.charge.item.label()}</span>
        <span class="amount number">{dollars(share.charge.amount)}</span>
        <small class="cover">
          if share.cover is none {
            <Icon name={icons.shield_off}/>
          } else {
            <Icon name={icons.shield_check}/>
          }
          {words.cover_note(share)}
        </small>
      </li>
    }
  </ul>
}
