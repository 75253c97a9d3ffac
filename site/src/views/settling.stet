// Where a bill's disputes stand, and the settlements that brought them there.
import icons { Icon }
import locale
import widgets/dialog
import ../books
import ../rules/decisions { Decision }
import ../rules/entries { Entry }
import ../rules/letters { letters_for }
import ../rules/money { dollars }
import ../rules/settlements { Ending, Tally }
import ./refusal_toast { show_refusal }

table tone(ending: Ending) -> Literal {
  :won     => "tone-good"
  :settled => "tone-caution"
  :lost    => "tone-bad"
}

pub view EndingTag(ending: Ending) {
  <span class="tag ending {tone(ending)}">{ending.label}</span>
}

// One dispute, to go beside its letter.
pub view LetterDispute(id: Int, entry: Entry, firm: Text, on.record) {
  live tally = entry.tally(firm)

  <section class="disputes paper" aria-label="The dispute">
    <DisputeTally title="Dispute" tally={@tally}/>
    <Settlements id={id} entry={entry} firm={firm}/>
    if @tally.open > 0 {
      <button on.click={on.record()}><Icon name={icons.handshake}/>"Record a settlement"</button>
    }
  </section>
}

// Every dispute on a bill.
pub view BillDisputes(id: Int, entry: Entry, decision: Decision) {
  if decision.disputed() == 0 and entry.settlements.is_empty() { return }

  <section class="disputes paper" aria-label="Disputes on this bill">
    for letter in letters_for(entry.bill, decision) key letter.to {
      if letter.asked() == 0 { continue }
      <DisputeTally title="Dispute with {letter.to}" tally={entry.tally(letter.to)}/>
    }
    <Settlements id={id} entry={entry}/>
  </section>
}

view DisputeTally(title: Str, tally: Tally) {
  <div class="dispute-tally">
    <h2>{title}</h2>
    if tally.ending() is some(ending) { <EndingTag ending={ending}/> }
    <dl class="tally">
      <div><dt>"Asked"</dt><dd>{dollars(tally.asked)}</dd></div>
      <div><dt>"Recovered"</dt><dd>{dollars(tally.recovered)}</dd></div>
      <div><dt>"Conceded"</dt><dd>{dollars(tally.conceded)}</dd></div>
      <div><dt>"Open"</dt><dd>{dollars(tally.open)}</dd></div>
    </dl>
  </div>
}

// With no `firm`, this lists all those on the bill.
view Settlements(id: Int, entry: Entry, firm: Text? = none) {
  <ol class="settlements">
    for at, settlement in entry.settlements key at {
      if firm is not none and firm != settlement.firm { continue }
      amount = dollars(settlement.amount)
      what = match settlement.kind {
        :recovered => "{amount} recovered from {settlement.firm}"
        :conceded => "{amount} conceded to {settlement.firm}"
      }
      <li>
        <div>
          <b>{what}</b>
          <small class="muted">{locale.date(settlement.day)}</small>
          if settlement.kind == :conceded {
            <small>"The bank must pay {entry.bill.contractor} {amount}."</small>
          }
          if not settlement.note.is_empty() { <small class="note">{settlement.note}</small> }
        </div>
        <button
          class="ghost icon tools"
          aria-label="Remove {what}"
          on.click={remove(id, entry, at)}
        >
          <Icon name={icons.trash}/>
        </button>
      </li>
    }
  </ol>
}

action remove(id: Int, entry: Entry, at: Int) {
  skip if running

  question = "Remove this settlement of {dollars(entry.settlements[at].amount)}?"
  detail = "That much will be open again."
  if not await dialog.confirm(question, detail: detail, accept: "Remove it", is_destructive: true) {
    return
  }

  books.remove_settlement(id, entry, at) catch refusal { show_refusal(refusal) }
}
