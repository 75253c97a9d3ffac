// The form in which a waiting bill is paid, split or returned.
import router
import ../books
import ../places
import ../rules/advice { Share, Verdict, advised_shares }
import ../rules/bills { Bill }
import ../rules/decisions { Objection, divide, needs_reason }
import ../rules/history { History }
import ../rules/money { dollars }
import ../rules/refusals { Refusal }
import ../views/invoice { Balance, Charges }
import ../views/refusal_toast { show_refusal }
import ./controls { NumberField }
import ./decision_draft { DecisionDraft, choice_for }
import ./drafts { Problem }
import ./numbers { read_dollars }

table action_name(verdict: Verdict) -> Str {
  :pay    => "Pay"
  :split  => "Split"
  :repeat => "Return"
}

// Each draft that has been touched, by its bill's id, so that it outlasts a look at another screen.
var drafts = Map<Int, DecisionDraft>()

pub live has_drafts = @drafts.any((id, _) => books.queue.has(id))

pub fn discard_drafts() { @drafts.clear() }

// The fields start over at any correction to the biller or the advice, even one that leaves the
// draft good, since a refusal that they show was of the bill as it stood. The draft outlasts them,
// and DecisionDraft.resume alone says whether it's stale.
pub view DecisionForm(id: Int, bill: Bill, history: History) {
  live advised = advised_shares(bill, history)

  <DecisionFields
    key={(bill.contractor, @advised)}
    id={id}
    bill={bill}
    history={history}
    advised={@advised}
  />
}

view DecisionFields(id: Int, bill: Bill, history: History, advised: List<Share>) {
  live fresh = DecisionDraft.of(bill, advised)
  var draft = DecisionDraft.resume(@drafts.get(id), @fresh)
  var problem: Text? = none
  live so_far = @draft.amounts.map(amount => amount.so_far() else 0)
  live shares = divide(bill, history, choice_for(@draft.verdict, @so_far))

  task keep_draft {
    restart on @draft

    if @draft == @fresh { _ = @drafts.swap_remove(id) } else { @drafts[id] = @draft }
  }

  // The form can stay on the screen while the records are replaced.
  task follow_discard {
    run while not @drafts.has(id)

    @draft = @fresh
  }

  fn submit() {
    // This keeps the bill on the screen, so that a second click can't decide the next one.
    router.replace(places.bill_link(id))
    books.decide(id, bill, advised, @draft.finish(), @draft.reason) catch refusal {
      // Another tab's change redraws this form, so that's told in a toast.
      match refusal {
        Problem(mistake) => @problem = mistake.message
        Objection(objection) => @problem = objection.message
        Refusal(change) => show_refusal(change)
      }

      return
    }

    _ = @drafts.swap_remove(id)
    if not books.queue.is_empty() { Window.focus("next-bill") }
  }

  <form class="decision" on.submit={submit()} on.input={@problem = none}>
    <div class="verdicts" role="radiogroup" aria-label="Decision">
      for option in Verdict.all {
        <label class="verdict-{option.name}">
          <input
            type="radio"
            name="verdict"
            checked={@draft.verdict == option}
            on.change={@draft.verdict = option}
          />
          {action_name(option)}
        </label>
      }
    </div>
    <Charges shares={advised}>
      view dispute(at, share) {
        if @draft.verdict == :split {
          <label class="dispute">
            "Dispute $"
            // allow(old-index): A bill's charges never move, and the field writes at once.
            <NumberField
              inputmode="decimal"
              aria-label="Dispute from {share.charge.item.label()}"
              is_out_of_range={not (0 <= @so_far[at] <= share.charge.amount)}
              placeholder="0.00"
              typed={edit @draft.amounts[at]}
              reader={read_dollars}
            />
          </label>
        }
      }
    </Charges>
    if @shares is some(divided) {
      <Balance paid={divided.sum(it => it.paid())} disputed={divided.sum(it => it.disputed)}/>
      <Reason
        text={edit @draft.reason}
        verdict={@draft.verdict}
        biller={bill.contractor}
        is_needed={needs_reason(divided)}
      />
      if @problem is some(message) { <p class="alert danger" role="alert">{message}</p> }
      <button class="primary">{button_text(@draft.verdict, divided)}</button>
    } else {
      <p class="alert danger" role="alert">{Objection.out_of_range.message}</p>
    }
  </form>
}

view Reason(edit text: Text, verdict: Verdict, biller: Str, is_needed: Bool) {
  live hint = if is_needed { "Needed, since no guarantee backs all of this" } else { "Optional" }

  <label>
    "Reason"
    <textarea rows="1" placeholder={@hint} aria-describedby="readers" value={edit @text}></textarea>
  </label>
  <small id="readers" class="readers muted">
    if verdict == :pay {
      "Nobody else will read this. It's only for your own records."
    } else {
      "This goes to {biller}, and to no other firm."
    }
  </small>
}

fn button_text(verdict: Verdict, shares: [Share]) -> Text {
  paid = dollars(shares.sum(share => share.paid()))
  disputed = dollars(shares.sum(share => share.disputed))
  match verdict {
    :pay => "Pay {paid}"
    :split => "Pay {paid} and dispute {disputed}"
    :repeat => "Return all {disputed}"
  }
}
