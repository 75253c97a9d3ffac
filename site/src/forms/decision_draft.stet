// A decision as it stands in its form.
import ../rules/advice { Share, Verdict, advised_verdict }
import ../rules/bills { Bill, Charge }
import ../rules/coverage { Gist }
import ../rules/decisions { Choice }
import ../rules/money { Usd }
import ./numbers { Typed, is_saved_as }

// What a draft was made from. It has just the gist of each charge's cover, which is what outdates a
// decision too, so that a correction which changes nobody's guarantee wipes no amounts.
pub data Basis { verdict: Verdict, covers: List<(Charge, Gist?)> }

pub data DecisionDraft { basis: Basis, verdict: Verdict, amounts: List<Typed<Usd>>, reason: Text }

// It starts from the advice.
pub fn DecisionDraft.of(bill: Bill, advised: [Share]) -> DecisionDraft {
  verdict = advised_verdict(bill, advised)
  amounts = advised.map(share => Typed.number(share.disputed))
  covers = advised.map(share => (share.charge, share.cover?.gist()))
  DecisionDraft { basis: Basis { verdict, covers }, verdict, amounts, reason: "" }
}

// A draft is stale once its basis has changed, and then only its reason is kept.
pub fn DecisionDraft.resume(kept: DecisionDraft?, fresh: DecisionDraft) -> DecisionDraft {
  draft = kept else return fresh
  if draft.basis == fresh.basis { draft } else { DecisionDraft { ..fresh, reason: draft.reason } }
}

// Only a split has amounts, and one that's left blank disputes nothing.
pub fn DecisionDraft.finish(self) -> Choice {
  claim if succeeds and @verdict == :split {
    result is :split(disputed)
      and disputed.size == @amounts.size
      and every at in 0..disputed.size { is_saved_as(@amounts[at], disputed[at], 0) }
  }

  if @verdict != :split { return choice_for(@verdict, []) }
  :split(@amounts.map(amount => amount.finish() else 0))
}

pub fn choice_for(verdict: Verdict, amounts: [Usd]) -> Choice {
  match verdict {
    :pay => :pay
    :split => :split(amounts)
    :repeat => :repeat
  }
}
