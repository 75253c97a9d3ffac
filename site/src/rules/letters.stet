// Who has to be written to about a decision, and what each of them is asked to bear.
import ./advice { Share }
import ./bills { Bill }
import ./decisions { Decision }
import ./money { Usd }

pub data Letter { to: Text, shares: List<Share> }

pub fn Letter.asked(self) -> Usd { @shares.sum(share => share.disputed) }

// The biller is always told of a dispute, even if it's all put to someone else.
pub fn letters_for(bill: Bill, decision: Decision) -> List<Letter> {
  // Every disputed charge is put to the contractor who answers for it, once, and to nobody else.
  claim every share in decision.shares {
    share.disputed == 0 or any letter in result { letter.shares.has(share) }
  }

  claim every letter in result {
    every share in letter.shares { share.disputed > 0 and share.answerable(bill) == letter.to }
  }

  claim every later in 0..result.size {
    every earlier in 0..later { result[earlier].to != result[later].to }
  }

  disputed = decision.shares.filter(share => share.disputed > 0)
  if disputed.is_empty() { return [] }
  recipients(bill, disputed).map(to => {
    Letter { to, shares: disputed.filter(share => share.answerable(bill) == to) }
  })
}

fn recipients(bill: Bill, disputed: [Share]) -> List<Text> {
  claim every share in disputed { result.has(share.answerable(bill)) }
  claim every later in 0..result.size {
    every earlier in 0..later { result[earlier] != result[later] }
  }

  var names: List<Text> = [bill.contractor]
  for share in disputed {
    name = share.answerable(bill)
    if not names.has(name) { names.push(name) }
  }

  names
}
