// Who has to be written to about a decision, and what each of them is asked to bear.
import ./advice { Share }
import ./bills { Bill }
import ./decisions { Decision }
import ./money { Usd }

pub data Letter { to: Text, shares: List<Share> }

pub fn Letter.asked(self) -> Usd {
  claim result == @shares.sum(it => it.disputed)

  @shares.sum(share => share.disputed)
}

pub spec fn put_to(firm: Text, bill: Bill, shares: [Share]) -> Usd {
  shares.sum(it => if it.answerable(bill) == firm { it.disputed } else { 0 })
}

// What this firm's letter asks for, which is nothing if it has a notice or no letter.
pub fn asked_of(firm: Text, bill: Bill, decision: Decision) -> Usd {
  claim result == put_to(firm, bill, decision.shares)

  decision.shares.sum(it => if it.answerable(bill) == firm { it.disputed } else { 0 })
}

// The biller is always told of a dispute, even if it's all put to someone else.
pub fn letters_for(bill: Bill, decision: Decision) -> List<Letter> {
  // Every disputed charge is put to the contractor who answers for it, once, and to nobody else.
  claim every share in decision.shares {
    share.disputed == 0 or any letter in result { letter.shares.has(share) }
  }

  claim every letter in result {
    every share in letter.shares { share.disputed > 0 and share.answerable(bill) == letter.to }
  }

  claim every later in 0..result.size {
    every earlier in 0..later { result[earlier].to != result[later].to }
  }

  claim every letter in result {
    letter.shares == decision.shares
      .filter(it => it.disputed > 0)
      .filter(it => it.answerable(bill) == letter.to)
  }

  // What's settled against a firm is measured by just what its letter asks.
  claim every letter in result {
    letter.shares.sum(it => it.disputed) == put_to(letter.to, bill, decision.shares)
  }

  // Together, the letters ask for just what was disputed.
  claim result.sum(letter => letter.shares.sum(it => it.disputed))
    == decision.shares.sum(it => it.disputed)

  // The biller hears of any dispute, and nobody else is written to unless they're asked to pay.
  claim result.is_empty() == every share in decision.shares { share.disputed == 0 }
  claim result.is_empty() or result[0].to == bill.contractor
  claim every letter in result { letter.to == bill.contractor or not letter.shares.is_empty() }

  disputed = decision.shares.filter(share => share.disputed > 0)
  if disputed.is_empty() { return [] }
  letters = recipients(bill, disputed).map(to => {
    Letter { to, shares: disputed.filter(share => share.answerable(bill) == to) }
  })

  proof each_is_asked_once(letters, disputed, bill)
  letters
}

// Letters to different firms never count a share twice, so they add up to their firms' shares.
proof fn each_is_asked_once(letters: [Letter], shares: [Share], bill: Bill) {
  require every later in 0..letters.size {
    every earlier in 0..later { letters[earlier].to != letters[later].to }
  }

  require every letter in letters {
    letter.shares == shares.filter(it => it.answerable(bill) == letter.to)
  }

  claim letters.sum(letter => letter.shares.sum(it => it.disputed))
    == shares.sum(it => if is_written_to(letters, it.answerable(bill)) { it.disputed } else { 0 })

  if letters.last() is some(last) {
    others = letters[..letters.size - 1]
    each_is_asked_once(others, shares, bill)
  }
}

spec fn is_written_to(letters: [Letter], name: Text) -> Bool {
  any letter in letters { letter.to == name }
}

fn recipients(bill: Bill, disputed: [Share]) -> List<Text> {
  claim result.first() == bill.contractor
  claim every name in result {
    name == bill.contractor or any share in disputed { share.answerable(bill) == name }
  }

  claim every share in disputed { result.has(share.answerable(bill)) }
  claim every later in 0..result.size {
    every earlier in 0..later { result[earlier] != result[later] }
  }

  var names: List<Text> = [bill.contractor]
  for share in disputed {
    name = share.answerable(bill)
    if not names.has(name) { names.push(name) }
  }

  names
}
