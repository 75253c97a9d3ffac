// A machine as it stands in its form.
import time { Date }
import ../rules/ledgers { Ledger }
import ../rules/machines { Kind, Machine }
import ../rules/money { Amount }
import ../rules/names
import ./drafts { GuaranteeDraft, Problem, keeps_terms, past_date, required_name }
import ./numbers { Typed }

// A new machine has no id yet.
pub data MachineDraft {
  id: Int? = none,
  name: Text = "",
  branch: Text = "",
  kind: Kind = :door,
  installed: Date? = none,
  installer: Text = "",
  guarantee: GuaranteeDraft = GuaranteeDraft {},
  price: Typed<Amount> = :blank,
}

pub fn MachineDraft.of(id: Int, machine: Machine) -> MachineDraft {
  MachineDraft {
    id,
    name: machine.name,
    branch: machine.branch,
    kind: machine.kind,
    installed: machine.installed,
    installer: machine.installer,
    guarantee: GuaranteeDraft.of(machine.guarantee),
    price: :number(machine.replacement_price),
  }
}

pub fn MachineDraft.finish(self, ledger: Ledger, today: Date) -> Machine {
  claim if succeeds { result.installed == @installed and result.installed <= today }

  // Nothing is saved without a number that was typed.
  claim if succeeds {
    @price == :number(result.replacement_price) and keeps_terms(@guarantee, result.guarantee)
  }

  machine = Machine {
    name: required_name(@name, "the machine's name"),
    branch: required_name(@branch, "its branch", known: names.branches(ledger, @id)),
    kind: @kind,
    installer: required_name(
      @installer,
      "who installed it",
      known: names.contractors(ledger, except_machine: @id),
    ),
    installed: past_date(@installed, "it was installed", today),
    guarantee: @guarantee.finish(),
    replacement_price: @price.finish() else 0,
  }

  if machine.replacement_price == 0 { fail Problem { message: "Enter the price of a new one." } }
  machine
}
