// Already Under Warranty: a queue of repair bills, each set beside its machine's history.
import icons { Icon }
import router
import site
import widgets/dialog
import widgets/toasts
import ./books
import ./forms/bill_form { BillForm }
import ./forms/decision_form
import ./forms/machine_form { MachineForm }
import ./forms/mark_replaced_form { MarkReplacedForm }
import ./forms/settlement_form { SettlementForm }
import ./places { Section }
import ./rules/entries { Entry }
import ./rules/money { dollars }
import ./views/bills_screen { BillsScreen }
import ./views/disputes_screen { DisputesScreen }
import ./views/letters_screen { LettersScreen }
import ./views/machines_screen { MachineScreen, MachinesScreen }
import ./views/queue_screen { QueueScreen }
import ./views/records { RecordsButton, RecordsDialog, RecordsNotice }
import ./views/replace_screen { ReplaceScreen }

// Nothing is erased unless the reviewer has said yes to a question that says what will be lost. The
// words are written out here, and not shared with the views, so that a slip there breaks a claim.
claim before books.replace_all(_) {
  dialog.confirm(
    detail: "Every machine, bill and letter that's here now will be erased.",
    accept: "Replace them",
  ) returned true
}

claim before books.remove_bill(_, bill) {
  dialog.confirm(
    title: "Delete invoice {bill.invoice}?",
    detail: "Its work and its guarantees will go from the machine's history too.",
    accept: "Delete it",
  ) returned true
}

claim before books.remove_machine(_, _) {
  dialog.confirm(title: "Delete this machine?", accept: "Delete it") returned true
}

claim before books.remove_settlement(_, entry, at) {
  dialog.confirm(title: removal_question(entry, at), accept: "Remove it") returned true
}

spec fn removal_question(entry: Entry, at: Int) -> Text {
  "Remove this settlement of {dollars(entry.settlements[at].amount)}?"
}

// The records are replaced only by a backup that passed its audit, the sample or an empty ledger.
claim before books.replace_all(next) {
  books.read_backup(_, _) returned some(next)
    or books.sample_books() returned next
    or books.empty_books() returned next
}

// These are the only ways to save, so no new one can go round the claims above unnoticed.
claim never uses Storage.set except [
  books.add_machine,
  books.revise_machine,
  books.remove_machine,
  books.mark_replaced,
  books.undo_replaced,
  books.add_bill,
  books.revise_bill,
  books.remove_bill,
  books.decide,
  books.reopen,
  books.mark_sent,
  books.correct_sent_day,
  books.mark_reminded,
  books.undo_reminder,
  books.settle,
  books.remove_settlement,
  books.set_bank,
  books.set_signer,
  books.replace_all,
]

// Without a yes to erasing them, nothing is saved over records that can't be read.
claim before Storage.set(_, _, _) {
  books.check_readable returned _
    or dialog.confirm(
      detail: "Every machine, bill and letter that's here now will be erased."
    ) returned true
}

const config = site.Config { base: "./" }

live has_unsaved_work = books.is_unsaved
  or bill_form.is_changed
  or machine_form.is_changed
  or mark_replaced_form.is_changed
  or settlement_form.is_changed
  or decision_form.has_drafts

view Page() {
  // The browser asks before a reload or a close. A move within the page loses nothing, so it goes
  // on.
  live leaving = router.hold_before_leaving(@has_unsaved_work, "Leave without saving?")

  task allow_moves {
    run while @leaving.is_held

    @leaving.go_on()
  }

  <div class="shell">
    <header>
      <a class="brand" href={Section.queue.link()}>
        <Icon name={icons.shield_check}/>"Already Under Warranty"
      </a>
      <nav>
        <NavLink section={:queue} count={books.queue.size}><Icon name={icons.inbox}/></NavLink>
        <NavLink section={:letters} count={letters_screen.unsent_count}>
          <Icon name={icons.mail}/>
        </NavLink>
        <NavLink section={:disputes} count={letters_screen.reminder_count}>
          <Icon name={icons.handshake}/>
        </NavLink>
        <NavLink section={:bills}><Icon name={icons.receipt_text}/></NavLink>
        <NavLink section={:machines}><Icon name={icons.air_vent}/></NavLink>
        <NavLink section={:replace}><Icon name={icons.scale}/></NavLink>
      </nav>
      <RecordsButton/>
    </header>
    <RecordsNotice/>
    match places.current {
      :top(:queue) | :bill(_) => <QueueScreen/>
      :top(:letters) | :letter(_, _) | :reminder(_, _) => <LettersScreen/>
      :top(:disputes) => <DisputesScreen/>
      :top(:bills) => <BillsScreen/>
      :top(:machines) => <MachinesScreen/>
      :machine(id) => <MachineScreen id={id}/>
      :top(:replace) => <ReplaceScreen/>
    }
    <BillForm/>
    <MachineForm/>
    <MarkReplacedForm/>
    <SettlementForm/>
    <RecordsDialog/>
    <dialog.ConfirmDialog/>
    <toasts.ToastList/>
  </div>
}

view NavLink(section: Section, count: Int = 0, children: view()) {
  <a
    href={section.link()}
    aria-label={section.label}
    aria-current={if places.section == section { "page" }}
  >
    children()
    {section.label}
    if count > 0 { <span class="badge">"{count}"</span> }
  </a>
}
