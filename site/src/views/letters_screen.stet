// The dispute letters, to read, print and tick off as sent.
import browser
import icons { Icon }
import router
import time { Date }
import widgets/toasts
import ../books
import ../forms/settlement_form
import ../places
import ../rules/envelopes { Envelope, in_sending_order }
import ../rules/machines { Machine }
import ../rules/money { dollars }
import ./chasing { ReminderTick, Reminders, SentDay }
import ./letter_wording { Wording }
import ./refusal_toast { show_refusal }
import ./settling { EndingTag, LetterDispute }
import ./signature { SignatureFields }

live envelopes = in_sending_order(books.envelopes)
pub live unsent_count = books.envelopes.count(envelope => envelope.is_to_send())
pub live reminder_count = books.envelopes.count(envelope => envelope.is_reminder_due)

live opened = match places.current {
  :letter(id, number) | :reminder(id, number) =>
    @envelopes.first_where(it => it.bill_id == id and it.number == number)
  else => @envelopes.first()
}

pub view LettersScreen() {
  <title>"Letters · Already Under Warranty"</title>
  <main class="desk">
    <aside class="tray" aria-label="Letters">
      <h2>"{@unsent_count.with_noun("letter", "letters")} to send"</h2>
      <ol>
        for envelope in @envelopes key (envelope.bill_id, envelope.number) {
          <li><Ticket envelope={envelope}/></li>
        }
      </ol>
    </aside>
    if @opened is some(envelope) {
      <OpenEnvelope key={(envelope.bill_id, envelope.number)} envelope={envelope}/>
    } else {
      <div class="empty">
        <Icon name={icons.mail}/>
        <h1>"No letter to show"</h1>
        <p>"Split or return a bill, and its letters are written here."</p>
      </div>
    }
  </main>
}

view Ticket(envelope: Envelope) {
  <a
    class="ticket"
    href={places.letter_link(envelope.bill_id, envelope.number)}
    aria-current={if @opened == envelope { "true" }}
  >
    <strong>{envelope.letter.to}</strong>
    <small>"{envelope.bill.invoice} · {envelope.bill.fault}"</small>
    if envelope.tally.ending() is some(ending) {
      <EndingTag ending={ending}/>
    } else if envelope.is_reminder_due {
      <span class="tag tone-bad">"Reminder due"</span>
    } else if envelope.mailing is not none {
      <span class="tag">"Sent"</span>
    } else if not envelope.is_needed {
      <span class="tag">"Not needed"</span>
    } else {
      <span class="tag tone-caution">"To send"</span>
    }
    <span class="number">
      if envelope.letter.shares.is_empty() {
        "Notice only"
      } else {
        {dollars(envelope.letter.asked())}
      }
    </span>
  </a>
}

view OpenEnvelope(envelope: Envelope) {
  live machine = books.ledger.machines[envelope.bill.machine_id]
  live is_reminder = places.current is :reminder(_, _) and envelope.has_reminder(books.today)

  if @is_reminder and envelope.sent() is some(sent) {
    <OpenReminder envelope={envelope} machine={@machine} sent={sent}/>
  } else {
    <OpenLetter envelope={envelope} machine={@machine}/>
  }
}

view OpenLetter(envelope: Envelope, machine: Machine) {
  live words = Wording(envelope.letter, envelope.bill, envelope.decision, machine)

  <SheetWithTools
    envelope={envelope}
    words={@words}
    file_name="{envelope.bill.invoice} to {envelope.letter.to}.txt"
  >
    view above() {
      if envelope.has_reminder(books.today) {
        <p class="alert chase" class.warning={envelope.is_reminder_due}>
          <span>
            if envelope.is_reminder_due {
              "A reminder is due. "
            } else {
              "You sent a reminder today. "
            }
            <a href={places.reminder_link(envelope.bill_id, envelope.number)}>
              "Open the reminder"
            </a>
          </span>
        </p>
      }
    }
    view tick() {
      <label>
        <input
          type="checkbox"
          checked={envelope.mailing is not none}
          on.change={mark_sent(envelope, checked)}
        />
        "I've sent this letter"
      </label>
      if envelope.mailing is some(mailing) {
        <SentDay key={mailing.sent} envelope={envelope} sent={mailing.sent}/>
        <Reminders envelope={envelope} days={mailing.reminders}/>
      }
    }
  </SheetWithTools>
}

// `sent` is the day that the letter itself went out.
view OpenReminder(envelope: Envelope, machine: Machine, sent: Date) {
  live words = Wording.reminder(
    envelope.letter, envelope.bill, machine, sent, envelope.tally.open, books.today,
  )

  <SheetWithTools
    envelope={envelope}
    words={@words}
    file_name="{envelope.bill.invoice} reminder to {envelope.letter.to}.txt"
  >
    view above() {
      <p class="alert chase">
        <a href={places.letter_link(envelope.bill_id, envelope.number)}>"Back to the letter"</a>
      </p>
    }
    view tick() { <ReminderTick envelope={envelope}/> }
  </SheetWithTools>
}

// What a letter and its reminder share. `above` links each to the other, and `tick` marks it as
// sent.
view SheetWithTools(
  envelope: Envelope,
  words: Wording,
  file_name: Text,
  above: view(),
  tick: view(),
) {
  live text = words.plain_text(books.sender.signature())

  <div class="open-letter">
    if books.ledger.is_outdated(envelope.bill, envelope.decision) {
      <p class="alert warning outdated">
        <span>
          "A rule or this machine's history has changed since the decision, so this letter may be wrong. "
          <a href={places.bill_link(envelope.bill_id)}>"Reopen the bill"</a>
          " to judge it again."
        </span>
      </p>
    }
    above()
    <Sheet words={words}/>
    <div class="tools">
      <button class="primary" on.click={Window.print()}><Icon name={icons.printer}/>"Print"</button>
      <button on.click={await copy_letter(@text)}>
        <Icon name={icons.clipboard}/>"Copy the text"
      </button>
      <button on.click={Files.download(File([@text], file_name))}>
        <Icon name={icons.download}/>"Download"
      </button>
      tick()
      if envelope.tally.asked > 0 and books.ledger.entries.get(envelope.bill_id) is some(entry) {
        <LetterDispute
          id={envelope.bill_id}
          entry={entry}
          firm={envelope.letter.to}
          on.record={record_settlement(envelope)}
        />
      }
      <hr/>
      <SignatureFields/>
    </div>
  </div>
}

view Sheet(words: Wording) {
  <article class="letter paper">
    <header>
      <b>{books.sender.bank}</b>
      <span class="eyebrow">"Branch upkeep"</span>
    </header>
    <p>{words.date}</p>
    <h1>{words.subject}</h1>
    <p>"Dear {words.to},"</p>
    for at, paragraph in words.opening key at { <p>{paragraph}</p> }
    if not words.points.is_empty() {
      <ul>
        for at, point in words.points key at {
          <li>
            <b>{point.item}</b><b class="amount">{point.amount}</b><span>{point.grounds}</span>
          </li>
        }
      </ul>
    }
    for at, paragraph in words.closing key at { <p>{paragraph}</p> }
    <p>"Sincerely,"</p>
    <p class="signature">{books.sender.signature().join("\n")}</p>
  </article>
}

fn copy_letter(text: Text) {
  if await Clipboard.write(text) {
    toasts.show("Copied the letter.", kind: :success)
  } else {
    toasts.show("This browser wouldn't copy it. Download it instead.", kind: :error)
  }
}

// For a letter that may be about to move in the list, whose own address keeps it open.
fn keep_open(envelope: Envelope) {
  if places.current is not :top(_) { return }
  router.replace(places.letter_link(envelope.bill_id, envelope.number))
}

fn record_settlement(envelope: Envelope) {
  keep_open(envelope)
  settlement_form.open(envelope)
}

fn mark_sent(envelope: Envelope, is_sent: Bool) {
  keep_open(envelope)
  books.mark_sent(envelope.bill_id, envelope.decision, envelope.letter.to, is_sent) catch refusal {
    show_refusal(refusal)
  }
}
