// Backing the records up, bringing them back, and starting over.
import browser
import icons { Icon }
import router
import uploads
import widgets/dialog
import widgets/toasts
import ../books { Books }
import ../forms/decision_form
import ../places { Section }

var is_open = false

pub view RecordsButton() {
  <button class="ghost tools" aria-label="Records" on.click={@is_open = true}>
    <Icon name={icons.database}/><span class="wide-only">"Records"</span>
  </button>
}

pub view RecordsDialog() {
  if not @is_open { return }
  <dialog.Dialog aria-label="Your records" on.close={@is_open = false}>
    <div class="stack">
      <h2>"Your records"</h2>
      <p>"They're kept in this browser and nowhere else, so download a backup now and then."</p>
      <div class="choices">
        <button class="primary" on.click={download_backup()}>"Download a backup"</button>
        <uploads.FileButton
          accept=".json"
          multiple={false}
          on.files={for file in value { restore(file) }}
        >
          "Restore a backup"
        </uploads.FileButton>
        <button on.click={await replace_with(books.empty_books(), "an empty ledger")}>
          "Erase everything"
        </button>
        <button on.click={await replace_with(books.sample_books(), "the sample")}>
          "Load the sample"
        </button>
      </div>
      <button class="ghost" on.click={@is_open = false}>"Close"</button>
    </div>
  </dialog.Dialog>
}

pub view RecordsNotice() {
  if books.is_unsaved {
    <p class="strip tools" role="alert">
      "Your latest changes couldn't be saved in this browser, whose storage may be full. "
      "Download a backup from Records before you close this tab."
    </p>
  } else if books.is_unreadable {
    <p class="strip tools" role="alert">
      "The records in this browser couldn't be read, so this is the sample, and it can't be changed. "
      "In Records, you can download them as they are, restore a backup or start afresh."
    </p>
  } else if books.is_sample {
    <p class="strip tools">
      "Each repair bill is checked against earlier work on the same part. This bank is made up, so try anything. "
      <button class="link" on.click={await replace_with(books.empty_books(), "an empty ledger")}>
        "Start your own records"
      </button>
    </p>
  }
}

fn download_backup() {
  // A backup is tried as it's made, while the records are still there to be corrected.
  claim any books.backup() returned text { books.read_backup(text, _) called }

  text = books.backup()
  Files.download(File([text], "warranty-backup-{books.today}.json"))
  found = books.read_backup(text, books.today) catch flaw {
    return warn("That backup can't be restored. {flaw} Correct that, and download another.")
  }

  if found is none {
    warn(
      "That file has the records that couldn't be read, so it needs mending before it's restored."
    )
  }
}

fn warn(message: Text) { toasts.show(message, kind: :warning, duration: 0s) }

action restore(file: File) {
  skip if running

  text = await Files.read_text(file)
  found = books.read_backup(text else "", books.today) catch flaw {
    return toasts.show("That backup can't be restored. {flaw} Nothing has changed.", kind: :error)
  }

  restored = found else return toasts.show(
    "That isn't a backup, or it's damaged. Nothing has changed.",
    kind: :error,
  )

  await replace_with(
    restored,
    "a backup of {restored.ledger.entries.size.with_noun("bill", "bills")}",
  )
}

fn replace_with(next: Books, what: Text) {
  question = "Replace your records with {what}?"
  detail = "Every machine, bill and letter that's here now will be erased."
  if await dialog.confirm(question, detail: detail, accept: "Replace them", is_destructive: true) {
    books.replace_all(next)
    decision_form.discard_drafts()
    @is_open = false
    router.replace(Section.queue.link())
  }
}
