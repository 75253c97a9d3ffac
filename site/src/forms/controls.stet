// The dialog and the fields that the forms share.
import text_search
import widgets/combobox { Combobox }
import widgets/dialog
import ../rules/guarantees { Unit }
import ../rules/money { Amount }
import ./drafts { GuaranteeDraft, TermDraft }

const most_suggestions = 50

// It asks before throwing away what has been typed.
pub view FormDialog(
  title: Str,
  is_changed: Bool,
  problem: Text?,
  on.save,
  on.close,
  children: view(),
) {
  action leave() {
    skip if running

    if is_changed {
      question = "Discard what you've entered?"
      if not await dialog.confirm(question, accept: "Discard", decline: "Keep editing") { return }
    }

    await on.close()
  }

  <dialog.AlertDialog class="editor" aria-label={title} on.close={leave()}>
    <form on.submit={on.save()}>
      <h2>{title}</h2>
      children()
      if problem is some(message) { <p class="alert danger" role="alert">{message}</p> }
      <footer>
        <button type="button" on.click={leave()}>"Cancel"</button>
        <button class="primary">"Save"</button>
      </footer>
    </form>
  </dialog.AlertDialog>
}

// A text field that suggests the names which are already on record.
pub view NameField(label: Str, edit text: Text, known: [Text]) {
  live matches = known.filter(name => text_search.contains(name, @text)).sorted()

  <label class="name">
    {label}
    <Combobox
      aria-label={label}
      text={@text}
      options={@matches[..min(@matches.size, most_suggestions)]}
      no_options=""
      on.input={@text = value}
      on.pick={@text = value}
    >
      view row(name) { {name} }
    </Combobox>
  </label>
}

pub view MoneyField(label: Str, edit amount: Amount?) {
  <label>"{label} ($)" <input inputmode="decimal" placeholder="0.00" value={edit @amount}/></label>
}

pub view GuaranteeFields(edit guarantee: GuaranteeDraft) {
  <TermField label="Materials guarantee" term={edit @guarantee.materials}/>
  <TermField label="Labor guarantee" term={edit @guarantee.labor}/>
}

view TermField(label: Str, edit term: TermDraft) {
  <div class="term">
    <label>{label} <input inputmode="numeric" placeholder="None" value={edit @term.count}/></label>
    <select aria-label="{label} unit" value={edit @term.unit}>
      for unit in Unit.all { <option value={unit.name}>{unit.name}</option> }
    </select>
  </div>
}
