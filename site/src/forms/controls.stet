// The dialog and the fields that the forms share.
import browser
import text_search
import widgets/combobox { Combobox }
import widgets/dialog
import ../rules/guarantees { Unit }
import ../rules/money { Amount }
import ./drafts { GuaranteeDraft, TermDraft }
import ./editing { Editing }
import ./numbers { DecimalMark, Typed, read_amount, read_count }

const most_suggestions = 50

var decimal_mark = browsers_mark()

// `locale` goes by the page's language, but people type numbers in their own.
fn browsers_mark() -> DecimalMark {
  format = NumberFormat(navigator.language) catch _ { return :point }
  if format.format(1.5).has(',') { :comma } else { :point }
}

// It asks before throwing away what has been typed.
pub view FormDialog<Subject: Copy + Equal + Owned, Draft: Copy + Equal + Owned>(
  title: Str,
  edit form: Editing<Subject, Draft>,
  on.save,
  children: view(),
) {
  action leave() {
    skip if running

    if @form.is_changed() {
      question = "Discard what you've entered?"
      if not await dialog.confirm(question, accept: "Discard", decline: "Keep editing") { return }
    }

    @form.close()
  }

  <dialog.AlertDialog class="editor" aria-label={title} on.close={leave()}>
    <form on.submit={on.save()}>
      <h2>{title}</h2>
      children()
      if @form.problem is some(message) { <p class="alert danger" role="alert">{message}</p> }
      <footer>
        <button type="button" on.click={leave()}>"Cancel"</button>
        <button class="primary">"Save"</button>
      </footer>
    </form>
  </dialog.AlertDialog>
}

// A text field that suggests the names which are already on record.
pub view NameField(label: Str, edit text: Text, known: [Text]) {
  live matches = known.filter(name => text_search.contains(name, @text)).sorted()

  <label class="name">
    {label}
    <Combobox
      aria-label={label}
      text={@text}
      options={@matches[..min(@matches.size, most_suggestions)]}
      no_options=""
      on.input={@text = value}
      on.pick={@text = value}
    >
      view row(name) { {name} }
    </Combobox>
  </label>
}

// Use this for every number. A field that's tied straight to one drops any text that it can't read.
pub view NumberField<T: Copy + Equal + Owned + Shown>(
  edit typed: Typed<T>,
  reader: fn(Str, DecimalMark) -> Typed<T>,
  is_out_of_range: Bool = false,
  ...input,
) {
  // A number keeps the spelling that it was typed in, until something else changes it.
  var spelling = ""
  live text = match @typed {
    _ if reader(@spelling, @decimal_mark) == @typed => @spelling
    :blank => ""
    :number(number) => "{number}"
    :unreadable(kept, _) => kept
  }

  <input
    ...
    value={@text}
    aria-invalid={is_out_of_range or @typed is :unreadable(_, _)}
    on.input={(@spelling, @typed) = (value, reader(value, @decimal_mark))}
  />
}

pub view MoneyField(label: Str, edit amount: Typed<Amount>) {
  <label>
    "{label} ($)"
    <NumberField inputmode="decimal" placeholder="0.00" typed={edit @amount} reader={read_amount}/>
  </label>
}

pub view GuaranteeFields(edit guarantee: GuaranteeDraft) {
  <TermField label="Materials guarantee" term={edit @guarantee.materials}/>
  <TermField label="Labor guarantee" term={edit @guarantee.labor}/>
}

view TermField(label: Str, edit term: TermDraft) {
  <div class="term">
    <label>
      {label}
      <NumberField
        inputmode="numeric"
        placeholder="None"
        typed={edit @term.count}
        reader={read_count}
      />
    </label>
    <select aria-label="{label} unit" value={edit @term.unit}>
      for unit in Unit.all { <option value={unit.name}>{unit.name}</option> }
    </select>
  </div>
}
