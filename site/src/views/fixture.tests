// What the page tests share. Their clock starts on March 1, 2027.
import json
import test_tabs { BrowserTab, css, open_tab }
import ../books { Books }
import ../rules/ledgers { Ledger }

// The letters on the disputed door's C-2.
pub const to_cole = "/?bill=3&letter=0"
pub const to_bolt = "/?bill=3&letter=1"
pub const to_apex = "/?bill=3&letter=2"

// Opens the page with this ledger saved, in place of the sample.
pub fn open_with(ledger: Ledger, address: Str = "/", browser: Str = "tab") -> BrowserTab {
  tab = open_tab("/", browser: browser)
  tab.store(:unsent, "books", saved_form(ledger))
  tab.visit(address)
  tab
}

// Another tab saves this ledger, and this one hasn't heard yet.
pub fn save_elsewhere(tab: BrowserTab, ledger: Ledger) {
  tab.store(:unsent, "books", saved_form(ledger), is_heard: false)
}

// The records as the browser has them.
pub fn saved_text(tab: BrowserTab) -> Text? { tab.stored(:unsent, "books") }

pub fn saved_ledger(tab: BrowserTab) -> Ledger {
  json.decode<Books>(saved_text(tab) else "").ledger
}

// Reads two columns of a list, and gives each row as "first: second".
pub fn paired_texts(tab: BrowserTab, first: Str, second: Str) -> List<Text> {
  (firsts, seconds) = (tab.texts(css(first)), tab.texts(css(second)))
  List.filled_by(firsts.size, at => "{firsts[at]}: {seconds[at]}")
}

// Types in each field, by its label.
pub fn fill_in(tab: BrowserTab, fields: [(Str, Str)]) {
  for (field, typed) in fields { tab.type(field, typed) }
}

// Fills in the open bill form, for work that was finished on the day of its report. `more` is typed
// last, so it can overrule that.
pub fn fill_in_bill(
  tab: BrowserTab,
  invoice: Str,
  contractor: Str,
  reported: Str,
  more: [(Str, Str)],
) {
  fill_in(tab, [
    ("Fault", "Motor hums"),
    ("Contractor", contractor),
    ("Invoice number", invoice),
    ("Reported on", reported),
    ("Finished on", reported),
  ])
  fill_in(tab, more)
}

// Opens a waiting bill from the queue, whose tickets don't show invoice numbers.
pub fn open_bill(tab: BrowserTab, invoice: Str) {
  entries = saved_ledger(tab).entries
  id = entries.keys().first_where(it => entries[it].bill.invoice == invoice)
    else panic("there's no such invoice")
  tab.click(css(".ticket[href$='?bill={id}']"))
}

// Opens a waiting bill, and returns the words on the button that follows the advice.
pub fn advice_on(tab: BrowserTab, invoice: Str) -> Text {
  open_bill(tab, invoice)
  tab.texts(css(".decision button")).join(", ")
}

// Returns the backup's text, and leaves the Records dialog open.
pub fn downloaded_backup(tab: BrowserTab) -> Text {
  before = tab.downloads().size
  tab.click("Records")
  tab.click("Download a backup")
  expect tab.downloads().size == before + 1
  tab.downloads()[before].text()
}

pub fn restore(tab: BrowserTab, backup: [u8]) {
  tab.click("Records")
  choose_file(tab, backup.utf8_lossy())
  tab.click("Replace them")
}

// The Records dialog has to be open.
pub fn choose_file(tab: BrowserTab, text: Str) {
  tab.add_file("backup.json", "application/json", text.bytes)
  tab.type(css("input[type=file]"), "backup.json")
}

// An earlier version's backup as this one writes it, which leaves out the empty lists of letters.
pub fn rewritten(backup: [u8]) -> Text { backup.utf8_lossy().trim().replace(`,"sent_to":[]`, "") }

fn saved_form(ledger: Ledger) -> Text { `{"ledger":` + json.encode(ledger) + "}" }
