// What the page tests share. Their clock starts on March 1, 2027.
import json
import test_tabs { BrowserTab, css, open_tab }
import ../books { Books }
import ../rules/ledgers { Ledger }

// Opens the page with this ledger saved, in place of the sample.
pub fn open_with(ledger: Ledger, address: Str = "/", browser: Str = "tab") -> BrowserTab {
  tab = open_tab("/", browser: browser)
  tab.store(:unsent, "books", saved_form(ledger))
  tab.visit(address)
  tab
}

// Another tab saves this ledger, and this one hasn't heard yet.
pub fn save_elsewhere(tab: BrowserTab, ledger: Ledger) {
  tab.store(:unsent, "books", saved_form(ledger), is_heard: false)
}

// The records as the browser has them.
pub fn saved_text(tab: BrowserTab) -> Text? { tab.stored(:unsent, "books") }

pub fn saved_ledger(tab: BrowserTab) -> Ledger {
  json.decode<Books>(saved_text(tab) else "").ledger
}

// Opens a waiting bill from the queue, whose tickets don't show invoice numbers.
pub fn open_bill(tab: BrowserTab, invoice: Str) {
  entries = saved_ledger(tab).entries
  id = entries.keys().first_where(it => entries[it].bill.invoice == invoice)
    else panic("there's no such invoice")
  tab.click(css(".ticket[href$='?bill={id}']"))
}

// Opens a waiting bill, and returns the words on the button that follows the advice.
pub fn advice_on(tab: BrowserTab, invoice: Str) -> Text {
  open_bill(tab, invoice)
  tab.texts(css(".decision button")).join(", ")
}

// The Records dialog has to be open.
pub fn choose_file(tab: BrowserTab, text: Str) {
  tab.add_file("backup.json", "application/json", text.bytes)
  tab.type(css("input[type=file]"), "backup.json")
}

// An earlier version's backup as this one writes it, which leaves out the empty lists of letters.
pub fn rewritten(backup: [u8]) -> Text { backup.utf8_lossy().trim().replace(`,"sent_to":[]`, "") }

fn saved_form(ledger: Ledger) -> Text { `{"ledger":` + json.encode(ledger) + "}" }
