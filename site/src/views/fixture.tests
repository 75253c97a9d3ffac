// What the page tests share. Their clock starts on March 1, 2027.
import json
import test_tabs { BrowserTab, css, open_tab }
import ../rules/ledgers { Ledger }

// Opens the page with this ledger saved, in place of the sample.
pub fn open_with(ledger: Ledger, address: Str = "/", browser: Str = "tab") -> BrowserTab {
  tab = open_tab("/", browser: browser)
  tab.store(:unsent, "books", saved_form(ledger))
  tab.visit(address)
  tab
}

// Another tab saves this ledger, and this one hasn't heard yet.
pub fn save_elsewhere(tab: BrowserTab, ledger: Ledger) {
  tab.store(:unsent, "books", saved_form(ledger), is_heard: false)
}

// The Records dialog has to be open.
pub fn choose_file(tab: BrowserTab, text: Str) {
  tab.add_file("backup.json", "application/json", text.bytes)
  tab.type(css("input[type=file]"), "backup.json")
}

// An earlier version's backup as this one writes it, which leaves out the empty lists of letters.
pub fn rewritten(backup: [u8]) -> Text { backup.utf8_lossy().trim().replace(`,"sent_to":[]`, "") }

fn saved_form(ledger: Ledger) -> Text { `{"ledger":` + json.encode(ledger) + "}" }
