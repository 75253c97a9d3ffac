// What the page tests share. Their clock starts on March 1, 2027.
import json
import test_tabs { BrowserTab, open_tab }
import ../rules/ledgers { Ledger }

// Opens the page with this ledger saved, in place of the sample.
pub fn open_with(ledger: Ledger, address: Str = "/") -> BrowserTab {
  tab = open_tab("/")
  tab.store(:unsent, "books", `{"ledger":` + json.encode(ledger) + "}")
  tab.visit(address)
  tab
}
