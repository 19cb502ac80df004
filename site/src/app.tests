import json
import test_tabs { BrowserTab, css, open_blank_tab, open_tab }
import ./notebook { Notebook }
import ./rules/register { Register }

with test_tabs

// Opens the page on a register that the test has made.
pub fn open_with(lab: Register, address: Str) -> BrowserTab {
  tab = open_tab("/nowhere")
  tab.store(:local, notebook.storage_key, json.encode(Notebook { lab }))
  tab.visit(address)
  tab
}

test "a first visit has the sample's bees" { expect open_tab("/bees").count(css("tbody tr")) == 16 }
