import json
import test_tabs { BrowserTab, css, open_blank_tab, open_tab }
import ./notebook { Notebook }
import ./rules/marks { mark }
import ./rules/register { Register, three_experiments }

with test_tabs

// Opens the page on a register that the test has made.
pub fn open_with(lab: Register, address: Str) -> BrowserTab {
  tab = open_tab("/nowhere")
  tab.store(:local, notebook.storage_key, json.encode(Notebook { lab }))
  tab.visit(address)
  tab
}

pub fn days_ago(days: Int) -> Moment { Clock.now() - 24h * days }

// Ada (RWB), Bea (RGG) and Cleo (PCY) were marked two days ago, and have seen nothing. Study 0
// shows Rings and Spokes. Study 1 shows Checks and Dots, and has a control group. Study 2 shows
// Dots and Rising bars, and also rules out Rings. Each takes two trials.
pub fn three_bees() -> Register {
  var lab = three_experiments()
  for (code, name) in [("RWB", "Ada"), ("RGG", "Bea"), ("PCY", "Cleo")] {
    _ = lab.mark_bee(mark(code), name, days_ago(2))
  }

  lab
}

// The colors of the dots in a drawing: left, right and abdomen.
pub fn dots_in(tab: BrowserTab, drawing: Str) -> List<Text> {
  [3, 2, 1].map(
    from_end => tab.attribute(css("{drawing} .dot:nth-last-child({from_end})"), "fill")
      else "unseen"
  )
}

test "a first visit has the sample's bees" { expect open_tab("/bees").count(css("tbody tr")) == 16 }
