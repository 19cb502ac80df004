// What a person does on the page, and reads from it, in the tests of several files.
import csv
import json
import test_tabs { BrowserTab, css, open_tab }
import ../notebook { Notebook }
import ./saves { Savable, text_of }

pub const poor_light = "Poor light: allow look-alike paints"

// Opens the page in a browser that has this saved.
pub fn open_with<T: Savable>(saved: T, address: Str) -> BrowserTab {
  tab = open_tab("/nowhere")
  store(tab, saved)
  tab.visit(address)
  tab
}

// The tab hears this as another tab's save.
pub fn store<T: Savable>(tab: BrowserTab, saved: T) {
  tab.store(:unsent, notebook.storage_key, text_of(saved))
}

pub fn stored_text(tab: BrowserTab) -> Text? { tab.stored(:unsent, notebook.storage_key) }

pub fn stored_notebook(tab: BrowserTab) -> Notebook {
  json.decode<Notebook>(stored_text(tab) else "")
}

// Closes the page, and opens it again after this many days.
pub fn days_later(tab: BrowserTab, days: Int, address: Str) -> BrowserTab {
  tab.close()
  test_tabs.wait(24h * days)
  open_tab(address)
}

// Logs a visit by keyboard. Key 1 or 2 is a choice, and 0 is none. If a station is named, this
// first goes to the bench and chooses it.
pub fn log_at_bench(tab: BrowserTab, code: Str, key: Str, at: Str? = none) {
  if at is some(station) {
    tab.visit("/")
    tab.click(station)
  }

  tab.type("Code", code)
  tab.press_in("Code", key)
}

// Chooses a newcomer's dots, in the dialog that's open.
pub fn paint(tab: BrowserTab, left: Str, right: Str, abdomen: Str) {
  tab.click("Left thorax: {left}")
  tab.click("Right thorax: {right}")
  tab.click("Abdomen: {abdomen}")
}

// Opens that dialog, chooses a mark and returns what's said about it.
pub fn assess(tab: BrowserTab, left: Str, right: Str, abdomen: Str) -> List<Text> {
  tab.visit("/bees")
  tab.click("Mark a newcomer")
  paint(tab, left, right, abdomen)
  tab.texts(css(".assessment p"))
}

// The colors of the dots in a drawing: left, right and abdomen.
pub fn dots_in(tab: BrowserTab, drawing: Str) -> List<Text> {
  [3, 2, 1].map(
    from_end => tab.attribute(css("{drawing} .dot:nth-last-child({from_end})"), "fill")
      else "unseen"
  )
}

pub fn search(tab: BrowserTab, words: Str) {
  tab.type("Search", words)
  test_tabs.wait(1s)
}

// The rows of a new download, without the header or the times.
pub fn downloaded_rows(tab: BrowserTab) -> List<Text> {
  tab.click("Download these as CSV")
  file = tab.downloads().last() else panic("one was just downloaded")
  csv.rows(file.text(), ',')[1..].map(cells => cells[2..].join(","))
}

pub fn set_wait(tab: BrowserTab, days: Int) {
  tab.visit("/settings")
  tab.type("Days", "{days}")
  tab.click("Save")
}

// This leaves the question about replacing the register unanswered.
pub fn open_backup<T: Savable>(tab: BrowserTab, backup: T) {
  tab.add_file("backup.json", "application/json", text_of(backup).bytes)
  tab.click("Open a backup")
  tab.type(css("input[type=file]"), "backup.json")
}

pub fn replace_by<T: Savable>(tab: BrowserTab, backup: T) {
  tab.click("Settings")
  open_backup(tab, backup)
  tab.click("Replace the register")
}

pub fn erase(tab: BrowserTab) {
  tab.click("Settings")
  tab.click("Erase the register")
  tab.click("Erase and start")
}

// How many marks Paints says are free.
pub fn free_marks(tab: BrowserTab) -> Text {
  tab.visit("/paints")
  tab.texts(css(".stats dt + dd"))[1]
}
