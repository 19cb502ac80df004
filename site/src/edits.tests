import test_tabs { BrowserTab, css }
import ./testing/labs { three_bees }
import ./testing/shorthand { pattern }
import ./testing/steps { open_with, store, stored_notebook }

with test_tabs

// The paint is Orange, which no bee wears, so all of its fields can change.
table Form   | address: Str     | opener: Str {
  bee        | "/bees/1"        | ".pane .row > button:first-child"
  pattern    | "/patterns"      | ".tile:last-child button"
  paint      | "/paints"        | ".pot:nth-child(2) button"
  experiment | "/experiments/1" | ".heading button:first-child"
}

// Fields with the same `part` are saved together. Those with nothing to type are checkboxes.
table Field       | form: Form  | part: Str    | label: Str               | first: Str | second: Str {
  bee_name        | :bee        | "name"       | "Name"                   | "Eve"      | "Fay"
  notes           | :bee        | "notes"      | "Notes"                  | "Slow"     | "Shy"
  pattern_name    | :pattern    | "name"       | "Name"                   | "Fan"      | "Whirl"
  shape           | :pattern    | "figure"     | "Figure"                 | "vertical" | "falling"
  repeats         | :pattern    | "figure"     | "Repeats"                | "2"        | "7"
  paint_name      | :paint      | "name"       | "Name"                   | "Ruby"     | "Rust"
  letter          | :paint      | "letter"     | "Letter"                 | "X"        | "Z"
  color           | :paint      | "color"      | "Color"                  | "#aa0000"  | "#cc2200"
  lookalike       | :paint      | "lookalikes" | "Pink"                   | ""         | ""
  stock           | :paint      | "stock"      | "In stock for new marks" | ""         | ""
  experiment_name | :experiment | "name"       | "Name"                   | "Tilt"     | "Turn"
  question        | :experiment | "question"   | "Question"               | "Why?"     | "How?"
  trials          | :experiment | "design"     | "Trials for each bee"    | "5"        | "9"
  unseen          | :experiment | "design"     | "Checks"                 | ""         | ""
}

fn Field.is_checkbox(self) -> Bool { @first.is_empty() }

fn Field.shown_in(self, tab: BrowserTab) -> Text {
  if @is_checkbox() { "{tab.is_checked(@label)}" } else { tab.value(@label) }
}

// Changes the field and saves the form. It returns what the field showed.
fn Field.save_in(self, tab: BrowserTab, typed: Str) -> Text {
  if @is_checkbox() { tab.click(@label) } else { tab.type(@label, typed) }
  shown = @shown_in(tab)
  tab.click("Save")
  shown
}

// Two real tabs are slow, so the first save is made, put aside, and heard as another tab's.
fn edit_both(tab: BrowserTab, one: Field, other: Field) {
  opener = css(one.form.opener)
  before = stored_notebook(tab)
  tab.click(opener)
  saved_first = one.save_in(tab, one.first)
  after = stored_notebook(tab)
  store(tab, before)
  tab.click(opener)
  store(tab, after)
  saved_second = other.save_in(tab, other.second)

  if one.part == other.part and (one != other or saved_first != saved_second) {
    expect tab.has_text(css("dialog [role=alert]"), "another tab")
    expect other.shown_in(tab) == saved_second
    tab.click("Cancel")
    tab.click(opener)
  } else {
    tab.click(opener)
    expect other.shown_in(tab) == saved_second
  }

  expect one.shown_in(tab) == saved_first
  tab.click("Cancel")
  store(tab, before)
}

test "a form never undoes what another tab saved, and is refused only if they clash" {
  set_time_limit(5m)
  form = Form.all[each(0..Form.all.size)]
  var lab = three_bees()
  lab.save_pattern(5, pattern("Pinwheel", :pinwheel))
  tab = open_with(lab, form.address)
  fields = Field.all.filter(field => field.form == form)
  for one in fields {
    for other in fields { edit_both(tab, one, other) }
  }
}
