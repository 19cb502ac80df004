// Every visit, or those that one bee may have made.
import fields
import icons { Icon }
import locale
import extra/data_table { DataTable, Query }
import widgets/toasts
import ../app { Layout }
import ../bee_search
import ../downloads
import ../notebook
import ../parts/badges { EffectBadge }
import ../parts/mark_art { GlimpseTag }
import ../questions
import ../rules/bees { BeeId }
import ../rules/spreadsheet
import ../rules/visits { VisitId }
import ../words

data Row is fields.Fields {
  number: Int,
  at: Moment,
  code: Text,
  who: Text,
  // This stands in for `who` if the visit fit nobody. `who` stays blank, and so sorts last.
  if_unknown: Text,
  place: Text,
  choice: Text,
  effect: Text,
}

fn row_for(id: VisitId) -> Row {
  visit = notebook.lab.visits[id]
  Row {
    number: id + 1,
    at: visit.at,
    code: visit.sighting.glimpse.code(notebook.lab.paints),
    who: visit.candidates.map(words.bee).join(", "),
    if_unknown: if visit.candidates.is_empty() { words.visitor(visit) } else { "" },
    place: visit.sighting.experiment.map(words.experiment) else "Feeder",
    choice: visit.sighting.choice.map(words.pattern) else "",
    effect: visit.effect().label,
  }
}

view VisitLog(bee: Int? = none) at "/visits" in Layout {
  var query = Query {}

  live linked = notebook.lab.bee_ids().first_where(id => bee == bees.number(id))
  live wanted = bee_search.wanted(@query.search, linked: @linked)
  live rows = @wanted.rows(
    notebook.lab.visit_ids(),
    (id, her) => notebook.lab.visits[id].candidates.has(her),
    row_for,
  )
  live columns = [
    data_table.column("number", "No.", cell_class: "wide-only", searchable: false),
    data_table.column("at", "When"),
    data_table.column("code", "Seen"),
    bee_search.with_naming_words(data_table.column("who", "Bee", cell_class: "wrap", also_shows: [
      "if_unknown",
    ])),
    data_table.column("place", "Where", filter: true),
    data_table.column("choice", "Chose"),
    data_table.column("effect", "Counts as", filter: true),
    data_table.actions_column("Strike out or restore"),
  ]
  live table = data_table.table(
    @rows,
    found => "{found.id}",
    @columns,
    @query,
    default_sort: "-number",
    on.query: @query = value,
  )

  fn download() {
    ids = @table.matching_rows().map(found => found.id).sorted()
    downloads.offer(spreadsheet.of_visits(notebook.lab, ids), "visits.csv")
  }

  <title>"Visits · Marked Bee Register"</title>
  <header>
    <hgroup>
      <h1>"Visits"</h1>
      if @linked is some(id) {
        <p>
          "Those that may have been {words.bee(id)}'s. " <a href="/visits">"Show everyone's"</a>
        </p>
      } else {
        <p>
          "A trial that was logged wrongly can be struck out, and restored. No visit is ever deleted here."
        </p>
      }
    </hgroup>
    <button disabled={@table.total == 0} on.click={download()}>
      <Icon name={icons.download}/>"Download these as CSV"
    </button>
  </header>
  <DataTable table={@table} label="Visits" empty="No visit has been logged yet.">
    view cell(found, field) {
      row = found.row.value
      visit = notebook.lab.visits.get(found.id) else return
      match field {
        "number" => "{row.number}"
        "at" => "{locale.date_time(visit.at)}"
        "code" => <GlimpseTag glimpse={visit.sighting.glimpse}/>
        "who" => "{row.who}{row.if_unknown}"
        "place" => "{row.place}"
        "choice" => "{row.choice}"
        "effect" => <EffectBadge effect={visit.effect()}/>
        else => if visit.effect() == :trial {
          <button
            class="ghost small icon"
            data-tip="Strike out"
            aria-label="Strike out visit {row.number}"
            on.click={strike(found.id)}
          >
            <Icon name={icons.strikethrough}/>
          </button>
        } else if visit.effect() == :struck {
          <button
            class="ghost small icon"
            data-tip="Restore"
            aria-label="Restore visit {row.number}"
            on.click={restore_trial(found.id)}
          >
            <Icon name={icons.undo_2}/>
          </button>
        }
      }
    }
  </DataTable>
}

action strike(id: VisitId) {
  skip if running

  visit = copy notebook.lab.visits[id]
  question = "Strike out this trial by {words.visitor(visit)}?"
  detail = "It stays in the log and she has still seen the patterns, but it won't count as a trial."
  if not await questions.confirm(question, detail, "Strike it out", is_destructive: true) { return }

  // Meanwhile, another tab may have undone it and logged a different visit in its place.
  if notebook.lab.visits.get(id) == visit { notebook.strike(id) } else { questions.say_too_late() }
}

action restore_trial(id: VisitId) {
  skip if running

  visit = copy notebook.lab.visits[id]
  question = "Restore this trial by {words.visitor(visit)}?"
  detail = "It will count as a trial again, in its old place among hers."
  if not await questions.confirm(question, detail, "Restore it") { return }

  // Meanwhile, another tab may have restored it, and then undone it.
  if notebook.lab.visits.get(id) != visit { return questions.say_too_late() }
  notebook.restore_trial(id) catch refusal { toasts.show(words.refusal(refusal), kind: :error) }
}
