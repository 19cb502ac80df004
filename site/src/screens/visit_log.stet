// Every visit, or those that one bee may have made.
import fields
import icons { Icon }
import locale
import extra/data_table { DataTable, Query }
import widgets/toasts
import ../app { Layout }
import ../bee_search
import ../downloads
import ../notebook
import ../parts/mark_art { GlimpseTag }
import ../parts/visit_list { EffectBadge }
import ../questions
import ../rules/bees { BeeId }
import ../rules/spreadsheet
import ../rules/visits { VisitId }
import ../words

data Row is fields.Fields {
  id: VisitId,
  number: Int,
  at: Moment,
  code: Text,
  who: Text,
  place: Text,
  choice: Text,
  effect: Text,
  // More words that the search should find it by.
  also_known_as: Text,
}

fn row_for(id: VisitId, named_as: Str) -> Row {
  visit = notebook.lab.visits[id]
  Row {
    id,
    number: id + 1,
    at: visit.at,
    code: visit.sighting.glimpse.code(notebook.lab.paints),
    who: visit.candidates.map(words.bee).join(", "),
    place: visit.sighting.experiment.map(words.experiment) else "Feeder",
    choice: visit.sighting.choice.map(words.pattern) else "",
    effect: visit.effect().label,
    also_known_as: if visit.candidates.is_empty() { words.visitor(visit) } else { named_as },
  }
}

view VisitLog(bee: Int? = none) at "/visits" in Layout {
  var query = Query {}

  live named = bee_search.named_in(@query.search)
  live only = notebook.lab.bee_ids().first_where(id => bee == bees.number(id))
  live rows = visits_by(@only)
    .filter(id => @named.are_among(notebook.lab.visits[id].candidates))
    .map(id => row_for(id, @named.words))
  live columns = [
    data_table.column("number", "No.", cell_class: "wide-only", searchable: false),
    data_table.column("at", "When"),
    data_table.column("code", "Seen"),
    data_table.column("who", "Bee", cell_class: "wrap", also_shows: ["also_known_as"]),
    data_table.column("place", "Where", filter: true),
    data_table.column("choice", "Chose"),
    data_table.column("effect", "Counts as", filter: true),
    data_table.actions_column("Strike out or restore"),
  ]
  live table = data_table.table(
    @rows,
    row => "{row.id}",
    @columns,
    @query,
    default_sort: "-number",
    on.query: @query = value,
  )

  fn download() {
    ids = @table.matching_rows().map(row => row.id).sorted()
    downloads.offer(spreadsheet.of_visits(notebook.lab, ids), "visits.csv")
  }

  <title>"Visits · Marked Bee Register"</title>
  <header>
    <hgroup>
      <h1>"Visits"</h1>
      if @only is some(id) {
        <p>
          "Those that may have been {words.bee(id)}'s. " <a href="/visits">"Show everyone's"</a>
        </p>
      } else {
        <p>
          "A trial that was logged wrongly can be struck out, and restored. No visit is ever deleted here."
        </p>
      }
    </hgroup>
    <button disabled={@table.total == 0} on.click={download()}>
      <Icon name={icons.download}/>"Download these as CSV"
    </button>
  </header>
  <DataTable table={@table} label="Visits" empty="No visit has been logged yet.">
    view cell(row, field) {
      visit = notebook.lab.visits.get(row.id) else return
      match field {
        "number" => "{row.number}"
        "at" => "{locale.date_time(visit.at)}"
        "code" => <GlimpseTag glimpse={visit.sighting.glimpse}/>
        "who" => if row.who.is_empty() { "An unknown bee" } else { "{row.who}" }
        "place" => "{row.place}"
        "choice" => "{row.choice}"
        "effect" => <EffectBadge effect={visit.effect()}/>
        else => if visit.effect() == :trial {
          <button
            class="ghost small icon"
            data-tip="Strike out"
            aria-label="Strike out visit {row.number}"
            on.click={strike(row.id)}
          >
            <Icon name={icons.strikethrough}/>
          </button>
        } else if visit.effect() == :struck {
          <button
            class="ghost small icon"
            data-tip="Restore"
            aria-label="Restore visit {row.number}"
            on.click={restore_trial(row.id)}
          >
            <Icon name={icons.undo_2}/>
          </button>
        }
      }
    }
  </DataTable>
}

fn visits_by(bee: BeeId?) -> List<VisitId> {
  id = bee else return notebook.lab.visit_ids()
  notebook.lab.visits_by(id)
}

action strike(id: VisitId) {
  skip if running

  visit = copy notebook.lab.visits[id]
  question = "Strike out this trial by {words.visitor(visit)}?"
  detail = "It stays in the log and she has still seen the patterns, but it won't count as a trial."
  if not await questions.confirm(question, detail, "Strike it out", is_destructive: true) { return }

  // Meanwhile, another tab may have undone it and logged a different visit in its place.
  if notebook.lab.visits.get(id) == visit { notebook.strike(id) } else { questions.say_too_late() }
}

action restore_trial(id: VisitId) {
  skip if running

  visit = copy notebook.lab.visits[id]
  question = "Restore this trial by {words.visitor(visit)}?"
  detail = "It will count as a trial again, in its old place among hers."
  if not await questions.confirm(question, detail, "Restore it") { return }

  // Meanwhile, another tab may have restored it, and then undone it.
  if notebook.lab.visits.get(id) != visit { return questions.say_too_late() }
  notebook.restore_trial(id) catch refusal { toasts.show(words.refusal(refusal), kind: :error) }
}
