// Every bee that the lab has marked.
import fields
import router
import extra/data_table { DataTable, Query }
import widgets/relative_time { RelativeTime }
import ../app { Layout }
import ../bee_search
import ../notebook
import ../parts/badges { StandingBadge }
import ../parts/mark_art { MarkTag }
import ../rules/bees { BeeId }
import ../rules/eligibility
import ../rules/register { Register }
import ../rules/standing { Standing }
import ./marking { MarkButton }

data Row is fields.Fields {
  title: Text,
  code: Text,
  standing: Text,
  can_join: Text,
  last_sign_at: Moment,
}

fn row_for(lab: Register, id: BeeId, now: Moment) -> Row {
  Row {
    title: lab.bees[id].title(id),
    code: lab.bees[id].mark.code(lab.paints),
    standing: standing.of(lab, id, now).label,
    can_join: eligibility.open_to(lab, id, now)
      .map(it => lab.catalog.experiments[it].name)
      .join(", "),
    last_sign_at: lab.bees[id].last_sign_at,
  }
}

view NoBeeOpen() at "/bees" in BeeList { <title>"Bees · Marked Bee Register"</title> }

// The list stays in place beside whichever bee's pane is open.
pub view BeeList(children: view()) in Layout {
  var query = Query {}

  live open_number = router.segments().get(1)?.to_int()
  live wanted = bee_search.wanted(@query.search)
  live rows = @wanted.rows(
    notebook.lab.bee_ids(),
    (id, bee) => id == bee,
    id => row_for(notebook.lab, id, notebook.now),
  )
  live has_pane = router.segments().size > 1
  live columns = columns_for(@has_pane)
  live table = data_table.table(
    @rows,
    found => "{found.id}",
    @columns,
    @query,
    default_sort: "-last_sign_at",
    on.query: @query = value,
  )

  <header class.beside-pane={@has_pane}>
    <hgroup>
      <h1>"Bees"</h1>
      <p>{census(notebook.lab, notebook.now)}</p>
    </hgroup>
    <MarkButton/>
  </header>
  <div class="bees" class.has-pane={@has_pane}>
    <div class.beside-pane={@has_pane}>
      <DataTable table={@table} label="Bees" empty="No bee has been marked yet.">
        view cell(found, field) {
          row = found.row.value
          number = bees.number(found.id)
          match field {
            "title" => <a
              class="row-link"
              href="/bees/{number}"
              aria-current={if @open_number == number { "page" }}
            >
              {row.title}
            </a>
            "code" => <MarkTag mark={notebook.lab.bees[found.id].mark}/>
            "standing" => <StandingBadge
              standing={standing.of(notebook.lab, found.id, notebook.now)}
            />
            "last_sign_at" => <RelativeTime at={row.last_sign_at} is_past={true}/>
            else => "{@table.cell_text(found, field)}"
          }
        }
      </DataTable>
    </div>
    children()
  </div>
}

fn columns_for(has_pane: Bool) -> List<data_table.Column> {
  var columns: List<data_table.Column> = [
    bee_search.with_naming_words(data_table.column("title", "Bee")),
    data_table.column("code", "Mark", cell_class: "card-top"),
    data_table.column("standing", "Standing", filter: true),
  ]

  if not has_pane {
    columns.push(data_table.column("can_join", "Can still join", cell_class: "wrap"))
  }

  columns.push(data_table.column("last_sign_at", "Last sign", hidden: has_pane))
  columns
}

fn census(lab: Register, now: Moment) -> Text {
  living = lab.bee_ids().count(id => lab.may_be_alive(id, now))
  "{lab.bees.size} marked, of whom {living} may be alive"
}
