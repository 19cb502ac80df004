// Every bee that the lab has marked.
import fields
import extra/data_table { DataTable }
import ../app { Layout }
import ../notebook
import ../parts/badges { StandingBadge }
import ../parts/mark_art { MarkTag }
import ../rules/bees { BeeId }
import ../rules/eligibility
import ../rules/register { Register }
import ../rules/standing { Standing }
import ../words

data Row is fields.Fields {
  id: BeeId,
  title: Text,
  code: Text,
  standing: Text,
  can_join: Int,
  last_sign_at: Moment,
}

fn row_for(lab: Register, id: BeeId, now: Moment) -> Row {
  Row {
    id,
    title: lab.bees[id].title(id),
    code: lab.bees[id].mark.code(lab.paints),
    standing: standing.of(lab, id, now).label,
    can_join: eligibility.open_to(lab, id, now).size,
    last_sign_at: lab.bees[id].last_sign_at,
  }
}

view BeeList() at "/bees" in Layout {
  live rows = notebook.lab.bee_ids().map(id => row_for(notebook.lab, id, notebook.now))
  live columns = [
    data_table.column("title", "Bee"),
    data_table.column("code", "Mark"),
    data_table.column("standing", "Standing", filter: true),
    data_table.column("can_join", "Can join", searchable: false),
    data_table.column("last_sign_at", "Last sign"),
  ]
  live table = data_table.table(@rows, row => "{row.id}", @columns, default_sort: "-last_sign_at")

  <title>"Bees · Marked Bee Register"</title>
  <header>
    <hgroup><h1>"Bees"</h1></hgroup>
  </header>
  <DataTable table={@table} label="Bees" empty="No bee has been marked yet.">
    view cell(row, field) {
      match field {
        "code" => <MarkTag mark={notebook.lab.bees[row.id].mark}/>
        "standing" => <StandingBadge standing={standing.of(notebook.lab, row.id, notebook.now)}/>
        "last_sign_at" => "{words.ago(row.last_sign_at)}"
        else => "{@table.cell_text(row, field)}"
      }
    }
  </DataTable>
}
