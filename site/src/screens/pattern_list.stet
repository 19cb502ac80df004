// The lab's patterns, and the form that adds or changes one.
import icons { Icon }
import locale
import ../app { Layout }
import ../edits { Conflict, Opened }
import ../notebook
import ../parts/form_dialog { FormDialog }
import ../parts/pattern_art { Card, PatternCard }
import ../rules/catalog { CatalogRefusal }
import ../rules/eligibility
import ../rules/names { Name }
import ../rules/patterns { Figure, Pattern, PatternId, Shape }
import ../words

view PatternList() at "/patterns" in Layout {
  var is_adding = false

  <title>"Patterns · Marked Bee Register"</title>
  <header>
    <hgroup>
      <h1>"Patterns"</h1>
      <p>
        "The cards that bees choose between. A bee who has seen one is never naive to it again."
      </p>
    </hgroup>
    <button class="primary" on.click={@is_adding = true}>
      <Icon name={icons.plus}/>"Add a pattern"
    </button>
  </header>
  if notebook.lab.catalog.patterns.is_empty() {
    <p class="empty">"There are no patterns yet. An experiment needs two."</p>
  }
  <div class="gallery">
    for id in notebook.lab.catalog.pattern_ids() { <Tile id={id}/> }
  </div>
  if @is_adding { <PatternForm id={none} on.close={@is_adding = false}/> }
}

view Tile(id: PatternId) {
  var is_editing = false

  live users =
    notebook.lab.catalog.experiment_ids().filter(it => notebook.lab.design(it).shown().has(id))
  live viewers = eligibility.living_viewers(notebook.lab, id, notebook.now)

  <article class="card tile">
    <PatternCard id={id}/>
    <h2>{words.pattern(id)}</h2>
    <small class="muted">
      if @users.is_empty() {
        "Not in use"
      } else {
        "Shown in {locale.list(@users.map(words.experiment))}"
      }
    </small>
    <small class="muted">
      "{@viewers.with_noun("living bee", "living bees")} may have seen it"
    </small>
    <button class="small" aria-label="Edit {words.pattern(id)}" on.click={@is_editing = true}>
      "Edit"
    </button>
  </article>
  if @is_editing { <PatternForm id={id} on.close={@is_editing = false}/> }
}

view PatternForm(id: PatternId?, on.close) {
  var opened = id.map(it => Opened { id: it, was: notebook.lab.catalog.patterns[it] })
  var name = id.map(words.pattern) else ""
  var figure = id.map(it => notebook.lab.catalog.patterns[it].figure)
    else Figure { shape: :vertical, repeats: 4 }
  var problem: Text? = none

  live is_fixed = id is some(saved) and not notebook.lab.catalog.experiments_using(saved).is_empty()

  fn save() {
    pattern = Pattern { name: Name.of(@name.trim()) else return, figure: @figure }
    notebook.save_pattern(@opened, pattern) catch failure {
      @problem = match failure {
        CatalogRefusal(reason) => words.catalog_refusal(reason)
        Conflict(_) => words.conflict
      }

      return
    }

    on.close()
  }

  <FormDialog
    title={if id is none { "Add a pattern" } else { "Edit the pattern" }}
    accept="Save"
    problem={@problem}
    is_ready={not @name.is_blank()}
    on.submit={save()}
    on.close={on.close()}
  >
    <div class="designer">
      <Card figure={@figure} name={@name}/>
      <div class="stack">
        <label>"Name" <input autocomplete="off" value={edit @name}/></label>
        <label>
          "Figure"
          <select disabled={@is_fixed} value={edit @figure.shape}>
            for shape in Shape.all { <option value={shape.name}>{shape.label}</option> }
          </select>
        </label>
        if @figure.shape != :artwork {
          <label>
            "Repeats: {@figure.repeats}"
            <input
              type="range"
              aria-label="Repeats"
              min="2"
              max="8"
              disabled={@is_fixed}
              value={edit @figure.repeats}
            />
          </label>
        }
      </div>
    </div>
    if @is_fixed {
      <p class="muted">{words.catalog_refusal(:figure_in_use)}</p>
    }
  </FormDialog>
}
