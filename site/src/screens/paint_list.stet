// The lab's paints, and the form that adds or changes one.
import colors
import icons { Icon }
import locale
import ../app { Layout }
import ../edits { Conflict, Opened, PaintEntry }
import ../notebook
import ../parts/form_dialog { FormDialog }
import ../parts/paint_picker { Swatch }
import ../parts/ticks
import ../rules/names { Name }
import ../rules/paints { Letter, Paint, PaintClash, PaintId }
import ../rules/register { Refusal }
import ../words
import ../rules/issuing

view PaintList() at "/paints" in Layout {
  var is_adding = false

  live supply = issuing.supply(notebook.lab, notebook.now)

  <title>"Paints · Marked Bee Register"</title>
  <header>
    <hgroup>
      <h1>"Paints"</h1>
      <p>
        "Marks are kept apart by paints that don't look alike, so more such paints give more clear marks."
      </p>
    </hgroup>
    <button class="primary" on.click={@is_adding = true}>
      <Icon name={icons.plus}/>"Add a paint"
    </button>
  </header>
  <dl class="stats">
    <div><dt>"Marks being worn"</dt><dd>{@supply.worn.with_commas()}</dd></div>
    <div><dt>"Free marks"</dt><dd>{@supply.free.with_commas()}</dd></div>
    <div>
      <dt>"Free and hard to confuse"</dt>
      <dd>{@supply.clear.with_commas()}</dd>
      <dd class="muted">"Issuing one also uses up those near it."</dd>
    </div>
  </dl>
  <div class="pots">
    for id in notebook.lab.paints.ids() { <Pot id={id}/> }
  </div>
  if @is_adding { <PaintForm id={none} on.close={@is_adding = false}/> }
}

view Pot(id: PaintId) {
  var is_editing = false

  live lookalikes = notebook.lab.paints.lookalikes_of(id).map(words.paint)
  live wearers = issuing.worn_marks(notebook.lab, notebook.now).count(mark => mark.dots().has(id))

  paint = notebook.lab.paints.all[id]

  <article class="card pot" class.spent={not paint.is_in_stock}>
    <Swatch id={id}/>
    <div>
      <h2>{paint.name}</h2>
      <small class="muted">
        if @lookalikes.is_empty() {
          "Looks like no other"
        } else {
          "Looks like {locale.list(@lookalikes)}"
        }
      </small>
      <small class="muted">"On {@wearers.with_noun("living bee", "living bees")}"</small>
      if not paint.is_in_stock { <span class="badge warning">"Out of stock"</span> }
    </div>
    <button class="small" aria-label="Edit {paint.name}" on.click={@is_editing = true}>
      "Edit"
    </button>
  </article>
  if @is_editing { <PaintForm id={id} on.close={@is_editing = false}/> }
}

const first_color = colors.rgb(0xa8, 0xe0, 0x2c)

view PaintForm(id: PaintId?, on.close) {
  var opened = id.map(it => Opened { id: it, was: edits.paint_entry(notebook.lab.paints, it) })
  var name = id.map(words.paint) else ""
  var letter = id.map(it => "{notebook.lab.paints.all[it].letter}") else ""
  var color = id.map(it => notebook.lab.paints.all[it].color) else first_color
  var is_in_stock = id.map(it => notebook.lab.paints.is_in_stock(it)) else true

  // Until someone has ticked a box, a new paint's look-alikes follow its color.
  var ticked = id.map(it => notebook.lab.paints.lookalikes_of(it))
  var problem: Text? = none

  live lookalikes = @ticked else notebook.lab.paints.close_to(@color)

  fn tick(other: PaintId, is_ticked: Bool) {
    var chosen = copy @lookalikes
    ticks.set(edit chosen, other, is_ticked)
    @ticked = chosen
  }

  fn save() {
    capital = Letter.of(@letter.trim().upper_ascii()) else {
      @problem = "Give it one letter, from A to Z."
      return
    }

    paint = Paint {
      name: Name.of(@name.trim()) else return,
      letter: capital,
      color: @color,
      is_in_stock: @is_in_stock,
    }

    notebook.save_paint(@opened, PaintEntry { paint, lookalikes: @lookalikes }) catch failure {
      @problem = match failure {
        PaintClash(clash) => words.paint_clash(clash)
        Refusal(reason) => words.refusal(reason)
        Conflict(_) => words.conflict
      }

      return
    }

    on.close()
  }

  <FormDialog
    title={if id is none { "Add a paint" } else { "Edit the paint" }}
    accept="Save"
    problem={@problem}
    is_ready={not @name.is_blank()}
    on.submit={save()}
    on.close={on.close()}
  >
    <div class="fields">
      <label>"Name" <input autocomplete="off" value={edit @name}/></label>
      <label>
        "Letter" <input class="code" autocomplete="off" maxlength="1" value={edit @letter}/>
      </label>
      <label>"Color" <input type="color" value={edit @color}/></label>
    </div>
    if id is not none {
      <p class="muted">
        "A change shows on every bee who has this paint, so add a different paint as a new one."
      </p>
    }
    <fieldset>
      <legend>"On a moving bee, it could be mistaken for"</legend>
      <div class="others">
        for other in notebook.lab.paints.ids() if id != other {
          <label>
            <input
              type="checkbox"
              aria-label={words.paint(other)}
              checked={@lookalikes.has(other)}
              on.change={tick(other, checked)}
            />
            <Swatch id={other}/>
            {words.paint(other)}
          </label>
        }
      </div>
    </fieldset>
    <label>
      <input type="checkbox" role="switch" checked={edit @is_in_stock}/>"In stock for new marks"
    </label>
  </FormDialog>
}
