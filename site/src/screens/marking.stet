// Issues a mark to a newcomer.
import icons { Icon }
import locale
import router
import ../notebook
import ../parts/form_dialog { FormDialog }
import ../parts/mark_art { BeePortrait }
import ../parts/paint_picker { PaintPicker }
import ../rules/bees { BeeId }
import ../rules/glimpses { Glimpse }
import ../rules/marks { Mark }
import ../words
import ../rules/holds
import ../rules/issuing

pub view MarkButton() {
  var is_open = false

  <button class="primary" on.click={@is_open = true}>
    <Icon name={icons.paintbrush}/>"Mark a newcomer"
  </button>
  if @is_open { <MarkDialog on.close={@is_open = false}/> }
}

view MarkDialog(on.close) {
  var mark = issuing.suggest(notebook.lab, notebook.now, [])
  var declined = List<Mark>()
  var name = ""
  var problem: Text? = none

  live is_free = @mark is some(chosen) and holds.on_mark(notebook.lab, chosen, notebook.now) is none

  fn choose(choice: Mark?) { (@mark, @problem) = (choice, none) }

  // Once every free mark has been declined, the suggestions start over.
  fn suggest_another() {
    if @mark is some(shown) { @declined.push(shown) }
    if issuing.suggest(notebook.lab, notebook.now, @declined) is some(next) { return choose(next) }
    @declined = []
    choose(issuing.suggest(notebook.lab, notebook.now, []))
  }

  fn issue() {
    id = notebook.mark_bee(@mark else return, @name.trim()) catch refusal {
      @problem = words.refusal(refusal)
      return
    }

    on.close()
    router.push("/bees/{bees.number(id)}")
  }

  <FormDialog
    title="Mark a newcomer"
    accept="Issue this mark"
    problem={@problem}
    is_ready={@is_free}
    on.submit={issue()}
    on.close={on.close()}
  >
    if @mark is some(chosen) {
      <div class="marking">
        <div class="picture">
          <BeePortrait glimpse={glimpses.of(chosen)}/>
          <strong class="code">{chosen.code(notebook.lab.paints)}</strong>
          <button type="button" class="small" on.click={suggest_another()}>
            "Suggest another"
          </button>
        </div>
        <div class="stack">
          <PaintPicker
            glimpse={glimpses.of(chosen)}
            purpose={:painting}
            on.pick={choose(value.whole_mark())}
          />
        </div>
      </div>
      <Assessment mark={chosen}/>
      <label>"Name, if she has one" <input autocomplete="off" value={edit @name}/></label>
    } else {
      <p class="alert warning">
        "No mark is free in the paints that are in stock. Add a paint, or wait for a mark's waiting period to end."
      </p>
    }
  </FormDialog>
}

view Assessment(mark: Mark) {
  live nearest = issuing.nearest(notebook.lab, mark, notebook.now)
  live unknowns = issuing.close_unknowns(notebook.lab, mark, notebook.now)

  <div class="assessment" role="status">
    if holds.on_mark(notebook.lab, mark, notebook.now) is some(hold) {
      <p class="alert danger">{words.hold(hold)}</p>
    } else {
      (gap, rivals) = @nearest
      if gap < 2 or @unknowns.is_empty() {
        <p class="alert" class.success={gap >= 2} class.warning={gap < 2}>{advice(gap, rivals)}</p>
      }
      if not @unknowns.is_empty() {
        codes = locale.list(@unknowns.map(other => other.code(notebook.lab.paints)))
        <p class="alert warning">
          "This is close to an unknown bee's mark. {codes} fit nobody when seen, and may still be flying."
        </p>
      }
      if notebook.lab.bees.find_last_where(bee => bee.mark == mark) is some(previous) {
        <p class="alert">"{words.bee(previous)} wore this mark, and her waiting period is over."</p>
      }
    }
  </div>
}

fn advice(gap: Int, rivals: [BeeId]) -> Text {
  if rivals.is_empty() {
    return "No other mark is being worn, so this one can't be confused."
  }

  match gap {
    0 => "Easy to confuse. In poor light or with the sides mixed up, she could pass for {words.some_bees(rivals)}."
    1 => "Only one dot clearly tells her from {words.some_bees(rivals)}."
    2 => "Hard to confuse. Any two of her dots tell her from every living bee."
    else => "Very hard to confuse. All three dots differ from every living bee's."
  }
}
