// Sets up an experiment, or changes one.
import router
import ../edits { Conflict, Opened }
import ../notebook
import ../parts/form_dialog { FormDialog }
import ../parts/pattern_art { PatternCard }
import ../parts/ticks
import ../rules/catalog { CatalogRefusal }
import ../rules/experiments { Design, Experiment, ExperimentId, Trials }
import ../rules/names { Name }
import ../rules/patterns { PatternId }
import ../rules/register { Refusal }
import ../words

// An experiment as it's being filled in, which may not be valid yet.
data Draft {
  name: Text = "",
  question: Text = "",
  first: PatternId? = none,
  second: PatternId? = none,
  also_unseen: List<PatternId> = [],
  has_control: Bool = false,
  trials: Trials? = 30,
}

fn draft_of(experiment: Experiment) -> Draft {
  Design { first, second, also_unseen, has_control, trials } = copy experiment.design
  Draft {
    name: experiment.name,
    question: experiment.question,
    first,
    second,
    also_unseen,
    has_control,
    trials,
  }
}

fn Draft.design(self) -> Design? {
  (first, second) = (try @first, try @second)
  if first == second { return none }
  Design {
    first,
    second,
    also_unseen: @also_unseen,
    has_control: @has_control,
    trials: try @trials,
  }
}

pub view ExperimentForm(id: ExperimentId?, on.close) {
  var opened = id.map(it => Opened { id: it, was: notebook.lab.catalog.experiments[it] })
  var draft = id.map(it => draft_of(notebook.lab.catalog.experiments[it])) else Draft {}
  var problem: Text? = none

  live is_fixed = id is some(saved) and notebook.lab.has_begun(saved)

  fn save() {
    experiment = Experiment {
      name: Name.of(@draft.name.trim()) else return,
      question: @draft.question.trim(),
      design: @draft.design() else return,
      is_open: @opened?.was.is_open else true,
    }

    saved = notebook.save_experiment(@opened, experiment) catch failure {
      @problem = match failure {
        CatalogRefusal(reason) => words.catalog_refusal(reason)
        Refusal(reason) => words.refusal(reason)
        Conflict(_) => words.conflict
      }

      return
    }

    on.close()
    if id is none { router.push("/experiments/{saved + 1}") }
  }

  <FormDialog
    title={if id is none { "Set up an experiment" } else { "Edit the experiment" }}
    accept="Save"
    problem={@problem}
    is_ready={not @draft.name.is_blank() and @draft.design() is not none}
    on.submit={save()}
    on.close={on.close()}
  >
    <label>"Name" <input autocomplete="off" value={edit @draft.name}/></label>
    <label>"Question" <input autocomplete="off" value={edit @draft.question}/></label>
    if @is_fixed {
      <p class="alert">{words.refusal(:design_in_use)}</p>
    } else {
      <DesignFields draft={edit @draft}/>
    }
  </FormDialog>
}

view DesignFields(edit draft: Draft) {
  <div class="columns">
    <PatternField label="Group A is rewarded at" choice={edit @draft.first}/>
    <PatternField label="Group B is rewarded at" choice={edit @draft.second}/>
  </div>
  if @draft.first is not none and @draft.first == @draft.second {
    <p class="alert warning">"The two patterns have to be different."</p>
  }
  <label>
    "Trials for each bee"
    <input
      class="trials"
      type="number"
      required
      min="1"
      max={experiments.max_trials}
      value={edit @draft.trials}
    />
  </label>
  <label>
    <input type="checkbox" checked={edit @draft.has_control}/>
    "Add a control group, which is rewarded at both"
  </label>
  <fieldset>
    <legend>"Keep out bees who may have seen"</legend>
    <div class="unseen">
      for id in notebook.lab.catalog.pattern_ids() {
        is_shown = @draft.first == id or @draft.second == id
        <label>
          <input
            type="checkbox"
            aria-label={words.pattern(id)}
            disabled={is_shown}
            checked={is_shown or @draft.also_unseen.has(id)}
            on.change={ticks.set(edit @draft.also_unseen, id, checked)}
          />
          <PatternCard id={id}/>
          {words.pattern(id)}
        </label>
      }
    </div>
  </fieldset>
}

view PatternField(label: Str, edit choice: PatternId?) {
  <div class="pattern-field">
    <label>
      {label}
      <select value={edit @choice}>
        <option value="">"Choose a pattern"</option>
        for id in notebook.lab.catalog.pattern_ids() {
          <option value="{id}">{words.pattern(id)}</option>
        }
      </select>
    </label>
    if @choice is some(id) { <PatternCard id={id}/> }
  </div>
}
