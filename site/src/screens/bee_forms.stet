// Changes to one bee's record: her name and notes, and her exclusion.
import locale
import ../edits { Opened }
import ../notebook
import ../parts/form_dialog { FormDialog }
import ../parts/ticks
import ../questions
import ../rules/bees { BeeId }
import ../rules/experiments { ExperimentId }
import ../rules/results
import ../words

type Form = notes | exclusion

pub view BeeActions(id: BeeId) {
  var open_form: Form? = none

  action reinstate() {
    skip if running

    detail = "She'll count in all her groups again, which may leave them uneven."
    if await questions.confirm("Reinstate {words.bee(id)}?", detail, "Reinstate her") {
      notebook.reinstate(id)
    }
  }

  bee = notebook.lab.bees[id]

  if bee.exclusion is some(exclusion) {
    <p class="alert danger">"Excluded on {locale.moment_date(exclusion.at)}: {exclusion.reason}"</p>
  }
  if not bee.notes.is_empty() {
    <p class="notes" style.white-space="pre-wrap">{bee.notes}</p>
  }
  <div class="row">
    <button class="small" on.click={@open_form = :notes}>"Edit name and notes"</button>
    if bee.exclusion is none {
      <button class="small" on.click={@open_form = :exclusion}>"Exclude"</button>
    } else {
      <button class="small" on.click={reinstate()}>"Reinstate"</button>
    }
  </div>
  if @open_form == :notes { <NotesForm id={id} on.close={@open_form = none}/> }
  if @open_form == :exclusion { <ExclusionForm id={id} on.close={@open_form = none}/> }
}

view NotesForm(id: BeeId, on.close) {
  var opened = Opened { id, was: notebook.lab.bees[id] }
  var name = copy notebook.lab.bees[id].name
  var notes = copy notebook.lab.bees[id].notes
  var problem: Text? = none

  fn save() {
    notebook.describe_bee(@opened, @name.trim(), @notes.trim()) catch _ {
      @problem = words.conflict
      return
    }

    on.close()
  }

  <FormDialog
    title="Edit {words.bee(id)}"
    accept="Save"
    problem={@problem}
    on.submit={save()}
    on.close={on.close()}
  >
    <label>"Name" <input autocomplete="off" value={edit @name}/></label>
    <label>"Notes" <textarea rows="3" value={edit @notes}></textarea></label>
  </FormDialog>
}

view ExclusionForm(id: BeeId, on.close) {
  live studies = results.of_bee(notebook.lab, id, notebook.now)

  var reason = ""
  var dropped_from: List<ExperimentId> = results.of_bee(notebook.lab, id, notebook.now)
    .filter(it => it.stage is :training | :missing)
    .map(it => it.enrollment.experiment)
  var problem: Text? = none

  fn save() {
    notebook.exclude(id, @reason.trim(), @dropped_from) catch refusal {
      @problem = words.refusal(refusal)
      return
    }

    on.close()
  }

  <FormDialog
    title="Exclude {words.bee(id)}"
    accept="Exclude her"
    problem={@problem}
    is_ready={not @reason.is_blank()}
    on.submit={save()}
    on.close={on.close()}
  >
    <p>
      "She'll earn no more trials and join nothing new. She keeps her records and her mark, and can still be a candidate for a sighting."
    </p>
    <label>
      "Reason" <input placeholder="Torn wing, side bias, found dead…" value={edit @reason}/>
    </label>
    if not @studies.is_empty() {
      <fieldset>
        <legend>"Leave her out of these results, and free her place"</legend>
        for study in @studies key study.enrollment.experiment {
          experiment = study.enrollment.experiment
          <label>
            <input
              type="checkbox"
              checked={@dropped_from.has(experiment)}
              on.change={ticks.set(edit @dropped_from, experiment, checked)}
            />
            "{words.experiment(experiment)} ({study.stage.label})"
          </label>
        }
      </fieldset>
    }
  </FormDialog>
}
