// Changes to one bee's record: her name and notes, her exclusion and her death.
import widgets/toasts
import ../edits { Opened }
import ../notebook
import ../parts/form_dialog { FormDialog }
import ../parts/ticks
import ../questions
import ../rules/bees { BeeId, DeathKind }
import ../rules/experiments { ExperimentId }
import ../rules/glimpses
import ../rules/results
import ../words

type Form = notes | exclusion | death

pub view BeeActions(id: BeeId) {
  var open_form: Form? = none

  action reinstate() {
    skip if running

    detail = if notebook.lab.bees[id].is_dead() {
      "She'll count again in any group that her death doesn't drop her from, which may leave them uneven."
    } else {
      "She'll count in all her groups again, which may leave them uneven."
    }

    if await questions.confirm("Reinstate {words.bee(id)}?", detail, "Reinstate her") {
      notebook.reinstate(id)
    }
  }

  bee = notebook.lab.bees[id]

  <div class="row">
    <button class="small" on.click={@open_form = :notes}>"Edit name and notes"</button>
    if bee.exclusion is none {
      <button class="small" on.click={@open_form = :exclusion}>"Exclude"</button>
    } else {
      <button class="small" on.click={reinstate()}>"Reinstate"</button>
    }
    if notebook.lab.heir(id) is none {
      if bee.is_dead() {
        <button class="small" on.click={take_back_death(id)}>"She's alive"</button>
      } else {
        <button class="small" on.click={@open_form = :death}>"Record her death"</button>
      }
    }
  </div>
  if @open_form == :notes { <NotesForm id={id} on.close={@open_form = none}/> }
  if @open_form == :exclusion { <ExclusionForm id={id} on.close={@open_form = none}/> }
  if @open_form == :death { <DeathForm id={id} on.close={@open_form = none}/> }
}

action take_back_death(id: BeeId) {
  skip if running

  (death, trials) = (copy notebook.lab.bees[id].death, notebook.lab.trials_at_stake(id))
  question = "Take back the death of {words.bee(id)}?"
  detail = "Every visit that fit her meanwhile may have been hers, so {trials.with_noun("trial", "trials")} will be struck out. Her wait starts again. This can't be undone."
  if not await questions.confirm(question, detail, "Take it back", is_destructive: trials > 0) {
    return
  }

  // Meanwhile, another tab may have logged more such trials, or recorded a different death.
  if notebook.lab.bees[id].death != death or notebook.lab.trials_at_stake(id) != trials {
    return questions.say_too_late()
  }

  notebook.take_back_death(id) catch refusal { toasts.show(words.refusal(refusal), kind: :error) }
}

view NotesForm(id: BeeId, on.close) {
  var opened = Opened { id, was: notebook.lab.bees[id] }
  var name = copy notebook.lab.bees[id].name
  var notes = copy notebook.lab.bees[id].notes
  var problem: Text? = none

  fn save() {
    notebook.describe_bee(@opened, @name.trim(), @notes.trim()) catch _ {
      @problem = words.conflict
      return
    }

    on.close()
  }

  <FormDialog
    title="Edit {words.bee(id)}"
    accept="Save"
    problem={@problem}
    on.submit={save()}
    on.close={on.close()}
  >
    <label>"Name" <input autocomplete="off" value={edit @name}/></label>
    <label>"Notes" <textarea rows="3" value={edit @notes}></textarea></label>
  </FormDialog>
}

view ExclusionForm(id: BeeId, on.close) {
  var reason = ""
  var dropped_from = studies_under_way(id)
  var problem: Text? = none

  fn save() {
    notebook.exclude(id, @reason.trim(), @dropped_from) catch refusal {
      @problem = words.refusal(refusal)
      return
    }

    on.close()
  }

  <FormDialog
    title="Exclude {words.bee(id)}"
    accept="Exclude her"
    problem={@problem}
    is_ready={not @reason.is_blank()}
    on.submit={save()}
    on.close={on.close()}
  >
    <p>
      "She'll earn no more trials and join nothing new. She keeps her records and her mark, and while she's alive she can still be a candidate for a sighting."
    </p>
    <label>
      "Reason" <input placeholder="Torn wing, side bias…" value={edit @reason}/>
    </label>
    <DropTicks id={id} dropped_from={edit @dropped_from}/>
  </FormDialog>
}

view DeathForm(id: BeeId, on.close) {
  var kind = DeathKind.found_dead
  var code = ""
  var note = ""
  var dropped_from = studies_under_way(id)
  var problem: Text? = none

  fn save() {
    body = glimpses.from_code(notebook.lab.paints, @code) else {
      @problem = words.refusal(:not_her_body)
      return
    }

    notebook.record_death(id, body, @kind, @note.trim(), @dropped_from) catch refusal {
      @problem = words.refusal(refusal)
      return
    }

    on.close()
  }

  <FormDialog
    title="Record the death of {words.bee(id)}"
    accept="Record it"
    problem={@problem}
    is_ready={not @code.is_blank()}
    on.submit={save()}
    on.close={on.close()}
  >
    <p>
      "She'll no longer be a candidate for any sighting. She keeps her records, and her mark is held until her wait ends, in case this is a mistake."
    </p>
    <fieldset>
      <legend>"What happened"</legend>
      for choice in DeathKind.all {
        <label>
          <input type="radio" name="kind" checked={@kind == choice} on.change={@kind = choice}/>
          {choice.label}
        </label>
      }
    </fieldset>
    <label>
      "Code on the body"
      <input
        class="code"
        autocomplete="off"
        spellcheck="false"
        value={edit @code}
        on.input={@problem = none}
      />
    </label>
    <label>"Note, if any" <input autocomplete="off" value={edit @note}/></label>
    <DropTicks id={id} dropped_from={edit @dropped_from}/>
  </FormDialog>
}

fn studies_under_way(id: BeeId) -> List<ExperimentId> {
  results.of_bee(notebook.lab, id, notebook.now)
    .filter(it => it.stage is :training | :missing)
    .map(it => it.enrollment.experiment)
}

view DropTicks(id: BeeId, edit dropped_from: List<ExperimentId>) {
  live studies = results.of_bee(notebook.lab, id, notebook.now)

  if not @studies.is_empty() {
    <fieldset>
      <legend>"Leave her out of these results, and free her place"</legend>
      for study in @studies key study.enrollment.experiment {
        experiment = study.enrollment.experiment
        <label>
          <input
            type="checkbox"
            checked={@dropped_from.has(experiment)}
            on.change={ticks.set(edit @dropped_from, experiment, checked)}
          />
          "{words.experiment(experiment)} ({study.stage.label})"
        </label>
      }
    </fieldset>
  }
}
