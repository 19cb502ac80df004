// One experiment: how its groups are learning, who's in them, and who can still join.
import locale
import ../app { Layout }
import ../notebook
import ../parts/badges { StageBadge }
import ../parts/learning_curve { LearningCurve }
import ../parts/mark_art { MarkTag }
import ../parts/pattern_art { PatternCard, PatternPair }
import ../parts/trials { StrayWarning, TrialStrip }
import ../rules/bees { BeeId }
import ../rules/eligibility
import ../rules/experiments { ExperimentId, Group }
import ../rules/results { Progress }
import ../rules/training
import ../words
import ./enrolling
import ./experiment_form { ExperimentForm }

view ExperimentPage(number: Int) at "/experiments/{number}" in Layout {
  if 1 <= number <= notebook.lab.catalog.experiments.size {
    <Overview id={ExperimentId(number - 1)}/>
  } else {
    <p class="empty">"The register has no experiment {number}."</p>
  }
}

view Overview(id: ExperimentId) {
  var is_editing = false

  live members = results.of_experiment(notebook.lab, id, notebook.now)

  experiment = notebook.lab.catalog.experiments[id]

  <title>"{experiment.name} · Marked Bee Register"</title>
  <header class="heading">
    <PatternPair design={experiment.design}/>
    <hgroup>
      <h1>{experiment.name}</h1>
      <p>{experiment.question}</p>
    </hgroup>
    <div class="row">
      <button on.click={@is_editing = true}>"Edit"</button>
      <button on.click={notebook.set_open(id, not experiment.is_open)}>
        if experiment.is_open { "Close experiment" } else { "Reopen experiment" }
      </button>
    </div>
  </header>
  if @is_editing { <ExperimentForm id={id} on.close={@is_editing = false}/> }
  <div class="overview">
    <section class="card">
      <h2>"Right choices"</h2>
      <LearningCurve design={experiment.design} members={@members}/>
      <div class="row">
        for group in experiment.design.groups() {
          <span class="group-key group-{group.name}">{group.label}</span>
        }
        if experiment.design.has_control {
          <small class="muted">
            "Controls are scored on {words.pattern(experiment.design.first)}."
          </small>
        }
      </div>
    </section>
    <Newcomers id={id}/>
  </div>
  <div class="groups">
    for group in experiment.design.groups() {
      <GroupCard id={id} group={group} members={@members}/>
    }
  </div>
}

view Newcomers(id: ExperimentId) {
  live eligible = eligibility.eligible_bees(notebook.lab, id, notebook.now)
  live ruled_out =
    notebook.lab.catalog.pattern_ids().filter(it => notebook.lab.design(id).rules_out(it))

  <section class="card newcomers" tabindex="-1">
    <h2>"Who can join"</h2>
    <p class="muted">
      "She mustn't have seen {locale.list(@ruled_out.map(words.pattern), list_type: :disjunction)}, even possibly."
    </p>
    if not notebook.lab.catalog.experiments[id].is_open {
      <p class="empty">"This experiment is closed."</p>
    } else if @eligible.is_empty() {
      <p class="empty">"No bee is both naive and free. Mark a newcomer at the feeder."</p>
    } else {
      <p class="next">{next_place(id)}</p>
      <ul class="eligible">
        for bee in @eligible {
          <li class="row">
            <BeeLink id={bee}/>
            <button
              class="small end"
              aria-label="Enroll {words.bee(bee)}"
              on.click={enrolling.enroll(bee, id)}
            >
              "Enroll"
            </button>
          </li>
        }
      </ul>
    }
  </section>
}

fn next_place(id: ExperimentId) -> Text {
  labels = training.smallest_groups(notebook.lab, id).map(group => "{group.label}")
  if labels is [only] { return "The next bee goes in {only}, which is the smallest." }
  "The next bee is drawn by lot for {locale.list(labels, list_type: :disjunction)}."
}

view GroupCard(id: ExperimentId, group: Group, members: [Progress]) {
  live counted = results.counted(members, group)
  live listed =
    members.filter(it => it.enrollment.group == group).sorted_by(it => it.stage == :dropped)

  design = notebook.lab.design(id)

  <section class="card group group-{group.name}">
    <header>
      if group == :control {
        <PatternPair design={design}/>
      } else {
        <PatternCard id={design.target(group)}/>
      }
      <div>
        <h2 class="group-key">{group.label}</h2>
        <small class="muted">
          "{@counted.size.with_noun("bee", "bees")}, {words.reward(id, group)} · {words.score(results.pooled(@counted))}"
        </small>
      </div>
    </header>
    if @listed.is_empty() { <p class="muted">"Nobody has joined this group yet."</p> }
    <ul>
      for member in @listed key member.enrollment.bee {
        <li class="member" class.dropped={member.stage == :dropped}>
          <div class="row">
            <BeeLink id={member.enrollment.bee}/>
            <span class="end"><StageBadge stage={member.stage}/></span>
          </div>
          <div class="row">
            <TrialStrip outcomes={member.outcomes} planned={design.trials}/>
            <small class="muted end">{words.score(results.score(member.outcomes))}</small>
          </div>
          <StrayWarning progress={member}/>
        </li>
      }
    </ul>
  </section>
}

view BeeLink(id: BeeId) {
  <MarkTag mark={notebook.lab.bees[id].mark}/>
  <a href="/bees/{bees.number(id)}">{words.bee(id)}</a>
}
