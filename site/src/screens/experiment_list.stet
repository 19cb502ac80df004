// Every experiment, with the open ones first.
import icons { Icon }
import ../app { Layout }
import ../notebook
import ../parts/pattern_art { PatternPair }
import ../rules/eligibility
import ../rules/experiments { ExperimentId }
import ../rules/training
import ./experiment_form { ExperimentForm }

view ExperimentList() at "/experiments" in Layout {
  var is_adding = false

  live has_patterns = notebook.lab.catalog.patterns.size >= 2
  live ids = notebook.lab.catalog.experiment_ids()
    .sorted_by(id => not notebook.lab.catalog.experiments[id].is_open)

  <title>"Experiments · Marked Bee Register"</title>
  <header>
    <hgroup>
      <h1>"Experiments"</h1>
      <p>"Each takes only bees who can't have seen its patterns."</p>
    </hgroup>
    <button class="primary" disabled={not @has_patterns} on.click={@is_adding = true}>
      <Icon name={icons.plus}/>"Set up an experiment"
    </button>
  </header>
  if @is_adding {
    <ExperimentForm id={none} on.close={@is_adding = false}/>
  }
  if not @has_patterns {
    <p class="empty">"An experiment needs two patterns." <a href="/patterns">"Add patterns"</a></p>
  } else if @ids.is_empty() {
    <p class="empty">"There are no experiments yet."</p>
  }
  <div class="tiles">
    for id in @ids { <Tile id={id}/> }
  </div>
}

view Tile(id: ExperimentId) {
  live eligible = eligibility.eligible_bees(notebook.lab, id, notebook.now).size

  experiment = notebook.lab.catalog.experiments[id]

  <article class="card tile" class.closed={not experiment.is_open}>
    <div class="cards"><PatternPair design={experiment.design}/></div>
    <h2><a href="/experiments/{id + 1}">{experiment.name}</a></h2>
    <p class="muted">{experiment.question}</p>
    <footer class="row">
      for group in experiment.design.groups() {
        <span class="group-key group-{group.name}">
          "{group.label}: {training.group_size(notebook.lab, id, group)}"
        </span>
      }
      if experiment.is_open {
        <span class="badge end" class.success={@eligible > 0}>"{@eligible} can join"</span>
      } else {
        <span class="badge end">"Closed"</span>
      }
    </footer>
  </article>
}
