// One bee: what she can still join, what she has seen, and how her training has gone.
import icons { Icon }
import locale
import ../notebook
import ../parts/badges { StageBadge, StandingBadge }
import ../parts/mark_art { BeePortrait }
import ../parts/pattern_art { PatternCard, PatternPair }
import ../parts/trials { StrayWarning, TrialStrip }
import ../parts/visit_list { VisitList }
import ../rules/bees { BeeId }
import ../rules/eligibility
import ../rules/experiments { ExperimentId }
import ../rules/glimpses
import ../rules/results { Progress }
import ../rules/standing
import ../words
import ./bee_forms { BeeActions }
import ./bee_list { BeeList }
import ./enrolling
import ../rules/holds

view BeePane(number: Int) at "/bees/{number}" in BeeList {
  <article class="card pane" aria-label="Bee {number}">
    if 1 <= number <= notebook.lab.bees.size {
      id = BeeId(number - 1)
      <title>"{words.bee(id)} · Marked Bee Register"</title>
      <Heading id={id}/>
      <Facts id={id}/>
      <Notices id={id}/>
      <BeeActions id={id}/>
      <Openings id={id}/>
      <PatternsSeen id={id}/>
      <Training id={id}/>
      <History id={id}/>
      <HerVisits id={id}/>
    } else {
      <p class="empty">"The register has no bee {number}."</p>
    }
  </article>
}

view Heading(id: BeeId) {
  bee = notebook.lab.bees[id]

  <header>
    <div class="picture"><BeePortrait glimpse={glimpses.of(bee.mark)}/></div>
    <div class="about">
      <h2>{words.bee(id)}</h2>
      <p class="muted">{words.mark(bee.mark)}</p>
      <StandingBadge standing={standing.of(notebook.lab, id, notebook.now)}/>
    </div>
    <a class="button ghost icon" href="/bees" aria-label="Close her pane"><Icon name={icons.x}/></a>
  </header>
}

view Facts(id: BeeId) {
  bee = notebook.lab.bees[id]

  <dl class="facts">
    <div><dt>"Marked"</dt><dd>{locale.moment_date(bee.marked_at)}</dd></div>
    <div><dt>"Last sign"</dt><dd>{locale.moment_date(bee.last_sign_at)}</dd></div>
    <div>
      if notebook.lab.heir(id) is some(heir) {
        <dt>"Mark reissued to"</dt>
        <dd><a href="/bees/{bees.number(heir)}">{words.bee(heir)}</a></dd>
      } else {
        until = holds.for_bee(notebook.lab, id).until
        <dt>
          if notebook.now <= until { "Mark held until" } else { "Mark free since" }
        </dt>
        <dd>{locale.moment_date(until)}</dd>
      }
    </div>
  </dl>
}

// Her death, her exclusion and her notes.
view Notices(id: BeeId) {
  bee = notebook.lab.bees[id]

  if bee.death is some(death) { <p class="alert">{words.death(death)}</p> }
  if holds.seen_since_death(notebook.lab, id) is some(at) {
    <p class="alert warning">
      "Her mark has been seen since her death, most recently on {locale.moment_date(at)}."
    </p>
  }
  if bee.exclusion is some(exclusion) {
    <p class="alert danger">"Excluded on {locale.moment_date(exclusion.at)}: {exclusion.reason}"</p>
  }
  if not bee.notes.is_empty() {
    <p class="notes" style.white-space="pre-wrap">{bee.notes}</p>
  }
}

// Every experiment, with those that she can join first.
view Openings(id: BeeId) {
  live verdicts = notebook.lab.catalog.experiment_ids()
    .map(experiment => (experiment, eligibility.bar(notebook.lab, id, experiment, notebook.now)))
    .sorted_by(((_, bar)) => (bar is not none, bar == :closed))

  <section>
    <h3 class="eyebrow">"What she can still join"</h3>
    if @verdicts.is_empty() { <p class="muted">"The lab has no experiments yet."</p> }
    <ul class="openings" tabindex="-1">
      for (experiment, bar) in @verdicts key experiment {
        <Opening bee={id} experiment={experiment} bar={bar}/>
      }
    </ul>
  </section>
}

view Opening(bee: BeeId, experiment: ExperimentId, bar: eligibility.Bar?) {
  <li class.open={bar is none}>
    <PatternPair design={notebook.lab.design(experiment)}/>
    <div>
      <a href="/experiments/{experiment + 1}">{words.experiment(experiment)}</a>
      if bar is some(reason) {
        <small class.danger={reason is :saw(_)} class.warning={reason is :may_have_seen(_)}>
          {words.bar(reason)}
        </small>
      } else {
        <small class="success">"She can join."</small>
      }
    </div>
    if bar is none {
      <button
        class="small"
        aria-label="Enroll in {words.experiment(experiment)}"
        on.click={enrolling.enroll(bee, experiment)}
      >
        "Enroll"
      </button>
    }
  </li>
}

view PatternsSeen(id: BeeId) {
  live exposures = eligibility.exposures(notebook.lab, id)

  <section>
    <h3 class="eyebrow">"Patterns that she has seen"</h3>
    if @exposures.is_empty() { <p class="muted">"None. She's naive to every pattern."</p> }
    <ul class="seen">
      for exposure in @exposures key exposure.pattern {
        <li class.doubtful={exposure.certain == 0}>
          <PatternCard id={exposure.pattern}/>
          <div>{words.pattern(exposure.pattern)} <small>{words.exposure(exposure)}</small></div>
        </li>
      }
    </ul>
  </section>
}

view Training(id: BeeId) {
  live studies = results.of_bee(notebook.lab, id, notebook.now)

  if not @studies.is_empty() {
    <section>
      <h3 class="eyebrow">"Training"</h3>
      for progress in @studies key progress.enrollment.experiment { <Study progress={progress}/> }
    </section>
  }
}

view Study(progress: Progress) {
  experiment = progress.enrollment.experiment

  <div class="study">
    <div class="row">
      <a href="/experiments/{experiment + 1}">{words.experiment(experiment)}</a>
      <StageBadge stage={progress.stage}/>
    </div>
    <small class="muted">
      "{progress.enrollment.group.label}, {words.reward(experiment, progress.enrollment.group)} · "
      {words.score(results.score(progress.outcomes))}
    </small>
    <TrialStrip outcomes={progress.outcomes} planned={notebook.lab.design(experiment).trials}/>
    <StrayWarning progress={progress}/>
  </div>
}

data PastEvent { what: Text, when: Text }

view History(id: BeeId) {
  bee = notebook.lab.bees[id]
  exclusions = bee.past_exclusions.map(past => PastEvent {
    what: past.exclusion.reason,
    when: "Excluded on {locale.moment_date(past.exclusion.at)}, and reinstated on {locale.moment_date(past.reinstated_at)}",
  })

  deaths = bee.past_deaths.map(past => PastEvent {
    what: words.death(past.death),
    when: "Taken back on {locale.moment_date(past.taken_back_at)}",
  })

  <PastEvents heading="Past exclusions" events={exclusions} class="past-exclusions"/>
  <PastEvents heading="Deaths that were taken back" events={deaths} class="past-deaths"/>
}

view PastEvents(heading: Str, events: [PastEvent], ...ul) {
  if not events.is_empty() {
    <section>
      <h3 class="eyebrow">{heading}</h3>
      <ul ...>
        for at, past in events key at {
          <li><div>{past.what} <small class="muted">{past.when}</small></div></li>
        }
      </ul>
    </section>
  }
}

view HerVisits(id: BeeId) {
  live hers = notebook.lab.visits_by(id)

  if not @hers.is_empty() {
    <section>
      <h3 class="eyebrow">"Latest visits"</h3>
      <VisitList ids={@hers} most={5}/>
      <a href="/visits?bee={bees.number(id)}">
        "See her {@hers.size.with_noun("visit", "visits")} in the log"
      </a>
    </section>
  }
}
