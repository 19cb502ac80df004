// The bees that a glimpse could have been.
import unicode
import ../notebook
import ../parts/badges { StandingBadge }
import ../parts/mark_art { BeePortrait, MarkTag }
import ../parts/pattern_art { PatternCard }
import ../parts/trials { StrayWarning, TrialStrip }
import ../rules/bees { BeeId }
import ../rules/glimpses { Glimpse }
import ../rules/identity
import ../rules/results
import ../rules/standing
import ../rules/training
import ../words

// `on.read` has the whole mark of a bee whom the observer has picked out.
pub view Candidates(glimpse: Glimpse, on.read: Glimpse) {
  live found = identity.candidates(notebook.lab, glimpse, notebook.now)
  live is_few = @found.size <= 4

  <section class="card candidates" aria-label="Candidates">
    <hgroup role="status">
      <h2>{headline(glimpse, @found)}</h2>
      if glimpse.whole_mark() is some(mark)
          and identity.dead_owner(notebook.lab, mark) is some(id) {
        <p class="warning">
          <a href="/bees/{bees.number(id)}">{words.bee(id)}</a>
          " has this mark, and is recorded as dead."
        </p>
      } else {
        <p class="muted">{hint(glimpse, @found)}</p>
      }
    </hgroup>
    if notebook.lab.bees.is_empty() {
      <FirstSteps/>
    } else if @found is [only] and glimpse.dots_seen() > 0 {
      <Identified id={only}/>
    } else {
      <ul tabindex="-1" class.few={@is_few}>
        for id in @found {
          mark = notebook.lab.bees[id].mark
          <li>
            <button
              class="plain"
              aria-label="It's {words.bee(id)}"
              on.click={on.read(glimpses.of(mark))}
            >
              if @is_few { <BeePortrait glimpse={glimpses.of(mark)}/> }
              <MarkTag mark={mark}/>
              <span class="name">{words.bee(id)}</span>
            </button>
          </li>
        }
      </ul>
    }
  </section>
}

fn headline(glimpse: Glimpse, found: [BeeId]) -> Text {
  if notebook.lab.bees.is_empty() { return "No bee has been marked yet" }
  match found {
    [] if identity.fitting(notebook.lab, glimpse).is_empty() => "No bee has such a mark"
    [] => "No living bee fits"
    [only] if glimpse.dots_seen() > 0 => "It's {words.bee(only)}"
    else => "{found.size.with_noun("bee", "bees")} could fit"
  }
}

fn hint(glimpse: Glimpse, found: [BeeId]) -> Text {
  if notebook.lab.bees.is_empty() { return "Mark a newcomer to begin." }
  first = found.first() else return "Check the dots, or allow for poor light or swapped sides."
  if not notebook.lab.may_be_alive(first, notebook.now) {
    return "Only the presumed gone fit. A visit that's logged starts the waiting period again."
  }

  if glimpse.dots_seen() == 0 {
    return "Pick her dots, or pick her out here if you can read all three."
  }

  if found.size == 1 { return "No other living bee fits." }
  spot = identity.most_telling(notebook.lab, glimpse, found)
    else return "Only a better look can tell them apart."
  "Look at her {unicode.lower(spot.label)} next."
}

view FirstSteps() {
  <ol class="first-steps">
    <li>"Check that the " <a href="/paints">"paint colors"</a> " are the ones in your lab."</li>
    <li>
      "Add "
      <a href="/patterns">"two patterns"</a>
      ", and "
      <a href="/experiments">"an experiment"</a>
      " that shows them."
    </li>
    <li>"Mark a bee at the feeder, and enroll her before she sees either one."</li>
    <li>"Come back here to log each choice that she makes."</li>
  </ol>
}

view Identified(id: BeeId) {
  live study =
    training.current(notebook.lab, id).map(it => results.progress(notebook.lab, it, notebook.now))

  <div class="identified">
    <div class="row">
      <MarkTag mark={notebook.lab.bees[id].mark}/>
      <StandingBadge standing={standing.of(notebook.lab, id, notebook.now)}/>
      <a class="end" href="/bees/{bees.number(id)}">"Open her pane"</a>
    </div>
    if @study is some(progress) {
      (experiment, group) = (progress.enrollment.experiment, progress.enrollment.group)
      <div class="row">
        if group != :control {
          <PatternCard id={notebook.lab.design(experiment).target(group)}/>
        }
        <p>
          <strong>{words.experiment(experiment)}</strong>
          <br/>
          "{group.label}, {words.reward(experiment, group)}"
        </p>
      </div>
      <TrialStrip outcomes={progress.outcomes} planned={notebook.lab.design(experiment).trials}/>
      <StrayWarning progress={progress}/>
    } else if notebook.lab.bees[id].exclusion is some(exclusion) {
      <p>"Excluded: {exclusion.reason}"</p>
    } else {
      <p>"She isn't training in any experiment."</p>
    }
  </div>
}
