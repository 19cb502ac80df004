// Where a bee was seen and what she chose, with what logging that would do.
import browser
import icons { Icon }
import ../notebook
import ../parts/pattern_art { PatternCard }
import ../rules/bees { BeeId }
import ../rules/eligibility
import ../rules/experiments { ExperimentId }
import ../rules/glimpses { Glimpse }
import ../rules/identity
import ../rules/patterns { PatternId }
import ../rules/training
import ../words

// With no station, she's at the feeder.
pub view LogCard(
  glimpse: Glimpse,
  station: ExperimentId?,
  on.move: ExperimentId?,
  on.log: PatternId?,
) {
  live found = identity.candidates(notebook.lab, glimpse, notebook.now)
  live stations = notebook.lab.catalog.experiment_ids()
    .filter(id => notebook.lab.catalog.experiments[id].is_open or station == id)

  task keep_station_in_view {
    restart on station, @stations.map(words.experiment)

    await next_draw()
    row = document.element("div.stations")
    reveal_station(row)
    ResizeObserver(_ => reveal_station(row)).observe(row)
  }

  <section class="card log" aria-label="Log the visit">
    <div class="stations" role="group" aria-label="Where she is">
      <button class="small" aria-pressed={station is none} on.click={on.move(none)}>
        "Feeder"
      </button>
      for id in @stations {
        <button class="small" aria-pressed={station == id} on.click={on.move(id)}>
          {words.experiment(id)}
        </button>
      }
    </div>
    <div class="choices">
      if station is some(id) {
        for at, pattern in notebook.lab.design(id).shown() key at {
          <button aria-label="Chose {words.pattern(pattern)}" on.click={on.log(pattern)}>
            <PatternCard id={pattern}/>
            "Chose {words.pattern(pattern)}"
            <kbd>"{at + 1}"</kbd>
          </button>
        }
        <button aria-label="Didn't land" on.click={on.log(none)}>
          <Icon name={icons.wind}/>"Didn't land"<kbd>"0"</kbd>
        </button>
      } else {
        <button aria-label="Seen at the feeder" on.click={on.log(none)}>
          <Icon name={icons.droplet}/>"Seen at the feeder"<kbd>"0"</kbd>
        </button>
      }
    </div>
    if glimpse.dots_seen() == 0 {
      <p class="forecast muted">
        "To work by keyboard, type her code, such as R?B, and then a button's number."
      </p>
    } else {
      <Forecast found={@found} station={station}/>
    }
  </section>
}

// On a phone, the stations' row scrolls sideways. This moves just the row, and never the page.
fn reveal_station(row: Element) {
  chosen = row.query_selector("[aria-pressed=true]") else return
  (frame, button) = (row.get_bounding_client_rect(), chosen.get_bounding_client_rect())
  row.scroll_by(left: min(button.left - frame.left, max(button.right - frame.right, 0.0)))
}

view Forecast(found: [BeeId], station: ExperimentId?) {
  <p class="forecast">
    if found.is_empty() {
      "This is logged as an unknown bee."
    } else if station is none {
      "The feeder has no patterns, so this is only a sign of life."
    } else if training.trainee(notebook.lab, found, station) is some(joined) {
      done = training.trials_done(notebook.lab, joined.bee, joined.experiment)
      <strong class="success">
        "A choice is her trial {done + 1} of {notebook.lab.design(joined.experiment).trials}."
      </strong>
    } else if station is some(experiment) {
      <strong class="warning">{no_trial(found)}</strong>
      {cost(found, experiment)}
    }
  </p>
}

fn no_trial(found: [BeeId]) -> Text {
  if found.size == 1 {
    return "She isn't training here, so it's no trial, but she has seen both patterns."
  }

  "It's ambiguous, so nobody gets a trial, and each of them may have seen both patterns."
}

fn cost(found: [BeeId], experiment: ExperimentId) -> Text {
  shown = notebook.lab.design(experiment).shown()
  losers = found.filter(bee => eligibility.would_lose_out(notebook.lab, bee, shown, notebook.now))
  if losers.is_empty() {
    ""
  } else {
    " That leaves fewer experiments for {words.all_bees(losers)}."
  }
}
