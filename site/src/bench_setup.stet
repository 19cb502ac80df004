// Where this tab's observer is working, and in what light. No other tab shares it, and it outlasts
// other screens and a reload.
import json { Json }
import storage
import ./notebook
import ./rules/experiments { ExperimentId }

// With no station, the observer is at the feeder.
data Setup is Json { edition: Int, station: ExperimentId? = none, is_light_poor: Bool = false }

live slot = storage.slot("bench", Setup { edition: 0 }, area: :tab, shows_notice: false)

// Until this tab has shown this register's bench, it goes on where the last visit was.
live setup = if @slot.found is some(kept) and kept.edition == notebook.edition {
  kept
} else {
  Setup {
    edition: notebook.edition,
    station: if_open(notebook.lab.visits.last()?.sighting.experiment),
  }
}

// A reload loses an experiment that couldn't be saved.
pub live station = if @setup.station is some(id) and id < notebook.lab.catalog.experiments.size {
  some(id)
} else {
  none
}

pub live is_light_poor = @setup.is_light_poor

// The bench calls this as it appears. From then on, only the observer moves it.
pub fn arrive() { move_to(if_open(@station)) }

pub fn move_to(place: ExperimentId?) { keep(Setup { ..@setup, station: place }) }

pub fn set_light(is_poor: Bool) { keep(Setup { ..@setup, is_light_poor: is_poor }) }

fn keep(changed: Setup) { @slot.set(changed) }

fn if_open(place: ExperimentId?) -> ExperimentId? {
  id = try place
  if notebook.lab.catalog.experiments[id].is_open { id } else { none }
}
