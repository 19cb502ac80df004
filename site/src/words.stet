// How the page names things, and says when they happened.
import locale
import ./notebook
import ./rules/bees { BeeId }
import ./rules/experiments { ExperimentId }
import ./rules/patterns { PatternId }

pub fn bee(id: BeeId) -> Text { notebook.lab.bees[id].title(id) }

pub fn pattern(id: PatternId) -> Text { notebook.lab.catalog.patterns[id].name }

pub fn experiment(id: ExperimentId) -> Text { notebook.lab.catalog.experiments[id].name }

// The page's clock ticks once a minute, so another tab's visit can seem to lie just ahead.
pub fn ago(at: Moment) -> Text {
  if notebook.now - at < 1m { "just now" } else { locale.relative_time(at, notebook.now) }
}
