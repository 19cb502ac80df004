// The visits as CSV, for analysis elsewhere.
import csv
import ./bees
import ./register { Register }
import ./results
import ./visits { VisitId }

const header: List<Text> = [
  "visit", "time", "seen", "candidates", "experiment", "choice", "effect", "group", "correct",
  "dropped", "strayed",
]

pub fn of_visits(lab: Register, ids: [VisitId]) -> Text {
  first_strays = lab.enrollments.map(joined => results.first_stray(lab, joined))
  var sheet = csv.Writer.for_people(',')
  sheet.write_row(header)
  for id in ids {
    sheet.write_row(visit_cells(lab, id) + trial_cells(lab, id, first_strays))
  }

  // Excel needs this mark to read the file as UTF-8.
  "\u{feff}{sheet.take_text()}"
}

fn visit_cells(lab: Register, id: VisitId) -> List<Text> {
  visit = lab.visits[id]
  [
    "{id + 1}",
    "{visit.at}",
    visit.sighting.glimpse.code(lab.paints),
    visit.candidates.map(bee => "{bees.number(bee)}").join(" "),
    visit.sighting.experiment.map(it => "{lab.catalog.experiments[it].name}") else "",
    visit.sighting.choice.map(it => "{lab.catalog.patterns[it].name}") else "",
    visit.effect().label,
  ]
}

// These are blank for a visit that doesn't count as a trial. A control has no correct choice.
// `first_strays` has an entry for each enrollment.
fn trial_cells(lab: Register, id: VisitId, first_strays: [VisitId?]) -> List<Text> {
  visit = lab.visits[id]
  at = lab.enrollments.find_where(
    it => visit.credits(it.bee) and visit.sighting.experiment == it.experiment
  ) else return ["", "", "", ""]
  joined = lab.enrollments[at]
  is_correct = visit.sighting.choice == lab.design(joined.experiment).target(joined.group)
  [
    joined.group.label,
    if joined.group == :control { "" } else { flag(is_correct) },
    flag(not joined.counts(lab.bees)),
    flag(first_strays[at] is some(stray) and stray < id),
  ]
}

fn flag(is_set: Bool) -> Text {
  if is_set { "1" } else { "0" }
}
