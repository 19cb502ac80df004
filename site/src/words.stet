// How the page puts the register into words.
import locale
import ./notebook
import ./rules/bees { BeeId, Death }
import ./rules/catalog { CatalogRefusal }
import ./rules/eligibility { Bar, Exposure }
import ./rules/experiments { ExperimentId, Group }
import ./rules/holds { Hold }
import ./rules/marks { Mark }
import ./rules/paints { PaintClash, PaintId }
import ./rules/patterns { PatternId }
import ./rules/register { Refusal }
import ./rules/results { Score }
import ./rules/visits { Visit }

pub fn bee(id: BeeId) -> Text { notebook.lab.bees[id].title(id) }

// Names up to three bees as alternatives, and counts any more than that.
pub fn some_bees(ids: [BeeId]) -> Text {
  if ids.size > 3 { "{ids.size} bees" } else { locale.list(ids.map(bee), list_type: :disjunction) }
}

pub fn all_bees(ids: [BeeId]) -> Text {
  if ids.size > 3 { "{ids.size} bees" } else { locale.list(ids.map(bee)) }
}

pub fn visitor(visit: Visit) -> Text {
  if visit.candidates.is_empty() { return "An unknown bee" }
  if visit.candidates.size > 3 {
    "One of {some_bees(visit.candidates)}"
  } else {
    some_bees(visit.candidates)
  }
}

pub fn deed(visit: Visit) -> Text {
  id = visit.sighting.experiment else return "At the feeder"
  choice = visit.sighting.choice else return "Didn't land at {experiment(id)}"
  "Chose {pattern(choice)} at {experiment(id)}"
}

pub fn death(record: Death) -> Text {
  when = "{record.kind.label} on {locale.moment_date(record.at)}"
  if record.note.is_empty() { when } else { "{when}: {record.note}" }
}

pub fn paint(id: PaintId) -> Text { notebook.lab.paints.all[id].name }

pub fn pattern(id: PatternId) -> Text { notebook.lab.catalog.patterns[id].name }

pub fn experiment(id: ExperimentId) -> Text { notebook.lab.catalog.experiments[id].name }

pub fn mark(dots: Mark) -> Text {
  "{paint(dots.left)} left, {paint(dots.right)} right, {paint(dots.abdomen)} abdomen"
}

pub fn reward(id: ExperimentId, group: Group) -> Text {
  if group == :control { return "rewarded at both patterns" }
  "rewarded at {pattern(notebook.lab.design(id).target(group))}"
}

pub fn score(tally: Score) -> Text {
  percent = tally.percent() else return "no trials yet"
  "{tally.correct} of {tally.trials} ({percent}%)"
}

pub fn exposure(seen: Exposure) -> Text {
  if seen.certain == 0 {
    return "possibly, on {seen.possible.with_noun("visit", "visits")}"
  }

  visits = seen.certain.with_noun("visit", "visits")
  if seen.possible == 0 { visits } else { "{visits}, and possibly {seen.possible} more" }
}

pub fn bar(reason: Bar) -> Text {
  match reason {
    :already_joined => "She has already joined."
    :dead => "She's recorded as dead."
    :excluded => "She's excluded."
    :closed => "It's closed."
    :saw(id) => "She has seen {pattern(id)}."
    :may_have_seen(id) => "She may have seen {pattern(id)}."
    :presumed_gone => "She hasn't been seen within the waiting period."
    :mark_reissued => "Her mark has gone to another bee."
    :busy_in(id) => "She has to finish {experiment(id)} first."
  }
}

pub fn hold(held: Hold) -> Text {
  until = "It's held until {locale.moment_date(held.until)}."
  match held.reason {
    :given_to(id, read_at) => {
      why = if notebook.lab.bees[id].is_dead() {
        "is recorded as dead, but that could be a mistake"
      } else {
        "may still be alive"
      }

      hers = "{bee(id)} has this mark and {why}. {until}"
      at = read_at else return hers
      "{hers} It was last read on {locale.moment_date(at)}."
    }
    :seen_on_unknown_bee(at) =>
      "An unknown bee was seen with this mark on {locale.moment_date(at)}. {until}"
    :read_on_known_bee(at) => "This mark was read on {locale.moment_date(at)}. {until}"
  }
}

pub fn refusal(reason: Refusal) -> Text {
  match reason {
    :mark_held(held) => hold(held)
    :out_of_stock => "One of these paints is out of stock."
    :already_reissued(id) => "{bee(id)} would count as alive again, but her mark has gone to another bee. Choose a shorter period for now."
    :barred(why) => "She can't join. {bar(why)}"
    :already_excluded => "She's already excluded. To change why, reinstate her first."
    :already_dead => "She's already recorded as dead."
    :not_dead => "She isn't recorded as dead."
    :not_her_body => "That isn't her whole mark. All three dots on the body have to match hers."
    :mark_reissued => "Her mark has gone to another bee, so this can't be done."
    :design_in_use => "This experiment has begun, so its design can't change."
    :paint_in_use => "A bee's mark or a logged visit uses this paint, so its name and letter can't change. Add a different paint as a new one."
    :not_the_last_visit => "Another visit has been logged since, so this one can't be undone."
    :not_struck => "This isn't a trial that's struck out."
    :ambiguous_trial => "This trial can't be restored. It also fit a bee whose death has been taken back, so it may have been hers."
    :all_trials_done(her, id) => {
      planned = notebook.lab.design(id).trials.with_noun("planned trial", "planned trials")
      "{bee(her)} already has her {planned} in {experiment(id)}, so this one can't be restored."
    }
  }
}

pub fn catalog_refusal(reason: CatalogRefusal) -> Text {
  match reason {
    :name_taken(name) => "The name {name} is taken."
    :figure_taken(name) => "This is the same figure as {name}. Under a second name, it would let a trained bee pass for a naive one."
    :figure_in_use => "An experiment relies on this pattern, so only its name can change."
  }
}

pub fn paint_clash(clash: PaintClash) -> Text {
  match clash {
    :name(other) => "There's already a paint called {other}."
    :letter(other) => "{other} already has this letter."
    :color(other) => "{other} already has this color."
  }
}

pub const conflict = "Someone has just changed this in another tab, so yours wasn't saved. Copy what you need, and then cancel and edit it again."
