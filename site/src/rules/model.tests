import json
import ../testing/labs { two_trial_studies }
import ../testing/shorthand { day, glimpse, mark, refused_for, seen }
import ./bees { Death, Exclusion }
import ./eligibility
import ./holds
import ./register { Register }
import ./training

// With so few marks and bees, random steps often meet. Nobody has the last two codes at first.
const codes = ["RWB", "RWG", "RGG", "GGG", "OWB"]

// A sighting in lower case is in poor light, where red and orange look alike.
const sightings = ["RWB", "RWG", "RGG", "RW?", "??G", "???", "GGG", "GG?", "rwb", "owb", "ow?"]

// What each of `two_trial_studies` shows, and what it rules out.
const shown = ["01", "23", "34"]
const ruled_out = ["01", "23", "034"]

type OneOf3 = Int where 0 <= it < 3
type OneOf4 = Int where 0 <= it < 4
type OneOf5 = Int where 0 <= it < 5
type OneOf11 = Int where 0 <= it < 11

type Step =
  | wait_a_month
  | mark_bee(OneOf5)
  | visit(sighting: OneOf11, experiment: OneOf3, did_land: Bool)
  | enroll(bee: OneOf3, experiment: OneOf3)
  | exclude(OneOf3)
  | record_death(OneOf3)
  | take_back_death(OneOf3)
  | strike(trial: OneOf4)
  | restore_trial(trial: OneOf4)

data PlainBee {
  code: Text,
  last_day: Int,
  patterns_seen: Text = "",
  joined: List<Int> = [],
  trials: List<Int> = [0, 0, 0],
  is_excluded: Bool = false,
  is_replaced: Bool = false,
  is_dead: Bool = false,
  shown_while_dead: Text = "",
}

fn PlainBee.is_held(self, today: Int) -> Bool { today - @last_day <= 60 }

fn PlainBee.is_alive(self, today: Int) -> Bool { not @is_dead and @is_held(today) }

fn PlainBee.fits(self, sighting: Str) -> Bool {
  dots = sighting.upper_ascii()
  not @is_replaced
    and [0, 1, 2].all(
      at => dots[at] == '?'
        or dots[at] == @code[at]
        or ("ro".has(sighting[at]) and "RO".has(@code[at]))
    )
}

fn PlainBee.study(self) -> Int? {
  latest = try @joined.last()
  if @is_dead or @is_excluded or @trials[latest] == 2 { none } else { latest }
}

// Each pattern that she may have seen, and on how many visits.
fn PlainBee.sights(self) -> List<(Size, Int)> {
  "01234".bytes
    .map(digit => (Size(digit - '0'), @patterns_seen.bytes.count(it => it == digit)))
    .filter(it => it.1 > 0)
}

fn PlainBee.can_join(self, experiment: Int, today: Int) -> Bool {
  is_naive = not ruled_out[experiment].bytes.any(pattern => @patterns_seen.has(pattern))
  is_free = @study() is none and not @is_excluded and not @joined.has(experiment)
  is_naive and is_free and @is_alive(today)
}

data PlainTrial {
  visit: Int,
  bee: Int,
  experiment: Int,
  // The bees who fit it while they were recorded as dead, and whether one of them was alive.
  dead: List<Int>,
  is_ambiguous: Bool = false,
  counts: Bool = true,
}

data Both {
  lab: Register,
  plain: List<PlainBee> = [],
  // The last day on which each code was read, and the last on which it fit nobody.
  readings: Map<Text, Int> = Map(),
  strangers: Map<Text, Int> = Map(),
  trials: List<PlainTrial> = [],
  today: Int = 0,
}

fn Both.mark_bee(edit self, code: Str) {
  if @plain.any(bee => bee.code == code and bee.is_held(@today)) {
    expect refused_for(@lab, mark(code), day(@today)) is some(:given_to(_, _))
    return
  }

  if @readings.get(code) is some(seen_on) and @today - seen_on <= 60 {
    expect holds.on_mark(@lab, mark(code), day(@today))?.until == day(seen_on + 60)
    expect refused_for(@lab, mark(code), day(@today))
      == if @strangers.get(code) == seen_on {
        :seen_on_unknown_bee(day(seen_on))
      } else {
        :read_on_known_bee(day(seen_on))
      }

    return
  }

  _ = @lab.mark_bee(mark(code), "", day(@today))
  for edit bee in @plain {
    if bee.code == code { bee.is_replaced = true }
  }

  @plain.push(PlainBee { code, last_day: @today })
}

fn Both.visit(edit self, sighting: Str, experiment: OneOf3, did_land: Bool) {
  choice: Size? = if did_land { Size(shown[experiment][0] - '0') } else { none }
  code = sighting.upper_ascii()
  var report = seen(code, at: experiment, chose: choice)
  report.glimpse.is_color_unsure = code != sighting
  _ = @lab.log_visit(report, day(@today))

  living = @plain.count(bee => bee.fits(sighting) and bee.is_alive(@today))
  count = if living > 0 {
    living
  } else {
    @plain.count(bee => bee.fits(sighting) and not bee.is_dead)
  }

  @readings[code] = @today
  if count == 0 { @strangers[code] = @today }
  dead = List
    .filled_by(@plain.size, id => Int(id))
    .filter(id => @plain[id].is_dead and @plain[id].fits(sighting))
  for id in 0..@plain.size {
    edit bee = @plain[id]
    if not bee.fits(sighting) { continue }
    if bee.is_dead {
      bee.shown_while_dead.add(shown[experiment])
      continue
    }

    bee.patterns_seen.add(shown[experiment])
    if living > 0 and not bee.is_alive(@today) { continue }
    if count == 1 and did_land and bee.study() == experiment {
      bee.trials[experiment] += 1
      @trials.push(PlainTrial { visit: @lab.visits.size - 1, bee: id, experiment, dead })
    }

    bee.last_day = @today
  }
}

fn Both.enroll(edit self, bee: OneOf3, experiment: OneOf3) {
  if @plain[bee].can_join(experiment, @today) {
    _ = @lab.enroll(bee, experiment, day(@today), 0)
    @plain[bee].joined.push(experiment)
  } else {
    expect @lab.enroll(bee, experiment, day(@today), 0) fails :barred(_)
  }
}

fn Both.exclude(edit self, bee: OneOf3) {
  exclusion = Exclusion { at: day(@today), reason: "Hurt" }
  if @plain[bee].is_excluded {
    expect @lab.exclude(bee, exclusion) fails :already_excluded
  } else {
    @lab.exclude(bee, exclusion)
    @plain[bee].is_excluded = true
  }
}

fn Both.record_death(edit self, bee: OneOf3) {
  (body, death) = (glimpse(@plain[bee].code), Death { at: day(@today), kind: :collected })
  if @plain[bee].is_dead {
    expect @lab.record_death(bee, body, death) fails :already_dead
  } else if @plain[bee].is_replaced {
    expect @lab.record_death(bee, body, death) fails :mark_reissued
  } else {
    @lab.record_death(bee, body, death)
    @plain[bee].is_dead = true
  }
}

fn Both.take_back_death(edit self, id: OneOf3) {
  if not @plain[id].is_dead or @plain[id].is_replaced {
    expect @lab.take_back_death(id, day(@today)) fails :not_dead | :mark_reissued
    return
  }

  struck = @trials.filter(trial => trial.counts and trial.dead.has(id))
  expect @lab.trials_at_stake(id) == struck.size
  @lab.take_back_death(id, day(@today))
  for trial in struck { @plain[trial.bee].trials[trial.experiment] -= 1 }
  for edit trial in @trials {
    if trial.dead.has(id) { (trial.counts, trial.is_ambiguous) = (false, true) }
  }

  edit bee = @plain[id]
  bee.patterns_seen.add(replace(edit bee.shown_while_dead, ""))
  (bee.is_dead, bee.last_day) = (false, @today)
}

fn Both.strike(edit self, pick: OneOf4) {
  if @trials.is_empty() { return }
  edit trial = @trials[pick % @trials.size]
  @lab.strike(trial.visit)
  if trial.counts { @plain[trial.bee].trials[trial.experiment] -= 1 }
  trial.counts = false
}

fn Both.restore_trial(edit self, pick: OneOf4) {
  if @trials.is_empty() { return }
  edit trial = @trials[pick % @trials.size]
  if trial.counts {
    expect @lab.restore_trial(trial.visit) fails :not_struck
  } else if trial.is_ambiguous {
    expect @lab.restore_trial(trial.visit) fails :ambiguous_trial
  } else if @plain[trial.bee].trials[trial.experiment] == 2 {
    expect @lab.restore_trial(trial.visit) fails :all_trials_done(_, _)
  } else {
    @lab.restore_trial(trial.visit)
    @plain[trial.bee].trials[trial.experiment] += 1
    trial.counts = true
  }
}

fn Both.compare(self) {
  for id, bee in @plain {
    expect @lab.may_be_alive(id, day(@today)) == bee.is_alive(@today)
    expect eligibility.exposures(@lab, id).map(it => (it.pattern, it.certain + it.possible))
      == bee.sights()
    for experiment in 0..3 {
      expect training.trials_done(@lab, id, experiment) == bee.trials[experiment]
      expect (eligibility.bar(@lab, id, experiment, day(@today)) is none)
        == bee.can_join(experiment, @today)
    }
  }
}

fn play(steps: [Step]) {
  var both = Both { lab: two_trial_studies() }
  for code in codes[..3] { both.mark_bee(code) }
  both.enroll(0, 0)
  for step in steps {
    match step {
      :wait_a_month => both.today += 30
      :mark_bee(code) => both.mark_bee(codes[code])
      :visit(sighting, experiment, did_land) =>
        both.visit(sightings[sighting], experiment, did_land)
      :enroll(bee, experiment) => both.enroll(bee, experiment)
      :exclude(bee) => both.exclude(bee)
      :record_death(bee) => both.record_death(bee)
      :take_back_death(bee) => both.take_back_death(bee)
      :strike(trial) => both.strike(trial)
      :restore_trial(trial) => both.restore_trial(trial)
    }

    both.compare()
  }

  expect json.try_decode<Register>(json.encode(both.lab)) == both.lab
}

test "the register agrees with a plain model" (steps: List<Step>) { play(steps) }

// Random steps seldom strike out a trial, so here the trainee earns one that fits two dead bees.
test "it agrees when deaths are taken back mid-season" (first: List<Step>, second: List<Step>) {
  start: List<Step> = [:record_death(1), :record_death(2), :visit(5, 0, true)]
  play(start + first + [:take_back_death(1)] + second + [:take_back_death(2), :restore_trial(0)])
}

test "it agrees when a trial is struck out and made up" (first: List<Step>, second: List<Step>) {
  trial = Step.visit(0, 0, true)
  start: List<Step> = [trial, trial, :strike(0)]
  play(
    start
      + first
      + [trial, :restore_trial(0), :strike(1)]
      + second
      + [:restore_trial(0), :restore_trial(1)]
  )
}
