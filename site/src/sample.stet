// A made-up season, which a first visit opens with. It's built through the register's own rules.
import random { Rng }
import ./rules/bees { BeeId, Death, Exclusion }
import ./rules/experiments { Design, Experiment, ExperimentId }
import ./rules/glimpses { Glimpse }
import ./rules/patterns { Figure, Pattern, Repeats, Shape }
import ./rules/names { Name }
import ./rules/register { Register }
import ./rules/visits { Sighting }

const pilot = 0
const flowers = 1
const obliques = 2
const counting = 3

type Season { lab: Register, ends_at: Moment, now: Moment, dice: Rng }

pub fn season(ends_at: Moment) -> Register {
  var season = Season { lab: Register(), ends_at, now: ends_at, dice: random.new(11) }
  season.play() catch _ { panic("the sample breaks the register's rules") }
  season.lab
}

fn Season.play(edit self) {
  @add_patterns()
  @add_experiments()

  @go_to(days_ago: 80)
  for (code, name) in [("OOG", "Acacia"), ("WWP", "Hovea")] { _ = @mark(code, name) }

  @go_to(days_ago: 24)
  wattle = @mark("RWB", "Wattle")
  banksia = @mark("GRP", "Banksia")
  @train([wattle, banksia], pilot, trials: 15, ceiling: 0.95)
  @lab.save_experiment(pilot, Experiment { ..@lab.catalog.experiments[pilot], is_open: false })

  @go_to(days_ago: 12)
  @train(
    [wattle, @mark("BOC", "Waratah"), @mark("PRO", "Boronia"), @mark("YGC", "Hakea")],
    flowers,
    trials: 30,
    ceiling: 0.92,
  )

  @go_to(days_ago: 6)
  correa = @mark("PYW", "Correa")
  @train([correa], flowers, trials: 8, ceiling: 0.5)
  @lab.exclude(correa, Exclusion {
    at: @now,
    reason: "Always lands on the left",
    dropped_from: [flowers],
  })

  @go_to(days_ago: 4)
  tuart = @mark("CCR", "Tuart")
  @train([tuart], obliques, trials: 7, ceiling: 0.85)
  @now += 3h
  @lab.record_death(tuart, @read("CCR"), Death {
    at: @now,
    kind: :found_dead,
    note: "In a web by the feeder",
    dropped_from: [obliques],
  })

  @go_to(days_ago: 3)
  @train([@mark("GVY", "Myrtle"), @mark("CWG", "Jarrah")], obliques, trials: 20, ceiling: 0.85)

  @go_to(days_ago: 1)
  @train(
    [@mark("WBR", "Karri"), @mark("BPB", "Mallee"), @mark("VCP", "Kunzea")],
    counting,
    trials: 20,
    ceiling: 0.85,
  )

  @now = @ends_at - 3h
  for (code, name) in [("GPG", "Grevillea"), ("CGV", "Daisy")] { _ = @mark(code, name) }
  @train([banksia, @mark("RCY", "Lilly")], flowers, trials: 13, ceiling: 0.9)
  @see("?PG", none)
  @see("C??", flowers)
}

fn Season.add_patterns(edit self) {
  cards: List<(Name, Shape, Repeats)> = [
    ("Vertical grating", :vertical, 4),
    ("Horizontal grating", :horizontal, 4),
    ("Rings", :rings, 3),
    ("Star", :spokes, 6),
    ("Rising grating", :rising, 4),
    ("Falling grating", :falling, 4),
    ("Two dots", :dots, 2),
    ("Five dots", :dots, 5),
    ("Checkerboard", :checks, 3),
    ("Pinwheel", :pinwheel, 5),
  ]

  for id, (name, shape, repeats) in cards {
    @lab.save_pattern(id, Pattern { name, figure: Figure { shape, repeats } })
  }
}

fn Season.add_experiments(edit self) {
  @lab.save_experiment(pilot, Experiment {
    name: "Grating pilot",
    question: "Does the new rotating screen work for a task that bees are known to learn?",
    design: Design { first: 0, second: 1, trials: 15 },
  })

  @lab.save_experiment(flowers, Experiment {
    name: "Flower shapes",
    question: "Are radial patterns learned faster than concentric ones?",
    design: Design { first: 2, second: 3, also_unseen: [9], trials: 30 },
  })

  @lab.save_experiment(obliques, Experiment {
    name: "Oblique gratings",
    question: "Can a bee who has never seen a grating tell 45° from 135°?",
    design: Design { first: 4, second: 5, also_unseen: [0, 1], trials: 20 },
  })

  @lab.save_experiment(counting, Experiment {
    name: "More or fewer",
    question: "Can bees choose by the number of dots alone?",
    design: Design { first: 6, second: 7, has_control: true, trials: 25 },
  })
}

fn Season.go_to(edit self, days_ago: Int = 0) { @now = @ends_at - 24h * days_ago - 4h }

fn Season.read(self, code: Str) -> Glimpse {
  glimpses.from_code(@lab.paints, code) else panic("the sample's codes are in the starter's paints")
}

fn Season.mark(edit self, code: Str, name: Str) -> BeeId {
  @now += 4m
  @lab.mark_bee(@read(code).whole_mark() else panic("a mark has three dots"), name, @now)
}

fn Season.see(edit self, code: Str, experiment: ExperimentId?) {
  @now += 9m
  _ = @lab.log_visit(Sighting { glimpse: @read(code), experiment }, @now)
}

// Each bee starts at chance, and climbs toward the ceiling unless she's a control.
fn Season.train(
  edit self,
  bees: [BeeId],
  experiment: ExperimentId,
  trials: Int = 0,
  ceiling: F64 = 1.0,
) {
  design = copy @lab.design(experiment)
  var members = List<(Glimpse, experiments.Group)>()
  for bee in bees {
    group = @lab.enroll(bee, experiment, @now, @dice.below(6))
    members.push((glimpses.of(@lab.bees[bee].mark), group))
  }

  for trial in 0..trials {
    for (glimpse, group) in members {
      learned = if group == :control { 0.0 } else { min(1.0, F64(trial) / 18.0) }
      target = design.target(group)
      other = if target == design.first { design.second } else { design.first }
      choice = if @dice.float() < 0.5 + (ceiling - 0.5) * learned { target } else { other }
      @now += 2m + 1s * @dice.below(180)
      _ = @lab.log_visit(Sighting { glimpse, experiment, choice }, @now)
    }
  }
}
