// The registers that tests in several files start from.
import ../rules/experiments { Design, Experiment }
import ../rules/names { Name }
import ../rules/patterns { Shape }
import ../rules/register { Register }
import ./shorthand { days_ago, mark, pattern, seen }

fn with_catalog(cards: [(Name, Shape)], studies: [(Name, Design)]) -> Register {
  var lab = Register()
  for id, (name, shape) in cards { lab.save_pattern(id, pattern(name, shape)) }
  for id, (name, design) in studies { lab.save_experiment(id, Experiment { name, design }) }
  lab
}

// The usual lab, with no bees. Each experiment has its own two patterns, and takes four trials.
// E1 shows Rings and Spokes, which are patterns 0 and 1, and E2 shows Checks and Dots. E3 shows
// Rising and Falling, and also rules out Rings.
pub fn e1_to_e3() -> Register {
  cards: List<(Name, Shape)> = [
    ("Rings", :rings), ("Spokes", :spokes), ("Checks", :checks), ("Dots", :dots),
    ("Rising", :rising), ("Falling", :falling),
  ]

  with_catalog(cards, [
    ("E1", Design { first: 0, second: 1, trials: 4 }),
    ("E2", Design { first: 2, second: 3, trials: 4 }),
    ("E3", Design { first: 4, second: 5, trials: 4, also_unseen: [0] }),
  ])
}

// A lab with what E1 to E3 lack: studies that end after two trials, a control group, and a pattern
// that two of them show. Study 0 shows Rings and Spokes. Study 1 shows Checks and Dots, and has the
// control group. Study 2 shows Dots and Rising bars, and also rules out Rings.
pub fn two_trial_studies() -> Register {
  cards: List<(Name, Shape)> = [
    ("Rings", :rings), ("Spokes", :spokes), ("Checks", :checks), ("Dots", :dots),
    ("Rising bars", :rising),
  ]

  with_catalog(cards, [
    ("Study 0", Design { first: 0, second: 1, trials: 2 }),
    ("Study 1", Design { first: 2, second: 3, trials: 2, has_control: true }),
    ("Study 2", Design { first: 3, second: 4, trials: 2, also_unseen: [0] }),
  ])
}

// The two-trial studies, with Ada (RWB), Bea (RGG) and Cleo (PCY), who were marked two days ago
// and have seen nothing.
pub fn three_bees() -> Register {
  var lab = two_trial_studies()
  for (code, name) in [("RWB", "Ada"), ("RGG", "Bea"), ("PCY", "Cleo")] {
    _ = lab.mark_bee(mark(code), name, days_ago(2))
  }

  lab
}

// E1 to E3, and a bee for each of these codes, who has just been marked.
pub fn just_marked(codes: [Str]) -> Register {
  var lab = e1_to_e3()
  for code in codes { _ = lab.mark_bee(mark(code), "", days_ago(0)) }
  lab
}

// RWB, RGB and RYB may each have been at E1. RWB joined E2, where her one trial was struck out.
pub fn three_candidates(at: Moment) -> Register {
  var lab = e1_to_e3()
  for code in ["RWB", "RGB", "RYB"] { _ = lab.mark_bee(mark(code), "", at) }
  _ = lab.log_visit(seen("R?B", at: 0), at)
  _ = lab.enroll(0, 1, at, 0)
  expect lab.log_visit(seen("RWB", at: 1, chose: 2), at).is_trial
  lab.strike(1)
  lab
}

// Twelve bees, of whom two have names that could pass for another's number. Visit N is bee N's, at
// E1 if N is odd. Visit 13 could be bee 1's or bee 10's, and visit 14 fits nobody.
pub fn twelve_bees() -> Register {
  codes = ["RRR", "OOO", "YYY", "WWW", "GGG", "BBB", "VVV", "PPP", "CCC", "RGB", "GBC", "BCG"]
  var lab = just_marked(codes)
  lab.describe_bee(2, "Bee 2", "")
  lab.describe_bee(3, "11", "")
  for id, code in codes.list() + ["R", "PCY"] {
    _ = lab.log_visit(seen(code, at: id % 2), days_ago(0))
  }

  lab
}
