// One word for where a bee stands.
import ./bees { BeeId }
import ./register { Register }
import ./training

pub table Standing | label: Str {
  training         | "In training"
  available        | "Available"
  excluded         | "Excluded"
  gone             | "Presumed gone"
  dead             | "Dead"
}

pub fn of(lab: Register, bee: BeeId, now: Moment) -> Standing {
  if lab.bees[bee].is_dead() { return :dead }
  if lab.bees[bee].exclusion is not none { return :excluded }
  if not lab.may_be_alive(bee, now) { return :gone }
  if training.current(lab, bee) is none { :available } else { :training }
}
