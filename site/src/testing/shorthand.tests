// Short ways for a test to write marks, sightings and times.
import ../rules/bees { BeeId, Death }
import ../rules/experiments { ExperimentId }
import ../rules/glimpses { Glimpse }
import ../rules/holds
import ../rules/marks { Mark }
import ../rules/names { Name }
import ../rules/paints
import ../rules/patterns { Figure, Pattern, PatternId, Shape }
import ../rules/register { Register }
import ../rules/visits { Sighting }

// Reads a code such as RWB, in the starter's paints.
pub fn mark(code: Str) -> Mark {
  ids = code.bytes.map(letter => "ROYWGBVPC".find(letter) else panic("no such paint"))
  Mark { left: ids[0], right: ids[1], abdomen: ids[2] }
}

pub fn glimpse(code: Str) -> Glimpse {
  glimpses.from_code(paints.starter_box(), code) else panic("that isn't a code")
}

pub fn seen(code: Str, at: ExperimentId? = none, chose: PatternId? = none) -> Sighting {
  Sighting { glimpse: glimpse(code), experiment: at, choice: chose }
}

pub fn seen_in_poor_light(code: Str, at: ExperimentId? = none) -> Sighting {
  Sighting { glimpse: Glimpse { ..glimpse(code), is_color_unsure: true }, experiment: at }
}

pub fn pattern(name: Name, shape: Shape) -> Pattern {
  Pattern { name, figure: Figure { shape, repeats: 4 } }
}

// Records that she was found dead, with her own mark on the body.
pub fn find_dead(edit lab: Register, id: BeeId, at: Moment, dropped_from: List<ExperimentId> = []) {
  body = glimpses.of(lab.bees[id].mark)
  lab.record_death(id, body, Death { at, kind: :found_dead, dropped_from })
}

// The moment at which this many days have passed since the tests' first morning.
pub fn day(number: Int) -> Moment {
  (Moment.checked_from_ms(1_800_000_000_000) else panic("that's in 2027")) + 24h * number
}

// A page goes by the test's clock, which starts on 1 March 2027.
pub fn days_ago(days: Int) -> Moment { Clock.now() - 24h * days }

// Ways to write a bee's number in a search.
pub fn spellings(number: Int) -> List<Text> {
  ["Bee {number}", " BEE  {number} ", "bee 0{number},"]
}

// Tries to issue a mark in a copy of the register, and returns the reason if it's refused as held.
pub fn refused_for(lab: Register, wanted: Mark, now: Moment) -> holds.Reason? {
  var tried = lab
  _ = tried.mark_bee(wanted, "", now) catch :mark_held(hold) { return hold.reason }
  none
}
