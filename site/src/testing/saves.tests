// Registers as they're saved, including damaged ones and those of older pages.
import json { Json }
import ../notebook { Notebook }
import ../rules/bees { Bee }
import ../rules/experiments { Experiment }
import ../rules/paints { Paint }
import ../rules/patterns { Pattern }
import ../rules/register { Register }
import ../rules/training { Enrollment }
import ../rules/visits { Visit }
import ./shorthand { mark }

// Whatever a test can put in the browser's storage, or in a backup. Text goes in as it is.
pub trait Savable { as_saved(self) -> Text }

pub Str is Savable {
  fn as_saved(self) -> Text { self }
}

pub Text is Savable {
  fn as_saved(self) -> Text { self }
}

pub Notebook is Savable {
  fn as_saved(self) -> Text { json.encode(self) }
}

pub Register is Savable {
  fn as_saved(self) -> Text { json.encode(Notebook { lab: self }) }
}

pub Saved is Savable {
  fn as_saved(self) -> Text { `{"lab":` + json.encode(self) + "}" }
}

pub fn text_of<T: Savable>(saved: T) -> Text { saved.as_saved() }

// A register as it's saved, with none of its rules, so that a test can damage it.
pub data Saved is Json {
  waiting_days: Int,
  paints: SavedPaints,
  catalog: SavedCatalog,
  bees: List<Bee>,
  enrollments: List<Enrollment>,
  visits: List<Visit>,
}

pub data SavedPaints is Json { all: List<Paint>, lookalikes: List<(Int, Int)> }

pub data SavedCatalog is Json { patterns: List<Pattern>, experiments: List<Experiment> }

pub fn saved_from(lab: Register) -> Saved {
  json.try_decode<Saved>(json.encode(lab)) else panic("they have the same fields")
}

pub fn bee_with(code: Str, marked_at: Moment) -> Bee {
  Bee { mark: mark(code), marked_at, last_sign_at: marked_at }
}

// The page saved this before a visit kept the bees who fit it and were presumed gone.
//
// Bees 1 to 4 are RWB, OWP, PPP and CCC, and were presumed gone when 5 to 8 were marked RGB, RGP,
// PPP and CGC. Then came R?B at E1, R?P in poor light at E2, and PPP and C?C at E1. Bee 4 came
// back, joined E3 and did a trial. GGG and VVV were seen and fit nobody. Last, bees 9 and 10 were
// marked RYB and GGG, and bee 7 was excluded.
const older_bytes: [u8] = embed "older_register.json"

pub fn older_register() -> Text { older_bytes.utf8_lossy() }

// The register as a page would have saved it before `struck_by` was kept.
pub fn without_strike_causes(lab: Register) -> Register {
  text = json.encode(lab)
    .replace(`,"struck_by":"hand"`, "")
    .replace(`,"struck_by":"death_taken_back"`, "")
  older = json.decode<Register>(text)
  expect older.visits.all(visit => visit.struck_by is none)
  older
}
