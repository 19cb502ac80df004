// The register as this browser keeps it, and the time that it's read at.
import json { Json }
import storage
import ./rules/register { Register }
import ./sample

pub const storage_key = "marked-bees"

pub data Notebook { lab: Register, is_sample: Bool = false }
pub Notebook is Json

// The screens are drawn for this time. A change reads the clock afresh.
pub var now = Clock.now()

var opened_at = Clock.now()

live slot = storage.slot(storage_key, Notebook { lab: sample.season(@opened_at), is_sample: true })

pub live lab = @slot.value.lab
pub live is_sample = @slot.value.is_sample

task follow_the_clock {
  loop {
    await sleep(1m)
    @now = Clock.now()
  }
}

// Changes the newest register that any tab has saved. A change that's refused saves nothing.
pub fn change<R: Owned, E>(make_change: pure fn(edit Register, Moment) -> R fails E) -> R fails E {
  @now = Clock.now()
  at = @now
  @slot.change(notebook => make_change(edit notebook.lab, at))
}
