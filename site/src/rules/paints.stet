// The lab's paints, and which of them can be mistaken for each other.
import colors { Color }
import json { Json }
import ./names { Name }

// A paint's place in the box. Paints are never removed, so it doesn't change.
pub type PaintId = Size

// A paint's letter stands for it in a mark's code, as R does in RWB.
pub type Letter = Text where it.size == 1 and it[0] is 'A'..='Z', "must be one capital letter"

pub data Paint { name: Name, letter: Letter, color: Color, is_in_stock: Bool = true }
pub Paint is Json

// Each case has the paint that already has this name, letter or color.
pub type PaintClash = name(Name) | letter(Name) | color(Name)

pub type Paintbox {
  pub readonly all: List<Paint> = [],
  pub readonly lookalikes: List<(PaintId, PaintId)> = [],
}
  claim every pair in @lookalikes { pair.0 < @all.size and pair.1 < @all.size }
  // One paint under two entries would let the same dots be issued as two marks.
  // allow(slow-guard): each paint has its own letter, so there are at most 26.
  claim every later in 0..@all.size {
    every earlier in 0..later {
      @all[earlier].letter != @all[later].letter and @all[earlier].color != @all[later].color
    }
  }

pub Paintbox is Json

pub fn Paintbox.new() -> Paintbox { Paintbox {} }

// Whether a dot of one paint could pass for a dot of the other.
pub fn Paintbox.are_alike(self, a: PaintId, b: PaintId) -> Bool {
  claim result == (a == b or @lookalikes.has((a, b)) or @lookalikes.has((b, a)))

  a == b or @lookalikes.any(pair => (pair.0 == a and pair.1 == b) or (pair.0 == b and pair.1 == a))
}

pub fn Paintbox.lookalikes_of(self, id: PaintId) -> List<PaintId> {
  @ids().filter(other => other != id and @are_alike(id, other))
}

pub fn Paintbox.ids(self) -> List<PaintId> { List.filled_by(@all.size, id => id) }

pub fn Paintbox.is_in_stock(self, id: PaintId) -> Bool { id < @all.size and @all[id].is_in_stock }

// Changes the paint that has this id, or adds one if the id is the next that's free.
pub fn Paintbox.save(edit self, id: PaintId, paint: Paint, lookalikes: [PaintId]) {
  require id <= @all.size and lookalikes.all(other => other < @all.size)
  claim @all.size >= old @all.size
  claim if fails { identical(self, old self) } else { @all[id] == paint }
  claim every other, was in old @all { other == id or @all[other] == was }

  // It looks like just the paints that were given, and no other pair changes.
  claim if succeeds {
    every other: PaintId {
      other == id or @are_alike(id, other) == lookalikes.has(other)
    }
  }

  claim every a: PaintId {
    every b: PaintId {
      a == id or b == id or @are_alike(a, b) == (old self).are_alike(a, b)
    }
  }

  for other_id, other in @all {
    if other_id == id { continue }
    if names.are_same(other.name, paint.name) { fail PaintClash.name(other.name) }
    if other.letter == paint.letter { fail PaintClash.letter(other.name) }
    if other.color == paint.color { fail PaintClash.color(other.name) }
  }

  if id == @all.size { @all.push(paint) } else { @all[id] = paint }
  @lookalikes.retain(pair => pair.0 != id and pair.1 != id)
  @lookalikes.append(lookalikes.map(other => (id, other)))
}

// The distance in Oklab below which two small dots are hard to tell apart on a moving bee.
const confusing_distance = 0.2

// The paints that a new color is likely to be mistaken for. The lab has the last word.
pub fn Paintbox.close_to(self, color: Color) -> List<PaintId> {
  @ids().filter(id => distance(@all[id].color, color) < confusing_distance)
}

fn distance(a: Color, b: Color) -> F64 {
  (one, other) = (a.to_oklab(), b.to_oklab())
  (light, red, yellow) = (one.0 - other.0, one.1 - other.1, one.2 - other.2)
  (light * light + red * red + yellow * yellow).sqrt()
}

// The paints that a new register starts with.
pub fn starter_box() -> Paintbox {
  Paintbox {
    all: [
      Paint { name: "Red", letter: "R", color: colors.rgb(0xe0, 0x2b, 0x2b) },
      Paint { name: "Orange", letter: "O", color: colors.rgb(0xff, 0x8a, 0x1f) },
      Paint { name: "Yellow", letter: "Y", color: colors.rgb(0xff, 0xe1, 0x35) },
      Paint { name: "White", letter: "W", color: colors.rgb(0xff, 0xff, 0xff) },
      Paint { name: "Green", letter: "G", color: colors.rgb(0x1f, 0xb2, 0x5a) },
      Paint { name: "Blue", letter: "B", color: colors.rgb(0x25, 0x6b, 0xf0) },
      Paint { name: "Violet", letter: "V", color: colors.rgb(0x9b, 0x4d, 0xe8) },
      Paint { name: "Pink", letter: "P", color: colors.rgb(0xff, 0x8f, 0xd0) },
      Paint { name: "Cyan", letter: "C", color: colors.rgb(0x45, 0xdc, 0xf0) },
    ],
    lookalikes: [(0, 1), (2, 3), (5, 6)],
  }
}
