// What an observer made out of a mark, and the marks that it could have been.
import json { Json }
import ./marks { Mark, Spot }
import ./paints { PaintId, Paintbox }

// A dot that wasn't seen is none.
pub data Glimpse {
  left: PaintId? = none,
  right: PaintId? = none,
  abdomen: PaintId? = none,
  is_color_unsure: Bool = false,
  is_side_unsure: Bool = false,
}

pub Glimpse is Json

pub fn of(mark: Mark) -> Glimpse {
  Glimpse { left: mark.left, right: mark.right, abdomen: mark.abdomen }
}

pub fn Glimpse.dots(self) -> [PaintId?; 3] { [@left, @right, @abdomen] }

pub fn Glimpse.dots_seen(self) -> Int { @dots().count(dot => dot is not none) }

// The mark that was read, if no dot is missing.
pub fn Glimpse.whole_mark(self) -> Mark? {
  Mark { left: try @left, right: try @right, abdomen: try @abdomen }
}

pub fn Glimpse.with_dot(self, spot: Spot, dot: PaintId?) -> Glimpse {
  match spot {
    :left => Glimpse { ..self, left: dot }
    :right => Glimpse { ..self, right: dot }
    :abdomen => Glimpse { ..self, abdomen: dot }
  }
}

// Whether a bee with this mark could be the one that was seen.
pub fn Glimpse.fits(self, box: Paintbox, mark: Mark) -> Bool {
  @fits_as_read(box, mark) or (@is_side_unsure and @fits_as_read(box, mark.mirrored()))
}

fn Glimpse.fits_as_read(self, box: Paintbox, mark: Mark) -> Bool {
  @could_be(box, @left, mark.left)
    and @could_be(box, @right, mark.right)
    and @could_be(box, @abdomen, mark.abdomen)
}

fn Glimpse.could_be(self, box: Paintbox, dot: PaintId?, paint: PaintId) -> Bool {
  seen = dot else return true
  seen == paint or (@is_color_unsure and box.are_alike(seen, paint))
}

// Every dot that was seen was read correctly.
spec fn is_true_to(glimpse: Glimpse, mark: Mark) -> Bool {
  (glimpse.left is none or glimpse.left == mark.left)
    and (glimpse.right is none or glimpse.right == mark.right)
    and (glimpse.abdomen is none or glimpse.abdomen == mark.abdomen)
}

// Neither a hidden dot nor a doubt ever rules out the bee who was really there.
pub proof fn keeps_the_true_mark(box: Paintbox, glimpse: Glimpse, mark: Mark) {
  claim if is_true_to(glimpse, mark) { glimpse.fits(box, mark) }
  claim if glimpse.is_side_unsure and is_true_to(glimpse, mark.mirrored()) {
    glimpse.fits(box, mark)
  }
}

// A gap of two is what makes a mark hard to confuse: any two of her dots rule the other bee out,
// whatever doubts the observer has.
pub proof fn two_dots_are_enough(box: Paintbox, glimpse: Glimpse, hers: Mark, other: Mark) {
  require is_true_to(glimpse, hers) and glimpse.dots_seen() >= 2
  claim if marks.gap(box, hers, other) >= 2 { not glimpse.fits(box, other) }
}

// A code such as R?B, with a question mark for each dot that wasn't seen.
pub fn Glimpse.code(self, box: Paintbox) -> Text {
  @dots().map(dot => if dot is some(id) { "{box.all[id].letter}" } else { "?" }).join("")
}

// Reads a code as it's being typed, so dots that are missing from its end weren't seen.
pub fn from_code(box: Paintbox, typed: Str) -> Glimpse? {
  letters = typed.trim().upper_ascii()
  if letters.size > Spot.all.size { return none }

  var glimpse = Glimpse {}
  for at, letter in letters.bytes {
    if letter == '?' { continue }
    paint = try box.all.find_where(it => it.letter[0] == letter)
    glimpse = glimpse.with_dot(Spot.all[at], paint)
  }

  glimpse
}
