// What an observer made out of a mark, and the marks that it could have been.
import json { Json }
import ./marks { Mark, Spot }
import ./paints { PaintId, Paintbox }

// A dot that wasn't seen is none.
pub data Glimpse {
  left: PaintId? = none,
  right: PaintId? = none,
  abdomen: PaintId? = none,
  is_color_unsure: Bool = false,
  is_side_unsure: Bool = false,
}

pub Glimpse is Json

pub fn of(mark: Mark) -> Glimpse {
  Glimpse { left: mark.left, right: mark.right, abdomen: mark.abdomen }
}

pub fn Glimpse.dots(self) -> [PaintId?; 3] { [@left, @right, @abdomen] }

pub fn Glimpse.dots_seen(self) -> Int { @dots().count(dot => dot is not none) }

// The mark that was read, if no dot is missing.
pub fn Glimpse.whole_mark(self) -> Mark? {
  Mark { left: try @left, right: try @right, abdomen: try @abdomen }
}

pub fn Glimpse.with_dot(self, spot: Spot, dot: PaintId?) -> Glimpse {
  match spot {
    :left => Glimpse { ..self, left: dot }
    :right => Glimpse { ..self, right: dot }
    :abdomen => Glimpse { ..self, abdomen: dot }
  }
}

// Whether a bee with this mark could be the one that was seen.
pub fn Glimpse.fits(self, box: Paintbox, mark: Mark) -> Bool {
  claim result == is_explained_by(box, self, mark)

  @fits_as_read(box, mark) or (@is_side_unsure and @fits_as_read(box, mark.mirrored()))
}

fn Glimpse.fits_as_read(self, box: Paintbox, mark: Mark) -> Bool {
  @could_be(box, @left, mark.left)
    and @could_be(box, @right, mark.right)
    and @could_be(box, @abdomen, mark.abdomen)
}

fn Glimpse.could_be(self, box: Paintbox, dot: PaintId?, paint: PaintId) -> Bool {
  seen = dot else return true
  seen == paint or (@is_color_unsure and box.are_alike(seen, paint))
}

// Poor light lets any of the dots be a look-alike, whether or not the sides are in doubt too. A
// doubt about the sides lets the thorax's two dots change places, and never the abdomen's.
spec fn is_explained_by(box: Paintbox, glimpse: Glimpse, mark: Mark) -> Bool {
  in_poor_light = glimpse.is_color_unsure
  is_straight = passes_for(box, mark.left, glimpse.left, in_poor_light)
    and passes_for(box, mark.right, glimpse.right, in_poor_light)
  is_crossed = passes_for(box, mark.right, glimpse.left, in_poor_light)
    and passes_for(box, mark.left, glimpse.right, in_poor_light)
  passes_for(box, mark.abdomen, glimpse.abdomen, in_poor_light)
    and (is_straight or (glimpse.is_side_unsure and is_crossed))
}

spec fn passes_for(box: Paintbox, paint: PaintId, dot: PaintId?, in_poor_light: Bool) -> Bool {
  dot is none
    or dot == paint
    or (in_poor_light and dot is some(seen) and box.are_alike(paint, seen))
}

// Every dot that was seen was read correctly.
spec fn is_true_to(glimpse: Glimpse, mark: Mark) -> Bool {
  (glimpse.left is none or glimpse.left == mark.left)
    and (glimpse.right is none or glimpse.right == mark.right)
    and (glimpse.abdomen is none or glimpse.abdomen == mark.abdomen)
}

// Neither a hidden dot nor a doubt ever rules out the bee who was really there.
pub proof fn keeps_the_true_mark(box: Paintbox, glimpse: Glimpse, mark: Mark) {
  claim if is_true_to(glimpse, mark) { glimpse.fits(box, mark) }
  claim if glimpse.is_side_unsure and is_true_to(glimpse, mark.mirrored()) {
    glimpse.fits(box, mark)
  }
}

// Owning up to a doubt, or leaving out a dot, never costs a bee her place among those who fit.
pub proof fn caution_loses_nobody(box: Paintbox, glimpse: Glimpse, mark: Mark, spot: Spot) {
  require glimpse.fits(box, mark)
  claim Glimpse { ..glimpse, is_color_unsure: true }.fits(box, mark)
  claim Glimpse { ..glimpse, is_side_unsure: true }.fits(box, mark)
  claim glimpse.with_dot(spot, none).fits(box, mark)
}

// A gap of two is what makes a mark hard to confuse: any two of her dots rule the other bee out,
// whatever doubts the observer has.
pub proof fn two_dots_are_enough(box: Paintbox, glimpse: Glimpse, hers: Mark, other: Mark) {
  require is_true_to(glimpse, hers) and glimpse.dots_seen() >= 2
  claim if marks.gap(box, hers, other) >= 2 { not glimpse.fits(box, other) }
}

// A code such as R?B, with a question mark for each dot that wasn't seen.
pub fn Glimpse.code(self, box: Paintbox) -> Text {
  @dots().map(dot => if dot is some(id) { "{box.all[id].letter}" } else { "?" }).join("")
}

// Reads a code as it's being typed, so dots that are missing from its end weren't seen.
pub fn from_code(box: Paintbox, typed: Str) -> Glimpse? {
  letters = typed.trim().upper_ascii()
  if letters.size > Spot.all.size { return none }

  var glimpse = Glimpse {}
  for at, letter in letters.bytes {
    if letter == '?' { continue }
    paint = try box.all.find_where(it => it.letter[0] == letter)
    glimpse = glimpse.with_dot(Spot.all[at], paint)
  }

  glimpse
}
