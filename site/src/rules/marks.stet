// Marks, how far apart two of them are, and which one to issue next.
import json { Json }
import ./paints { PaintId, Paintbox }

// Every mark has all three dots, so that one which has lost a dot can't pass for another.
pub data Mark { left: PaintId, right: PaintId, abdomen: PaintId }
pub Mark is Json

pub table Spot | label: Str {
  left         | "Left thorax"
  right        | "Right thorax"
  abdomen      | "Abdomen"
}

pub fn Mark.dots(self) -> [PaintId; 3] { [@left, @right, @abdomen] }

// What someone reads if they mix up her left and her right.
pub fn Mark.mirrored(self) -> Mark {
  claim result.left == @right and result.right == @left and result.abdomen == @abdomen

  Mark { left: @right, right: @left, abdomen: @abdomen }
}

pub fn Mark.code(self, box: Paintbox) -> Text { @dots().map(id => box.all[id].letter).join("") }

pub fn Mark.is_from(self, box: Paintbox) -> Bool {
  @left < box.all.size and @right < box.all.size and @abdomen < box.all.size
}

pub fn Mark.is_in_stock(self, box: Paintbox) -> Bool {
  claim result
    == every id in [@left, @right, @abdomen] { id < box.all.size and box.all[id].is_in_stock }

  box.is_in_stock(@left) and box.is_in_stock(@right) and box.is_in_stock(@abdomen)
}

// The number of dots that tell two marks apart, even if look-alike paints and the two sides are
// mixed up. With two or more, any one dot can be hidden.
pub fn gap(box: Paintbox, a: Mark, b: Mark) -> Int {
  claim 0 <= result <= 3
  claim result
    == 3 - max(
      likenesses(box, a, b.left, b.right, b.abdomen),
      likenesses(box, a, b.right, b.left, b.abdomen),
    )

  min(clear_differences(box, a, b), clear_differences(box, a, b.mirrored()))
}

// How many of a mark's dots could pass for these.
spec fn likenesses(
  box: Paintbox,
  mark: Mark,
  left: PaintId,
  right: PaintId,
  abdomen: PaintId,
) -> Int {
  [(mark.left, left), (mark.right, right), (mark.abdomen, abdomen)].count(
    pair => box.are_alike(pair.0, pair.1)
  )
}

fn clear_differences(box: Paintbox, a: Mark, b: Mark) -> Int {
  left = if box.are_alike(a.left, b.left) { 0 } else { 1 }
  right = if box.are_alike(a.right, b.right) { 0 } else { 1 }
  abdomen = if box.are_alike(a.abdomen, b.abdomen) { 0 } else { 1 }
  left + right + abdomen
}

// The gap between a mark and the nearest of those that are being worn.
pub fn clearance(box: Paintbox, mark: Mark, worn: [Mark]) -> Int {
  claim every other in worn { result <= gap(box, mark, other) }
  claim result == 3 or (any other in worn { result == gap(box, mark, other) })

  worn.map(other => gap(box, mark, other)).min() else 3
}

// Every mark that can be painted with what's in stock.
pub fn paintable(box: Paintbox) -> List<Mark> {
  claim every mark: Mark { result.has(mark) == mark.is_in_stock(box) }

  var marks = List<Mark>()
  for left in 0..box.all.size {
    for right in 0..box.all.size {
      for abdomen in 0..box.all.size {
        invariant every mark: Mark {
          if mark.is_in_stock(box)
              and (mark.left, mark.right, mark.abdomen) < (left, right, abdomen) {
            marks.has(mark)
          }
        }

        marks.push(Mark { left, right, abdomen })
      }
    }
  }

  marks.filter(mark => mark.is_in_stock(box))
}

// The free mark that's hardest to confuse with any that's being worn. Among equals, it's one that
// no bee has ever had, and then the one with the fewest close neighbors. It's never one of
// `declined`.
pub fn suggest(box: Paintbox, worn: [Mark], retired: [Mark], declined: [Mark]) -> Mark? {
  claim if result is some(best) { is_available(box, best, worn, declined) }
  claim every mark: Mark {
    if is_available(box, mark, worn, declined) {
      result is some(best) and clearance(box, best, worn) >= clearance(box, mark, worn)
    }
  }

  free = paintable(box).filter(mark => not worn.has(mark) and not declined.has(mark))
  widest = try free.map(mark => clearance(box, mark, worn)).max()
  clearest = free.filter(mark => clearance(box, mark, worn) == widest)
  clearest.min_by(mark => (retired.has(mark), worn.count(other => gap(box, mark, other) == widest)))
}

spec fn is_available(box: Paintbox, mark: Mark, worn: [Mark], declined: [Mark]) -> Bool {
  mark.is_in_stock(box) and not worn.has(mark) and not declined.has(mark)
}
