// The visual patterns that bees are trained to choose between.
import json { Json }
import ./names { Name }

// A pattern's place in the catalog. Patterns are never removed, so it doesn't change.
pub type PatternId = Size

pub table Shape | label: Str {
  vertical      | "Vertical bars"
  horizontal    | "Horizontal bars"
  rising        | "Rising bars"
  falling       | "Falling bars"
  checks        | "Checks"
  rings         | "Rings"
  spokes        | "Spokes"
  pinwheel      | "Pinwheel"
  dots          | "Dots"
  artwork       | "Our own artwork"
}

pub type Repeats = Int where 2 <= it <= 8

pub data Figure { shape: Shape, repeats: Repeats }
pub data Pattern { name: Name, figure: Figure }
pub Pattern is Json

// Whether a bee would be looking at the same card. The page can't see the lab's own artwork, so it
// takes each piece to be different.
pub fn Figure.is_same_as(self, other: Figure) -> Bool { @shape != :artwork and self == other }
