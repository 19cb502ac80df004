// The names that people give to paints, patterns and experiments.
import unicode

pub type Name = Text where not it.is_blank(), "can't be blank"

// Whether a reader would take these for one name, whatever their case or spacing.
pub fn are_same(a: Str, b: Str) -> Bool { unicode.name_key(a) == unicode.name_key(b) }

expect are_same("Sky blue", " sky BLUE ")
expect not are_same("Sky blue", "Blue")
