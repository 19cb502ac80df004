// Picks out the bees that a table's search names, as in "Bee 7". A table by itself looks for each
// word anywhere in a row, and so would find that 7 in a date, or in Bee 17.
import unicode
import ./rules/bees { BeeId }

pub type Named {
  // A number that's too large to read is none.
  numbers: List<Int?> = [],
  // The table still looks for the words that named them, so each row that's kept has to have these.
  pub readonly words: Text = "",
}

pub fn named_in(search: Str) -> Named {
  typed = unicode.words(search).list()
  var named = Named {}
  for at, word in typed {
    // A row that has several bees puts commas between them.
    digits = word.strip_suffix(",") else word
    is_number = not digits.is_empty() and digits.bytes.all(byte => byte.is_digit())
    if is_number and typed.get(at - 1)?.lower_ascii() == "bee" {
      named.numbers.push(digits.to_int())
      named.words.add("bee {word} ")
    }
  }

  named
}

// Whether a row that has these bees has each one that's named.
pub fn Named.are_among(self, ids: [BeeId]) -> Bool {
  @numbers.all(number => ids.any(id => number == bees.number(id)))
}
