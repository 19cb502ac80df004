// Narrows a table to the bees that its search names, as in "Bee 7". A table by itself looks for
// each word anywhere in a row, and so would find that 7 in a date, or in Bee 17.
import fields
import format
import unicode
import extra/data_table { Column }
import ./rules/bees { BeeId }

// The bees that every row has to have. Keep this in a live value of its own, so that the rows
// aren't made again when only the search's other words change.
pub type Wanted {
  // A number that no bee could have is none.
  ids: List<BeeId?> = [],
  naming_words: Text = "",
}

// `linked` is a bee whom the screen's address names, and who's wanted whatever the search says.
pub fn wanted(search: Str, linked: BeeId? = none) -> Wanted {
  var named = Wanted {}
  if linked is some(id) { named.ids.push(id) }

  typed = unicode.words(search).list()
  for at, word in typed {
    // A row that has several bees puts commas between them.
    digits = word.strip_suffix(",") else word
    is_number = not digits.is_empty() and digits.bytes.all(byte => byte.is_digit())
    if is_number and typed.get(at - 1)?.lower_ascii() == "bee" {
      named.ids.push(bee_numbered(digits))
      named.naming_words.add("bee {word} ")
    }
  }

  named
}

fn bee_numbered(digits: Str) -> BeeId? { BeeId.of((try digits.to_int()) - 1) }

// A row that has the wanted bees. The table goes on to look for every word of the search, and would
// drop Bee 7's row for lacking "07", so the words that named her go with it, unseen.
pub data Found<T> { id: Size, row: format.Flat<T>, naming_words: Text }

pub Found<T: fields.Fields> is fields.Fields

// Makes a row for just those of `all` that have every wanted bee.
pub fn Wanted.rows<T: Owned>(
  self,
  all: [Size],
  has_bee: fn(Size, BeeId) -> Bool,
  row_for: fn(Size) -> T,
) -> List<Found<T>> {
  all
    .filter(id => @ids.all(it => it is some(bee) and has_bee(id, bee)))
    .map(id => Found { id, row: format.Flat(row_for(id)), naming_words: @naming_words })
}

// Makes a column the one in which the table finds those words.
pub fn with_naming_words(column: Column) -> Column {
  Column { ..column, also_shows: column.also_shows + ["naming_words"] }
}
