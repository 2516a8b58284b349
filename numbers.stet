// What's known about a number. Each reader of numbers returns a Figure, which points into the
// words. figures.stet chooses among those, and makes a Number, which keeps its own words.
import ./proofs/english

// What a number is, as far as the words after it depend on that.
pub table Kind   | takes_unit: Bool | is_joined_digits: Bool {
  // A whole or decimal number with no unit.
  bare           | true             | false
  // Digits that were said one by one, with no decimals or unit.
  joined_digits  | true             | true
  // Such digits that say a year too, as "nineteen oh five" does.
  year_in_digits | false            | true
  // Any other, such as a time, an ordinal or a number that has its unit.
  complete       | false            | false
}

// Whether a number is the first after "between", where the words after a unit can change how it's
// read.
pub type Place =
  | elsewhere
  | after_between
  // It would go on past an "and", but for that "between".
  | cut_after_between

pub data Figure {
  // None if its words should be left as they are, as when they could mean two different numbers.
  text: Text?,
  // The position just after its last word.
  end: Size,
  // How many of its last words follow the text as they were said.
  kept_words: Size = 0,
  // Its value rounded down, if it could begin a range: a number above zero, with no unit.
  floor: Int? = none,
  kind: Kind = :complete,
}

pub fn Figure.in_words(end: Size) -> Figure { Figure { text: none, end } }

// Whether this stands for the words from `at` on, and takes at least one.
pub spec fn Figure.is_said_by(self, words: [Text], at: Int) -> Bool {
  at < @end - @kept_words
    and @end <= words.size
    and if @text is some(text) {
      english.says_figure(words, at, @end - @kept_words, text)
    } else {
      true
    }
}

pub data Number {
  said: List<Text>,
  written: List<Text>,
  kind: Kind = :complete,
  place: Place = :elsewhere,
}
