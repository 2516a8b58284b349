// Reads a number along with its decimals, its unit or its ordinal ending.
import ./cardinals { Decimals, Cardinal, word_at }
import ./numbers { Figure }
import ./proofs/english
import ./units { unit_at }

// What comes before any "point".
type Whole = counted(Int) | joined(Text)

pub fn amount(words: [Text], at: Size) -> Figure? {
  claim if result is some(found) { found.is_said_by(words, at) }
  claim if result is some(found) and found.text is some(text) {
    said = words[at..found.end - found.kept_words]
    english.says_amount(said, text) or english.says_ordinal(said, text)
  }

  number = try cardinals.whole(words, at)
  if ordinal(words, at, number) is some(figure) { return figure }

  with_decimals_and_unit(words, at, number.end, :counted(number.value))
}

// Reads digits that are said one by one, such as a phone number, or the "oh" of "oh point five".
pub fn digit_string(words: [Text], at: Size) -> Figure? {
  claim if result is some(found) { found.is_said_by(words, at) }
  claim if result is some(found) and found.text is some(text) {
    english.says_amount(words[at..found.end - found.kept_words], text)
  }

  if word_at(words, at) == "oh" and cardinals.decimals(words, at + 1) is not none {
    return with_decimals_and_unit(words, at, at + 1, :joined("0"))
  }

  (digits, end) = try (cardinals.joined_digits(words, at) else cardinals.joined_by_oh(words, at))
  with_decimals_and_unit(words, at, end, :joined(digits))
}

// Finishes a number whose whole part runs from `start` to `at`.
fn with_decimals_and_unit(words: [Text], start: Size, at: Size, whole: Whole) -> Figure {
  proved require start < at <= words.size and whole.is_said_by(words[start..at])
  spec figure_end = result.end - result.kept_words
  claim at <= figure_end and result.end <= words.size
  claim result.text is some(text) and english.says_amount(words[start..figure_end], text)
  claim not english.names_cents(words, figure_end - 1)

  after_point = cardinals.decimals(words, at)
  fraction = after_point.map(decimals_text) else ""
  end = after_point?.end else at
  prove english.fraction(words[at..end]) == fraction and fraction.is_empty() == (end == at)
  unit = unit_at(words, end)
  if unit is some(:dollars | :euros) {
    (minor, money_end) = if fraction.is_empty() {
      cents(words, end + 1)
    } else {
      (fraction, end + 1)
    }

    sign = if unit == :dollars { "$" } else { "€" }
    major = whole.written(is_money: true)
    text = "{sign}{major}{minor}"
    proof english.is_amount(words, start, at, end, money_end, major, text)
    return Figure { text, end: money_end }
  }

  shown = whole.written(is_money: false)
  prove english.says_whole(words[start..at], shown)
  digits = shown + fraction
  unit_end = end + (unit?.size else 0)
  match unit {
    some(:percent | :per_cent) => Figure { text: "{digits}%", end: unit_end }
    some(:cents) => Figure { text: "{digits} {words[end]}", end: unit_end }
    some(:named_cents) => Figure { text: digits, end: unit_end, kept_words: unit_end - end }
    else => Figure {
      text: digits,
      end,
      floor: positive_floor(whole, after_point),
      kind: if whole is :joined(_) and after_point is none { :joined_digits } else { :bare },
    }
  }
}

spec fn Whole.is_said_by(self, said: [Text]) -> Bool {
  match self {
    :counted(value) => value >= 0 and not said.is_empty() and english.says_count(said, value)
    :joined(digits) => english.says_whole(said, digits)
  }
}

fn Whole.written(self, is_money: Bool) -> Text {
  match self {
    :counted(value) => if is_money { value.with_commas() } else { plain(value) }
    :joined(digits) => digits
  }
}

// Four digits get no comma, since they may be a year.
fn plain(value: Int) -> Text {
  if value < 10_000 { "{value}" } else { value.with_commas() }
}

fn decimals_text(decimals: Decimals) -> Text {
  if decimals.scale.is_empty() {
    ".{decimals.digits}"
  } else {
    ".{decimals.digits} {decimals.scale}"
  }
}

// The number that starts at `at`, rounded down as by `positive_floor`, whatever its unit.
pub fn floor_at(words: [Text], at: Size) -> Int? {
  number = try cardinals.whole(words, at)
  positive_floor(:counted(number.value), cardinals.decimals(words, number.end))
}

// Rounds a number down, to the largest Int if it's beyond that. Returns none for zero.
fn positive_floor(whole: Whole, after_point: Decimals?) -> Int? {
  value = match whole {
    :counted(count) => count
    :joined(digits) => digits.to_int() else return Int.max_value()
  }

  if value == 0 and (after_point?.digits else "").bytes.all(digit => digit == '0') { return none }
  fraction = after_point else return value

  // A scale word moves the point by as many places as it has zeros.
  places = "{cardinals.multiplier(fraction.scale) else 1}".count("0")
  "{value}{fraction.digits.pad_end(places, '0').first_bytes(places)}".to_int() else Int.max_value()
}

// Reads "and five cents" as ".05". Returns the text, which may be empty, and where it ends.
fn cents(words: [Text], at: Size) -> (Text, Size) {
  number = cardinals.below_hundred(words, cardinals.skip_and(words, at)) else return ("", at)
  if unit_at(words, number.end) != :cents { return ("", at) }
  (".{number.value.zero_pad(2)}", number.end + 1)
}

// Only an ordinal that completes a word for tens is read. Without this, "twenty first" would be
// written "20 first".
fn ordinal(words: [Text], start: Size, number: Cardinal) -> Figure? {
  proved require start < number.end <= words.size
    and number.value >= 0
    and english.says_count(words[start..number.end], number.value)
  claim if result is some(found) {
    number.end < found.end <= words.size and found.kept_words == 0
  }

  claim if result is some(found) and found.text is some(text) {
    english.says_ordinal(words[start..found.end], text)
  }

  if number.value % 100 < 20 or number.value % 10 != 0 { return none }

  word = word_at(words, number.end)
  end = number.end + 1
  if word == "second" { return Figure.in_words(end) }  // This may be a length of time.
  (ones, suffix) = try ordinal_units(word)
  digits = plain(number.value + ones)
  prove english.shows(digits, number.value + ones)
  Figure { text: "{digits}{suffix}", end }
}

// Whether this is one of "first" to "ninth".
pub fn is_ordinal(word: Str) -> Bool { word == "second" or ordinal_units(word) is not none }

table ordinal_units(word: Str) -> (Int, Str)? {
  "first"   => (1, "st")
  "third"   => (3, "rd")
  "fourth"  => (4, "th")
  "fifth"   => (5, "th")
  "sixth"   => (6, "th")
  "seventh" => (7, "th")
  "eighth"  => (8, "th")
  "ninth"   => (9, "th")
  else      => none
}
