// Reads times of day, years and decades, which are all said as a pair of numbers.
import ./amounts
import ./cardinals { Cardinal, below_hundred, is_numeral, word_at }
import ./measures
import ./numbers { Figure }
import ./proofs/english
import ./ranges

// What a number comes straight after, where that makes it less likely to be a time.
pub type After =
  | joined_digits
  | link_from_large_number  // As in "ninety nine to".
  | other

pub fn time(words: [Text], at: Size, after: After) -> Figure? {
  claim if result is some(found) { at < found.end <= words.size }
  claim if result is some(found) {
    found.kept_words == 0
      and found.text is some(text)
      and english.says_time(words[at..found.end], text)
  }

  hour = try below_hundred(words, at)
  is_introduced = follows_cue(words, at) and after != :link_from_large_number
  minutes = second_of_pair(words, at, hour, is_introduced)
  if hour.value > 12 {
    // Without the "at", these would be taken for years.
    if hour.value > 23 or word_at(words, at - 1) != "at" { return none }
    figure = try clock(hour, try minutes)
    proof english.is_time(words, at, hour.end, figure.end, figure.end, figure.text else "")
    return figure
  }

  if is_oclock(word_at(words, hour.end)) {
    figure = with_meridiem(words, try clock(hour, Cardinal { value: 0, end: hour.end + 1 }))
    proof english.is_time(words, at, hour.end, hour.end + 1, figure.end, figure.text else "")
    return figure
  }

  past = minutes else {
    (label, end) = try meridiem(words, hour.end)
    text = "{hour.value} {label}"
    proof english.is_time(words, at, hour.end, hour.end, end, text)
    return Figure { text, end }
  }

  // "Five five five twelve thirty four" is a phone number.
  has_meridiem = meridiem(words, past.end) is not none
  if after == :joined_digits and not has_meridiem and not is_oclock(word_at(words, past.end)) {
    return none
  }

  // "Four oh four", "May seven nineteen oh five" and "top ten nineteen eighties films" only have a
  // time in them if the words around it say so.
  has_cue = is_introduced or has_meridiem
  has_other_reading = past.value < 10
    or cardinals.joined_by_oh(words, hour.end) is not none
    or decade(words, hour.end) is not none
  if has_other_reading and not has_cue { return none }
  figure = with_meridiem(words, try clock(hour, past))
  proof english.is_time(words, at, hour.end, past.end, figure.end, figure.text else "")
  figure
}

// Reads 1300 to 2099, as in "nineteen oh five".
pub fn year(words: [Text], at: Size) -> Figure? {
  claim if result is some(found) { at < found.end <= words.size }
  claim if result is some(found) {
    found.kept_words == 0
      and found.text is some(text)
      and english.says_year(words[at..found.end], text)
  }

  century = try century_at(words, at)
  rest = try second_of_pair(words, at, century, follows_cue(words, at))

  // "March fifteen ten am" has a day and then an hour.
  if rest.value <= 12 and meridiem(words, rest.end) is not none { return none }

  value = century.value * 100 + rest.value
  Figure { text: "{value}", end: rest.end, floor: value }
}

// Reads "nineteen eighties" as "1980s".
pub fn decade(words: [Text], at: Size) -> Figure? {
  claim if result is some(found) { at < found.end <= words.size }
  claim if result is some(found) {
    found.kept_words == 0
      and found.text is some(text)
      and english.says_decade(words[at..found.end], text)
  }

  century = try century_at(words, at)
  years = try decade_digits(word_at(words, century.end))
  Figure { text: "{century.value}{years}s", end: century.end + 1 }
}

pub fn is_decade(word: Str) -> Bool { decade_digits(word) is not none }

table decade_digits(word: Str) -> Str? {
  "hundreds"  => "00"
  "tens"      => "10"
  "twenties"  => "20"
  "thirties"  => "30"
  "forties"   => "40"
  "fifties"   => "50"
  "sixties"   => "60"
  "seventies" => "70"
  "eighties"  => "80"
  "nineties"  => "90"
  else        => none
}

fn century_at(words: [Text], at: Size) -> Cardinal? {
  number = try below_hundred(words, at)
  if 13 <= number.value <= 20 { number } else { none }
}

fn clock(hour: Cardinal, minutes: Cardinal) -> Figure? {
  if minutes.value > 59 { return none }
  Figure { text: "{hour.value}:{minutes.value.zero_pad(2)}", end: minutes.end }
}

// Reads "oh five", or 10 to 99, after the number that starts at `start`. Returns none if those
// words are more likely to be a number of their own.
fn second_of_pair(words: [Text], start: Size, first: Cardinal, is_introduced: Bool) -> Cardinal? {
  require 1 <= first.value <= 99
  claim if result is some(found) { first.end < found.end <= words.size }
  claim if result is some(found) {
    first.end >= 0
      and 1 <= found.value <= 99
      and english.two_digits(words[first.end..found.end]) == found.value
  }

  has_zero = word_at(words, first.end) is "oh" | "zero"
  at = if has_zero { first.end + 1 } else { first.end }
  second = try below_hundred(words, at)
  if has_zero != (second.value < 10) { return none }

  next = word_at(words, second.end)
  is_military = next == "hours" and is_introduced
  is_amount =
    amounts.amount(words, at)?.end != second.end or (measures.is_measure(next) and not is_military)
  is_hour = 10 <= second.value <= 12 and is_oclock(next)
  is_counting =
    second.value == first.value + 1 and below_hundred(words, start - 1)?.value == first.value - 1
  if is_amount or is_hour or is_counting or is_numeral(next) { none } else { second }
}

fn is_oclock(word: Str) -> Bool { word is "o'clock" | "o’clock" | "oclock" }

// Whether the word before `at` introduces a time. In "between around", it only hedges a range.
fn follows_cue(words: [Text], at: Size) -> Bool {
  word = word_at(words, at - 1)
  word is "at" | "by" | "until" | "till" | "before" | "after" | "around" | "from" | "to"
    and not ranges.follows_between(words, at)
}

fn with_meridiem(words: [Text], take figure: Figure) -> Figure {
  (label, end) = meridiem(words, figure.end) else return figure
  Figure { text: figure.text.map(text => "{text} {label}"), end }
}

// Returns "AM" or "PM", and where its words end.
fn meridiem(words: [Text], at: Size) -> (Text, Size)? {
  claim if result is some((label, end)) {
    at < end <= words.size and english.half_of_day(words[at..end]) == " " + label.bytes
  }

  if word_at(words, at - 2) == "which" { return none }  // As in "which one am I".
  match (word_at(words, at), word_at(words, at + 1)) {
    ("am" | "a.m.", _) => ("AM", at + 1)
    ("pm" | "p.m.", _) => ("PM", at + 1)
    ("a", "m") => ("AM", at + 2)
    ("p", "m") => ("PM", at + 2)
    else => none
  }
}
