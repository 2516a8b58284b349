// What English number words mean. The claims about figures are stated in these terms, so this
// calls none of the code that reads numbers. Words are in lower case.
//
// It says what some words may be written as, and not which words should be taken together.
import ../hyphens { Part }
import ../items { Item }

pub spec fn numeral(word: Str) -> Int? {
  match word {
    "zero" => 0
    "one" => 1
    "two" => 2
    "three" => 3
    "four" => 4
    "five" => 5
    "six" => 6
    "seven" => 7
    "eight" => 8
    "nine" => 9
    "ten" => 10
    "eleven" => 11
    "twelve" => 12
    "thirteen" => 13
    "fourteen" => 14
    "fifteen" => 15
    "sixteen" => 16
    "seventeen" => 17
    "eighteen" => 18
    "nineteen" => 19
    "twenty" => 20
    "thirty" => 30
    "forty" => 40
    "fifty" => 50
    "sixty" => 60
    "seventy" => 70
    "eighty" => 80
    "ninety" => 90
    else => none
  }
}

pub spec fn scale(word: Str) -> Int? {
  match word {
    "thousand" => 1_000
    "million" => 1_000_000
    "billion" => 1_000_000_000
    "trillion" => 1_000_000_000_000
    else => none
  }
}

// 1 to 99, as in "seven" or "forty two".
pub spec fn small(said: [Text]) -> Int? {
  if said.size == 0 or said.size > 2 { return none }
  first = numeral(said[0]) else return none
  if said.size == 1 {
    return if first > 0 { first } else { none }
  }

  units = numeral(said[1]) else return none
  if first >= 20 and 1 <= units <= 9 { first + units } else { none }
}

pub spec fn without_and(said: [Text]) -> [Text] {
  if said.size > 0 and said[0] == "and" { said[1..] } else { said }
}

// What may come before "hundred".
pub spec fn small_or_a(said: [Text]) -> Int? {
  if said.size == 1 and said[0] == "a" { 1 } else { small(said) }
}

// A number with no scale word, as in "forty two" or "twelve hundred and five".
pub spec fn group(said: [Text]) -> Int? {
  at = if said.size > 1 and said[1] == "hundred" { 1 } else { 2 }
  if at >= said.size or said[at] != "hundred" { return small(said) }
  hundreds = small_or_a(said[..at]) else return none
  if at + 1 == said.size { return hundreds * 100 }
  rest = small(without_and(said[at + 1..])) else return none
  hundreds * 100 + rest
}

pub spec fn group_or_a(said: [Text]) -> Int? {
  if said.size == 1 and said[0] == "a" { 1 } else { group(said) }
}

// A group, with or without a scale word after it.
pub spec fn part(said: [Text]) -> Int? {
  last = said.last() else return none
  unit = scale(last) else return group(said)
  count = group_or_a(said[..said.size - 1]) else return none
  count * unit
}

// Whether the words say this whole number. Each part has to be less than the scale word before it.
pub spec fn says_count(said: [Text], value: Int) -> Bool {
  decreases said.size

  if said.size == 1 and said[0] == "zero" { return value == 0 }
  part(said) == value or any cut in 1..said.size {
    scale(said[cut - 1]) is some(unit)
      and part(without_and(said[cut..])) is some(last)
      and last < unit
      and says_count(said[..cut], value - last)
  }
}

// Digits that are said one by one.
pub spec fn digits(said: [Text]) -> List<u8>? {
  last = said.last() else return []
  before = digits(said[..said.size - 1]) else return none
  digit = (if last == "oh" { some(0) } else { numeral(last) }) else return none
  if 0 <= digit <= 9 { before + [u8('0' + digit)] } else { none }
}

// A whole number's digits, with or without commas.
pub spec fn shows(text: [u8], value: Int) -> Bool {
  value >= 0 and (text == decimal(value) or text == decimal_with_commas(value))
}

// A count, digits one by one, or a number and then digits, as in "twelve oh five".
pub spec fn says_whole(said: [Text], text: [u8]) -> Bool {
  if said.is_empty() { return false }
  if digits(said) == text { return true }
  if any value: Int { says_count(said, value) and shows(text, value) } { return true }
  any cut in 1..said.size {
    small(said[..cut]) is some(first)
      and first >= 10
      and said[cut] == "oh"
      and digits(said[cut..]) is some(rest)
      and text == decimal(first) + rest
  }
}

// The digits after a point. The last two may be said together, as in "eight seventy five".
pub spec fn places(said: [Text]) -> List<u8>? {
  if said.is_empty() { return none }
  cut = if said.size > 1 and small(said[said.size - 2..]) is not none {
    said.size - 2
  } else {
    said.size - 1
  }

  last = small(said[cut..]) else return digits(said)
  if last < 10 { return digits(said) }
  first = digits(said[..cut]) else return none
  first + decimal(last)
}

// Nothing, or the likes of "point two five" and "point five million".
pub spec fn fraction(said: [Text]) -> List<u8>? {
  last = said.last() else return []
  if said[0] != "point" { return none }
  end = if said.size > 1 and scale(last) is not none { said.size - 1 } else { said.size }
  after_point = places(said[1..end]) else return none
  if end == said.size { "." + after_point } else { "." + after_point + " " + last }
}

// What a unit puts before and after its number. Cents can't follow decimals.
pub spec fn unit(said: [Text], has_fraction: Bool) -> (List<u8>, List<u8>)? {
  last = said.last() else return ([], [])
  if said.size == 1 and last == "percent" { return ([], "%") }
  if said.size == 2 and said[0] == "per" and last == "cent" { return ([], "%") }
  if said.size == 1 and last is "cent" | "cents" { return ([], " " + last.bytes) }

  if said[0] is not "dollar" | "dollars" | "euro" | "euros" { return none }
  sign: List<u8> = if said[0] is "dollar" | "dollars" { "$" } else { "€" }
  if said.size == 1 { return (sign, []) }
  if has_fraction or last is not "cent" | "cents" { return none }
  cents = small(without_and(said[1..said.size - 1])) else return none
  (sign, "." + zero_padded(cents, 2))
}

// How many of the first words are a unit that may follow a long pause. They can be in any case.
pub spec fn late_unit(words: [[u8]]) -> Int {
  if words.is_empty() { return 0 }
  first = words[0].lower_ascii()
  if first == "dollar" or first == "dollars" or first == "euro" or first == "euros" { return 1 }
  if first == "percent" { return 1 }
  if first == "per" and words.size > 1 and words[1].lower_ascii() == "cent" { 2 } else { 0 }
}

// The same, but for "euro cents" and the like, which join nothing.
pub spec fn joining_unit(words: [[u8]]) -> Int {
  if words.size < 2 or not may_name_cents(words[0]) { return late_unit(words) }
  second = words[1].lower_ascii()
  if second == "cent" or second == "cents" { 0 } else { 1 }
}

pub spec fn may_name_cents(word: [u8]) -> Bool {
  word.lower_ascii() == "dollar" or word.lower_ascii() == "euro"
}

// Whether these words are no such unit yet, but could still begin one.
pub spec fn may_become_unit(words: [[u8]]) -> Bool {
  words.is_empty() or (words.size == 1 and words[0].lower_ascii() == "per")
}

// A whole number, then any decimals, and then any unit.
pub spec fn says_amount(said: [Text], text: [u8]) -> Bool {
  opaque

  any point in 1..said.size + 1 {
    any end in point..said.size + 1 {
      fraction(said[point..end]) is some(decimals)
        and unit(said[end..], end > point) is some((before, after))
        and any whole: Text {
          says_whole(said[..point], whole) and text == before + whole.bytes + decimals + after
        }
    }
  }
}

pub spec fn ordinal(word: Str) -> (Int, List<u8>)? {
  match word {
    "first" => (1, "st")
    "second" => (2, "nd")
    "third" => (3, "rd")
    "fourth" => (4, "th")
    "fifth" => (5, "th")
    "sixth" => (6, "th")
    "seventh" => (7, "th")
    "eighth" => (8, "th")
    "ninth" => (9, "th")
    else => none
  }
}

// As in "one hundred and forty third".
pub spec fn says_ordinal(said: [Text], text: [u8]) -> Bool {
  opaque

  last = said.last() else return false
  (units, suffix) = ordinal(last) else return false
  any tens: Int {
    says_count(said[..said.size - 1], tens)
      and tens % 10 == 0
      and tens % 100 >= 20
      and any shown: Text { shows(shown, tens + units) and text == shown.bytes + suffix }
  }
}

// The second half of a time or a year, as in "oh five" or "thirty one".
pub spec fn two_digits(said: [Text]) -> Int? {
  has_zero = said.size > 0 and said[0] is "oh" | "zero"
  value = small(if has_zero { said[1..] } else { said }) else return none
  if has_zero == (value < 10) { value } else { none }
}

// Nothing, "o'clock" or some minutes.
pub spec fn minutes(said: [Text]) -> List<u8>? {
  if said.is_empty() { return [] }
  if said.size == 1 and said[0] is "o'clock" | "o’clock" | "oclock" { return ":00" }
  value = two_digits(said) else return none
  if value < 60 { ":" + zero_padded(value, 2) } else { none }
}

// Nothing, or which half of the day it is.
pub spec fn half_of_day(said: [Text]) -> List<u8>? {
  match said {
    [] => []
    ["am" | "a.m."] | ["a", "m"] => " AM"
    ["pm" | "p.m."] | ["p", "m"] => " PM"
    else => none
  }
}

pub spec fn says_time(said: [Text], text: [u8]) -> Bool {
  opaque

  any cut in 1..said.size {
    any end in cut..said.size + 1 {
      small(said[..cut]) is some(hour)
        and 1 <= hour <= if end < said.size { 12 } else { 23 }
        and minutes(said[cut..end]) is some(past)
        and half_of_day(said[end..]) is some(half)
        and text == decimal(hour) + past + half
    }
  }
}

pub spec fn says_year(said: [Text], text: [u8]) -> Bool {
  opaque

  said.size > 0
    and numeral(said[0]) is some(century)
    and 13 <= century <= 20
    and two_digits(said[1..]) is some(rest)
    and rest >= 0
    and text == decimal(century * 100 + rest)
}

pub spec fn decade(word: Str) -> Int? {
  match word {
    "hundreds" => 0
    "tens" => 10
    "twenties" => 20
    "thirties" => 30
    "forties" => 40
    "fifties" => 50
    "sixties" => 60
    "seventies" => 70
    "eighties" => 80
    "nineties" => 90
    else => none
  }
}

pub spec fn says_decade(said: [Text], text: [u8]) -> Bool {
  opaque

  said.size == 2
    and numeral(said[0]) is some(century)
    and 13 <= century <= 20
    and decade(said[1]) is some(years)
    and text == decimal(century * 100 + years) + "s"
}

pub spec fn is_multiplier(word: Str) -> Bool { word == "hundred" or scale(word) is not none }

// Whether the word at `at` only says what kind of cents follow, as in "euro cents".
pub spec fn names_cents(words: [Text], at: Int) -> Bool {
  0 <= at < words.size - 1 and words[at] is "dollar" | "euro" and words[at + 1] is "cent" | "cents"
}

// Whether the words from `at` to `end` may be written as this figure.
pub spec fn says_figure(words: [Text], at: Int, end: Int, text: [u8]) -> Bool {
  opaque

  if not 0 <= at < end <= words.size or names_cents(words, end - 1) { return false }
  said = words[at..end]
  if says_amount(said, text) or says_ordinal(said, text) { return true }
  if says_time(said, text) or says_year(said, text) or says_decade(said, text) { return true }

  // A range leaves scale words after its figure, as in "1 hundred" for "a hundred".
  end < words.size
    and is_multiplier(words[end])
    and group_or_a(said) is some(value)
    and value >= 0
    and text == decimal(value)
}

// Whether these two words can have a hyphen between them, as in "forty-two" and "forty-second".
pub spec fn is_compound(tens: Str, units: Str) -> Bool {
  numeral(tens) is some(value)
    and value >= 20
    and (ordinal(units) is not none or (numeral(units) is some(digit) and 1 <= digit <= 9))
}

// Whether `parts` is the spoken words in their order, each either whole or as the two halves of a
// compound.
pub spec fn are_parts_of(parts: [Part], spoken: [Text]) -> Bool {
  decreases spoken.size

  word = spoken.last() else return parts.is_empty()
  last = parts.last() else return false
  earlier = spoken[..spoken.size - 1]
  if not last.follows_hyphen {
    return word == last.text and are_parts_of(parts[..parts.size - 1], earlier)
  }

  parts.size >= 2
    and is_hyphenated(word, parts[parts.size - 2], last)
    and not parts[parts.size - 2].follows_hyphen
    and is_compound(parts[parts.size - 2].text.lower_ascii(), last.text.lower_ascii())
    and are_parts_of(parts[..parts.size - 2], earlier)
}

spec fn is_hyphenated(word: [u8], first: Part, second: Part) -> Bool {
  second.follows_hyphen and word == first.text.bytes + "-" + second.text.bytes
}

pub spec fn is_between_words(parts: [Part], at: Int) -> Bool {
  not (0 <= at < parts.size and parts[at].follows_hyphen)
}

// Whether the parts from `at` to `end` are this word, as it was spoken. A compound's first half
// never goes without its hyphen and its second half.
pub spec fn is_word(word: [u8], parts: [Part], at: Int, end: Int) -> Bool {
  if not 0 <= at < end <= parts.size { return false }
  (end == at + 1 and word == parts[at].text and is_between_words(parts, end))
    or (end == at + 2 and is_hyphenated(word, parts[at], parts[at + 1]))
}

pub spec fn are_words(said: [Text], parts: [Part], start: Int, end: Int) -> Bool {
  decreases said.size

  last = said.last() else return start == end
  any at in start..end {
    is_word(last, parts, at, end) and are_words(said[..said.size - 1], parts, start, at)
  }
}

// Whether this item keeps the parts from `at` to `end` as they were spoken, and writes them either
// that way or with one figure in place of the first few. `words` is all the parts, in lower case.
pub spec fn stands_for(item: Item, parts: [Part], words: [Text], at: Int, end: Int) -> Bool {
  opaque

  if item is :word(word) { return is_word(word, parts, at, end) }
  :number(number) = item else return false
  if not are_words(number.said, parts, at, end) { return false }
  number.written == number.said or any cut in at + 1..end + 1 {
    number.written.first() is some(figure)
      and says_figure(words, at, cut, figure)
      and are_words(number.written[1..], parts, cut, end)
  }
}

// Whether the items stand for the first `count` parts, in their order.
pub spec fn accounts_for(found: [Item], parts: [Part], words: [Text], count: Int) -> Bool {
  decreases found.size

  last = found.last() else return count == 0
  any at in 0..count {
    stands_for(last, parts, words, at, count)
      and accounts_for(found[..found.size - 1], parts, words, at)
  }
}

pub proof fn one_more_part(said: [Text], cut: Int, before: Int, last: Int) {
  require 1 <= cut < said.size, says_count(said[..cut], before)
  require scale(said[cut - 1]) is some(unit) and last < unit
  require part(without_and(said[cut..])) == last
  claim says_count(said, before + last)
}

pub proof fn is_amount(
  words: [Text],
  at: Int,
  point: Int,
  unit_at: Int,
  end: Int,
  whole: Text,
  text: [u8],
) {
  require 0 <= at < point <= unit_at <= end <= words.size, says_whole(words[at..point], whole)
  require fraction(words[point..unit_at]) is some(decimals)
    and unit(words[unit_at..end], unit_at > point) is some((before, after))
    and text == before + whole.bytes + decimals + after
  claim says_amount(words[at..end], text)
}

pub proof fn is_time(words: [Text], at: Int, cut: Int, half_at: Int, end: Int, text: [u8]) {
  require 0 <= at < cut <= half_at <= end <= words.size, cut < end
  require small(words[at..cut]) is some(hour)
    and 1 <= hour <= if half_at < end { 12 } else { 23 }
    and minutes(words[cut..half_at]) is some(past)
    and half_of_day(words[half_at..end]) is some(half)
    and text == decimal(hour) + past + half
  claim says_time(words[at..end], text)
}

// A scale word in the middle of a number, which no run of multipliers at its end can reach.
pub spec fn has_inner_scale(said: [Text]) -> Bool {
  any at in 0..said.size - 1 {
    scale(said[at]) is not none and not is_multiplier(said[at + 1])
  }
}

pub proof fn without_multiplier(said: [Text], value: Int) {
  require said.size > 0, is_multiplier(said[said.size - 1])
  require says_count(said, value) or group_or_a(said) == value or has_inner_scale(said)

  spec lead = said[..said.size - 1]
  claim lead.size > 0
  claim group_or_a(lead) == value / (scale(said[said.size - 1]) else 100) or has_inner_scale(lead)
  claim if has_inner_scale(said) { has_inner_scale(lead) }
}
