// What English number words mean. The claims about figures are stated in these terms, so this
// shares nothing with the code that reads numbers. Words are in lower case.
//
// It says what some words may be written as, and not which words should be taken together.

pub spec fn numeral(word: Str) -> Int? {
  match word {
    "zero" => 0
    "one" => 1
    "two" => 2
    "three" => 3
    "four" => 4
    "five" => 5
    "six" => 6
    "seven" => 7
    "eight" => 8
    "nine" => 9
    "ten" => 10
    "eleven" => 11
    "twelve" => 12
    "thirteen" => 13
    "fourteen" => 14
    "fifteen" => 15
    "sixteen" => 16
    "seventeen" => 17
    "eighteen" => 18
    "nineteen" => 19
    "twenty" => 20
    "thirty" => 30
    "forty" => 40
    "fifty" => 50
    "sixty" => 60
    "seventy" => 70
    "eighty" => 80
    "ninety" => 90
    else => none
  }
}

pub spec fn scale(word: Str) -> Int? {
  match word {
    "thousand" => 1_000
    "million" => 1_000_000
    "billion" => 1_000_000_000
    "trillion" => 1_000_000_000_000
    else => none
  }
}

// 1 to 99, as in "seven" or "forty two".
pub spec fn small(said: [Text]) -> Int? {
  if said.size == 0 or said.size > 2 { return none }
  first = numeral(said[0]) else return none
  if said.size == 1 {
    return if first > 0 { first } else { none }
  }

  units = numeral(said[1]) else return none
  if first >= 20 and 1 <= units <= 9 { first + units } else { none }
}

pub spec fn without_and(said: [Text]) -> [Text] {
  if said.size > 0 and said[0] == "and" { said[1..] } else { said }
}

// What may come before "hundred".
pub spec fn small_or_a(said: [Text]) -> Int? {
  if said.size == 1 and said[0] == "a" { 1 } else { small(said) }
}

// A number with no scale word, as in "forty two" or "twelve hundred and five".
pub spec fn group(said: [Text]) -> Int? {
  at = if said.size > 1 and said[1] == "hundred" { 1 } else { 2 }
  if at >= said.size or said[at] != "hundred" { return small(said) }
  hundreds = small_or_a(said[..at]) else return none
  if at + 1 == said.size { return hundreds * 100 }
  rest = small(without_and(said[at + 1..])) else return none
  hundreds * 100 + rest
}

pub spec fn group_or_a(said: [Text]) -> Int? {
  if said.size == 1 and said[0] == "a" { 1 } else { group(said) }
}

// A group, with or without a scale word after it.
pub spec fn part(said: [Text]) -> Int? {
  last = said.last() else return none
  unit = scale(last) else return group(said)
  count = group_or_a(said[..said.size - 1]) else return none
  count * unit
}

// Whether the words say this whole number. Each part has to be less than the scale word before it.
pub spec fn says_count(said: [Text], value: Int) -> Bool {
  decreases said.size

  if said.size == 1 and said[0] == "zero" { return value == 0 }
  part(said) == value or any cut in 1..said.size {
    scale(said[cut - 1]) is some(unit)
      and part(without_and(said[cut..])) is some(last)
      and last < unit
      and says_count(said[..cut], value - last)
  }
}

// Digits that are said one by one.
pub spec fn digits(said: [Text]) -> List<u8>? {
  last = said.last() else return []
  before = digits(said[..said.size - 1]) else return none
  digit = (if last == "oh" { some(0) } else { numeral(last) }) else return none
  if 0 <= digit <= 9 { before + [u8('0' + digit)] } else { none }
}

pub proof fn one_more_part(said: [Text], cut: Int, before: Int, last: Int) {
  require 1 <= cut < said.size, says_count(said[..cut], before)
  require scale(said[cut - 1]) is some(unit) and last < unit
  require part(without_and(said[cut..])) == last
  claim says_count(said, before + last)
}
