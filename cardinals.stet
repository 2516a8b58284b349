// Reads whole numbers, such as "two hundred and five", rows of digits and decimals. Words are in
// lower case.
import ./proofs/english
import ./units { unit_at }

// `end` is the position just after the number's last word.
pub data Cardinal { value: Int, end: Size }

// What follows a "point". `scale` is a word such as "million", or is empty.
pub data Decimals { digits: Text, scale: Text, end: Size }

pub table small_value(word: Str) -> Int? {
  "one"       => 1
  "two"       => 2
  "three"     => 3
  "four"      => 4
  "five"      => 5
  "six"       => 6
  "seven"     => 7
  "eight"     => 8
  "nine"      => 9
  "ten"       => 10
  "eleven"    => 11
  "twelve"    => 12
  "thirteen"  => 13
  "fourteen"  => 14
  "fifteen"   => 15
  "sixteen"   => 16
  "seventeen" => 17
  "eighteen"  => 18
  "nineteen"  => 19
  "twenty"    => 20
  "thirty"    => 30
  "forty"     => 40
  "fifty"     => 50
  "sixty"     => 60
  "seventy"   => 70
  "eighty"    => 80
  "ninety"    => 90
  else        => none
}

// Largest first, which is the order that they're spoken in.
table Scale | value: Int {
  trillion  | 1_000_000_000_000
  billion   | 1_000_000_000
  million   | 1_000_000
  thousand  | 1_000
}

// Returns "" outside the words, which matches nothing.
pub fn word_at(words: [Text], at: Int) -> Str {
  if 0 <= at < words.size { words[at] } else { "" }
}

pub fn is_scale(word: Str) -> Bool { Scale.from_name(word) is not none }

// What a scale word multiplies by. Here "hundred" counts as one too.
pub fn multiplier(word: Str) -> Int? {
  if word == "hundred" { 100 } else { Scale.from_name(word)?.value }
}

// Whether a number can start with this word, whatever comes next.
pub fn is_numeral(word: Str) -> Bool { word == "zero" or small_value(word) is not none }

// The value of a word in a row of digits, where "oh" is zero.
fn digit(word: Str) -> Int? {
  if word is "zero" | "oh" { return 0 }
  value = try small_value(word)
  if value <= 9 { value } else { none }
}

// Reads single digits for as long as they last. Returns them, and where they end.
pub fn digit_run(words: [Text], at: Size) -> (Text, Size) {
  claim result.1 == at + result.0.size
  claim if at <= words.size {
    result.1 <= words.size and english.digits(words[at..result.1]) == result.0
  }

  var text = "", end = at
  while end < words.size {
    invariant end == at + text.size

    text.add_int(digit(words[end]) else break)
    end += 1
  }

  (text, end)
}

// Reads three or more single digits as one string. Two are more often a guess, as in "two three
// days".
pub fn joined_digits(words: [Text], at: Size) -> (Text, Size)? {
  claim if result is some((text, end)) {
    at < end <= words.size and english.says_whole(words[at..end], text)
  }

  if word_at(words, at) == "oh" { return none }  // This is more often an exclamation.

  (text, end) = digits_before_number(words, at)
  if end - at >= 3 { (text, end) } else { none }
}

// Reads 10 to 99, "oh" and one or more single digits as one string, as in "twelve oh five".
pub fn joined_by_oh(words: [Text], at: Size) -> (Text, Size)? {
  claim if result is some((text, end)) {
    at < end <= words.size and english.says_whole(words[at..end], text)
  }

  first = try below_hundred(words, at)
  if first.value < 10 or word_at(words, first.end) != "oh" { return none }

  (text, end) = digits_before_number(words, first.end)
  if end - first.end >= 2 { ("{first.value}{text}", end) } else { none }
}

// Reads single digits, but not a last one that starts a number, as in "one two three hundred".
fn digits_before_number(words: [Text], at: Size) -> (Text, Size) {
  claim result.1 == at + result.0.size
  claim if at <= words.size {
    result.1 <= words.size and english.digits(words[at..result.1]) == result.0
  }

  var (text, end) = digit_run(words, at)
  if end > at and not text.ends_with("0") and multiplier(word_at(words, end)) is not none {
    _ = text.pop()
    end -= 1
  }

  (text, end)
}

// Reads "point two five" or "point twenty five" as 25, along with a "million" that follows.
pub fn decimals(words: [Text], at: Size) -> Decimals? {
  claim if result is some(found) {
    at < found.end <= words.size
      and english.fraction(words[at..found.end])
        == "." + found.digits.bytes + if found.scale == "" { [] } else { " " + found.scale.bytes }
  }

  if word_at(words, at) != "point" { return none }

  var (digits, end) = digit_run(words, at + 1)
  if digits.is_empty() {
    number = try below_hundred(words, at + 1)
    digits = "{number.value}"
    end = number.end
  } else if last_places(words, end) is some(number) {
    digits.add_int(number.value)
    end = number.end
  }

  prove english.places(words[at + 1..end]) == digits
  prove english.scale(words[end - 1]) is none
  if is_scale(word_at(words, end)) { return Decimals { digits, scale: words[end], end: end + 1 } }
  Decimals { digits, scale: "", end }
}

// Reads the "seventy five" of "six point eight seventy five percent". Anywhere but in a percentage
// it may well be a number of its own, as in "size ten point five ninety dollars".
fn last_places(words: [Text], at: Size) -> Cardinal? {
  number = try below_hundred(words, at)
  is_percent = unit_at(words, number.end) is some(:percent | :per_cent)
  if number.value >= 10 and is_percent { number } else { none }
}

// Reads 1 to 99.
pub fn below_hundred(words: [Text], at: Int) -> Cardinal? {
  claim if result is some(found) { 1 <= found.value <= 99 and at < found.end <= words.size }
  claim if result is some(found) {
    at >= 0 and english.small(words[at..found.end]) == found.value
  }

  value = try small_value(word_at(words, at))
  if value >= 20 and small_value(word_at(words, at + 1)) is some(ones) and ones <= 9 {
    return Cardinal { value: value + ones, end: at + 2 }
  }

  Cardinal { value, end: at + 1 }
}

// Reads as many words as make one number. A part that's too large to belong to it starts the next
// one, so "two thousand three thousand" is two numbers.
pub fn whole(words: [Text], at: Size) -> Cardinal? {
  claim if result is some(found) { at < found.end <= words.size }
  claim if result is some(found) {
    found.value >= 0 and english.says_count(words[at..found.end], found.value)
  }

  if word_at(words, at) == "zero" { return Cardinal { value: 0, end: at + 1 } }

  var next = some(hundreds(words, try leading(words, at)))
  var number = Cardinal { value: 0, end: at }, room = Int.max_value()
  for done, scale in Scale.all {
    invariant if number.end == at and next is some(part) {
      (english.group(words[at..part.end]) == part.value or is_scale(word_at(words, part.end)))
        and every larger in Scale.all[..done] { word_at(words, part.end) != larger.name }
    }

    invariant at <= number.end <= words.size and number.value >= 0
    invariant if next is some(part) { number.end < part.end <= words.size and part.value >= 1 }
    invariant if number.end == at {
      number.value == 0
        and room == Int.max_value()
        and next is some(part)
        and english.group_or_a(words[at..part.end]) == part.value
        and part.value <= 9999
    } else {
      english.says_count(words[at..number.end], number.value)
        and english.scale(words[number.end - 1]) == room
    }

    invariant if number.end > at and next is some(part) {
      english.group(english.without_and(words[number.end..part.end])) == part.value
    }

    if next is some(part)
        and word_at(words, part.end) == scale.name
        and part.value * scale.value < room {
      proof if number.end > at {
        english.one_more_part(
          words[at..part.end + 1],
          number.end - at,
          number.value,
          part.value * scale.value,
        )
      }

      number = Cardinal { value: number.value + part.value * scale.value, end: part.end + 1 }
      room = scale.value
      next = after_scale(words, number.end).map(first => hundreds(words, first))
    }
  }

  // A part with a scale word of its own starts the next number, from its "and" if it has one.
  if number.end > at and next is some(part) and has_scale(words, part.end) {
    next = hundreds_before_and(words, number.end)
  }

  if next is some(part) and part.value < room {
    proof if number.end > at {
      english.one_more_part(words[at..part.end], number.end - at, number.value, part.value)
    }

    return Cardinal { value: number.value + part.value, end: part.end }
  }

  number
}

// Reads the "five hundred" of "one thousand five hundred and two thousand".
fn hundreds_before_and(words: [Text], at: Size) -> Cardinal? {
  count = try below_hundred(words, at)
  if word_at(words, count.end) != "hundred" or word_at(words, count.end + 1) != "and" {
    return none
  }

  Cardinal { value: count.value * 100, end: count.end + 1 }
}

// Whether the part that ends here has a scale word of its own, with or without decimals before it.
fn has_scale(words: [Text], end: Size) -> Bool {
  is_scale(word_at(words, end)) or (decimals(words, end) is some(found) and found.scale != "")
}

// "A" counts as one in "a hundred", but not in "half a million".
fn leading(words: [Text], at: Size) -> Cardinal? {
  if word_at(words, at) != "a" { return below_hundred(words, at) }

  next = word_at(words, at + 1)
  is_one = (next == "hundred" or is_scale(next)) and word_at(words, at - 1) != "half"
  if is_one { Cardinal { value: 1, end: at + 1 } } else { none }
}

// Extends a number over a "hundred" that follows it, and over the tens and units after that.
fn hundreds(words: [Text], first: Cardinal) -> Cardinal {
  require 1 <= first.value <= 99 and first.end <= words.size
  claim 1 <= result.value <= 9999 and first.end <= result.end <= words.size
  claim every at in 0..first.end {
    if english.small_or_a(words[at..first.end]) == first.value {
      english.group_or_a(words[at..result.end]) == result.value
    }
  }

  if word_at(words, first.end) != "hundred" { return first }

  rest = after_scale(words, first.end + 1)
  if rest is some(last) and word_at(words, last.end) != "hundred" {
    return Cardinal { value: first.value * 100 + last.value, end: last.end }
  }

  Cardinal { value: first.value * 100, end: first.end + 1 }
}

// Reads the 1 to 99 that carry a number on after a scale word. Digits that are joined aren't part
// of it, as in "eight hundred five five five".
fn after_scale(words: [Text], at: Size) -> Cardinal? {
  if joined_digits(words, at) is not none { return none }
  below_hundred(words, skip_and(words, at))
}

pub fn skip_and(words: [Text], at: Int) -> Int {
  if word_at(words, at) == "and" { at + 1 } else { at }
}
