// Reads the text aloud again, and expects the very words that were said. So it notices any word
// that's lost, added or moved, and any figure with another value.
//
// A figure can be said in several ways. Each function here takes all that could be left of the
// speech, and returns all that could be left after one more thing has been read.
import ./generating { pick }
import ./speaking { spoken, written }

fn past(rests: [Text], words: Str) -> List<Text> {
  rests.filter_map(rest => rest.strip_prefix("{words} ").map(left => copy left))
}

fn past_any(rests: [Text], choices: Str) -> List<Text> {
  choices.split('/').list().flat_map(words => past(rests, words))
}

const scales: List<(Int, Text)> = [
  (100, "hundred"),
  (1_000, "thousand"),
  (1_000_000, "million"),
  (1_000_000_000, "billion"),
  (1_000_000_000_000, "trillion"),
]

fn past_count(rests: [Text], n: Int) -> List<Text> {
  if n == 1 {
    after_a = past(rests, "a").filter(rest => scales.any(scale => rest.starts_with("{scale.1} ")))
    return past(rests, "one") + after_a
  }

  if n < 100 { return past(rests, spoken(n)) }

  var found = List<Text>()
  for (unit, name) in scales {
    if n < unit or not rests.any(rest => rest.contains(name)) { continue }
    named = past(past_count(rests, n / unit), name)
    found += if n % unit == 0 { named } else { past_count(named + past(named, "and"), n % unit) }
  }

  found
}

fn past_one_by_one(rests: [Text], digits: Str) -> List<Text> {
  var left = copy rests
  for byte in digits.bytes {
    digit = byte.to_digit(10) else return []
    left = past_any(left, if digit == 0 { "zero/oh" } else { spoken(digit) })
  }

  left
}

// Digits as a count, or one by one.
fn past_digits(rests: [Text], digits: Str) -> List<Text> {
  found = past_one_by_one(rests, digits)
  n = digits.replace(",", "").parse_digits(10) else return found
  if digits == "{n}" or digits == n.with_commas() { found + past_count(rests, n) } else { found }
}

// Those, or the first two digits and then the rest, as in "nineteen oh five".
fn past_whole(rests: [Text], digits: Str) -> List<Text> {
  if digits.size < 4 { return past_digits(rests, digits) }
  past_digits(rests, digits) + past_digits(past_digits(rests, digits[..2]), digits[2..])
}

// Digits as a count or one by one, or with just the last two together, as in "eight seventy five".
fn past_places(rests: [Text], digits: Str) -> List<Text> {
  if digits.size < 3 { return past_digits(rests, digits) }
  cut = digits.size - 2
  past_digits(rests, digits) + past_digits(past_one_by_one(rests, digits[..cut]), digits[cut..])
}

fn past_decimal(rests: [Text], figure: Str) -> List<Text> {
  (whole, fraction) = figure.cut('.')
  left = past_whole(rests, whole)
  (digits, scale) = (fraction else return left).cut(' ')
  number = past_places(past(left, "point"), digits)
  past(number, scale else return number)
}

fn past_money(rests: [Text], figure: Str, unit: Str) -> List<Text> {
  units = "{unit}/{unit}s"
  found = past_any(past_decimal(rests, figure), units)
  (whole, some(cents)) = figure.cut('.') else return found
  if cents.size != 2 { return found }
  left = past_any(past_whole(rests, whole), units)
  found + past_any(past_count(left + past(left, "and"), cents.to_int() else 0), "cent/cents")
}

// The endings of the ordinals and decades that `vocabulary` can make, and how each is said after
// the rest of its figure.
const endings: List<(Text, Text, Text)> = [
  ("1st", "0", "first"),
  ("5th", "0", "fifth"),
  ("80s", "", "eighties"),
  ("00s", "", "hundreds"),
]

fn past_figure(rests: [Text], figure: Str) -> List<Text> {
  if figure.strip_prefix("$") is some(amount) { return past_money(rests, amount, "dollar") }
  if figure.strip_prefix("€") is some(amount) { return past_money(rests, amount, "euro") }
  if figure == "AM" { return past_any(rests, "am/a m") }
  if figure == "PM" { return past_any(rests, "pm/p m") }
  if not figure[0].is_digit() or not figure.is_ascii() { return [] }
  if figure.strip_suffix("%") is some(number) {
    return past_any(past_decimal(rests, number), "percent/per cent")
  }

  if figure.cut(':') is (hour, some(minutes)) {
    left = past_digits(rests, hour)
    return if minutes == "00" { past(left, "o'clock") } else { past_digits(left, minutes) }
  }

  for (ending, zero, word) in endings {
    if figure.strip_suffix(ending) is some(start) {
      return past(past_digits(rests, "{start}{zero}"), word)
    }
  }

  past_decimal(rests, figure)
}

// The words that should be in the text, each with a space after it.
fn to_account_for(speech: Str) -> Text {
  speech.words().filter(word => word is not "|" | "literal").map(word => "{word} ").join("")
}

fn reads_back(text: Str, speech: Str) -> Bool {
  var plain = "{text} "
  while plain.contains(", ") { plain = plain.replace(", ", " comma ") }
  words = plain.words().list()

  // What could be left of the speech before each word of the text.
  var rests = List.filled(words.size + 1, List<Text>())
  rests[0].push(to_account_for(speech))
  for at, word in words {
    left = Set.of(rests[at]).keys()
    rests[at + 1] += past(left, word.lower_ascii()) + past_figure(left, word)
    if at + 1 < words.size { rests[at + 2] += past_figure(left, "{word} {words[at + 1]}") }
  }

  rests[words.size].has("")
}

test "reading back notices a lost, added or moved word, and another value" {
  expect reads_back("200 and counting,,,", "two hundred and counting comma comma comma")
  for (text, speech) in [
    ("200 counting", "two hundred and counting"),
    ("3 plan", "three point plan"),
    ("40 well", "forty oh well"),
    ("5 day", "five a day"),
    ("1 day", "a day"),
    ("$5 10 apples", "five dollars and ten apples"),
    ("200 hundred", "two hundred"),
    ("and 200", "two hundred and"),
    ("$9.50", "nine dollars and five cents"),
    ("1.5", "one point oh five"),
    ("5:30 AM", "five thirty pm"),
  ] {
    expect not reads_back(text, speech)
  }
}

// Number words, each kind of word that a reading looks at, and the first words of some commands.
const vocabulary: List<Text> = [
  "zero", "one", "five", "twelve", "nineteen", "twenty", "forty", "hundred", "thousand", "million",
  "a", "and", "point", "oh", "half", "between", "to", "or", "at", "which", "minute", "dollars",
  "euro", "cent", "cents", "per", "percent", "first", "second", "fifth", "eighties", "hundreds",
  "o'clock", "am", "pm", "p", "m", "question", "no", "scratch", "comma", "literal five", "|",
]

// Returns the speech and its text, if that doesn't read back.
fn misread(words: [Text]) -> (Text, Text)? {
  speech = "say {words.join(" ")}"
  text = written(speech)
  if reads_back(text, speech) { none } else { (speech, text) }
}

test "any two words read back, before and after a number" {
  number = each("five", "twenty", "two hundred")
  for first in vocabulary {
    for second in vocabulary {
      expect misread([number, first, second]) == none
      expect misread([first, number, second]) == none
    }
  }
}

test "each kind of figure reads back, with any word put into it or in place of the rest" {
  words = each(
    "a million two hundred and five thousand and twelve",
    "forty point oh five million euros",
    "one point twenty five per cent",
    "nine hundred dollars and forty five cents",
    "one hundred and twenty first",
    "thirty second",
    "at twelve oh five p m",
    "five o'clock a m",
    "nineteen forty five",
    "nineteen eighties",
    "eight hundred five oh five one point five",
    "forty one oh seven dollars",
    "between two hundred and three hundred thousand dollars",
    "one point five to a hundred thousand or two million",
  )
    .words()
    .map(word => copy word)

  for cut in 0..=words.size {
    for word in vocabulary {
      expect misread(words[..cut] + [word]) == none
      expect misread(words[..cut] + [word] + words[cut..]) == none
    }
  }
}

type Choices = List<u8> where it.size <= 24

test "any speech reads back" (choices: Choices) {
  expect misread(choices.map(choice => pick(vocabulary, choice))) == none
}

// Words for spelling mode, and what each is written as if it's no part of a number.
const spellings: List<(Text, Text)> = [
  ("a", "a"),
  ("and", "and"),
  ("oh", "o"),
  ("point", "."),
  ("bravo", "b"),
  ("hundred", "hundred"),
  ("thousand", "thousand"),
]

fn spells_back(text: Str, speech: Str) -> Bool {
  letters = text.replace(" ", "")

  // What could be left of the speech before each letter.
  var rests = List.filled(letters.size + 1, List<Text>())
  rests[0].push(to_account_for(speech))
  for end in 1..=letters.size {
    for at in 0..end {
      piece = letters[at..end]
      if piece.to_int() is some(n) and piece == "{n}" { rests[end] += past_count(rests[at], n) }
      for (word, spelled) in spellings {
        if piece == spelled { rests[end] += past(rests[at], word) }
      }
    }
  }

  rests[letters.size].has("")
}

test "any three words after a number read back in spelling mode" {
  number = each("five", "twenty", "a hundred")
  choices = spellings.map(pair => pair.0) + ["zero", "five", "twenty"]
  for first in choices {
    for second in choices {
      for third in choices {
        speech = "{number} {first} {second} {third}"
        expect spells_back(written("start spelling {speech}"), speech)
      }
    }
  }
}
