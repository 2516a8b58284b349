// "Euro" or "dollar" straight before "cent" or "cents", which says what kind of cents they are.
import dictation { Settings }
import ./generating { speech_of }
import ./speaking { after, sample_terms, say, written }

test "euro cents and dollar cents get no sign" {
  (speech, expected) = each(
    ("a fee of fifty euro cents", "A fee of 50 euro cents"),
    (
      "it costs one euro cent or zero point nine dollar cents",
      "It costs 1 euro cent or 0.9 dollar cents",
    ),
    ("two euros and fifty euro cents", "€2 and 50 euro cents"),
    ("a fee of fifty | euro cents", "A fee of 50 euro cents"),
  )

  expect written(speech, sample_terms) == expected
}

test "euro cents can follow a range or decimals, and be deleted for euros" {
  expect written("five to ten thousand | euro cents", sample_terms) == "5 to 10 thousand euro cents"
  expect written("one point five million dollar cents", sample_terms) == "1.5 million dollar cents"
  expect written("fifty | euro cents scratch that euros", sample_terms) == "€50"
}

test "euro before another word gets its sign, and plain cents join an amount" {
  expect written("a fifty euro note and two euros and fifty cents", sample_terms)
    == "A €50 note and €2.50"
}

test "euro cents never join an amount before them" {
  expect written("two dollars fifty dollar cents") == "$2 50 dollar cents"
  expect written("two | euros and one euro cent") == "€2 and 1 euro cent"
}

test "the two words have to be side by side in one phrase" {
  expect written(each("fifty euro | cents", "fifty | euro | cents", "fifty euro literal cents"))
    == "€50 cents"
}

test "a late euro shows as a sign until cents arrives, and the number is then committed" {
  var session = after("pay two thousand | euro", settings: Settings { provisional_phrases: 1 })
  expect (session.committed, session.provisional()) == ("Pay", " €2,000")
  say(edit session, "cents")
  expect (session.committed, session.provisional()) == ("Pay 2000", " euro cents")
}

// Number words, and the words that change how they're read. Plain cents would join an amount, so
// there's no currency.
const vocabulary: List<Text> = [
  "zero",
  "one",
  "five",
  "twelve",
  "nineteen",
  "forty",
  "forty-five",
  "hundred",
  "thousand",
  "a",
  "and",
  "point",
  "oh",
  "half",
  "between",
  "to",
  "at",
  "first",
  "percent",
  "two hundred and five",
]

type Choices = List<u8> where it.size <= 8

test "any number is written as it is before plain cents, with or without a pause" (
  start: Choices,
  rest: Choices,
) {
  before = "say {speech_of(vocabulary, start)}{each("", " |")}"
  currency = each("euro", "dollar", "Euro")
  cents = each("cent", "cents")
  settings = Settings { provisional_phrases: each(1, 3) }
  expect after("{before} {currency} {cents} {speech_of(vocabulary, rest)}", settings: settings)
      .text()
    == written("{before} {cents} {speech_of(vocabulary, rest)}")
      .replace(" {cents}", " {currency} {cents}")
}
