// How a unit joins across a long pause when its number follows "between", and may be a range.
import dictation { Settings }
import ./generating { Group, speech_of, value_of }
import ./speaking { after, sample_terms, say, spoken, written }

fn expect_written(speech: Str, expected: Str) {
  expect written(speech, sample_terms, Settings { provisional_phrases: each(1, 3) }) == expected
}

test "an amount is whole if the rest of a range follows its unit" {
  expect_written(
    "between two hundred and fifty | dollars and three hundred | dollars",
    "Between $250 and $300",
  )
  expect_written(
    "between one hundred and five | percent and one hundred and ten | percent",
    "Between 105% and 110%",
  )
  expect_written(
    "between two hundred and fifty thousand | dollars and three hundred thousand dollars",
    "Between $250,000 and $300,000",
  )
}

test "what could be a range or one number stays in words" {
  expect_written(
    "between five hundred and one thousand | dollars and then stop",
    "Between five hundred and one thousand dollars and then stop",
  )
}

test "a range is cut, cents don't join, and only the unit's own phrase has a say" {
  range = "between five hundred and one thousand"
  expect_written("{range} | dollars", "Between 500 and $1,000")
  expect_written("{range} | dollars and fifty cents", "Between 500 and $1,000 and 50 cents")
  expect_written("{range} | dollars and then scratch that", "Between 500 and 1000")
  expect_written("{range} | dollars | and then", "Between 500 and $1,000 and then")
}

// Each way that a number can be cut, and each kind that takes a unit.
const numbers: List<Text> = [
  "one",
  "five",
  "one oh one",
  "six point eight seventy five",
  "two hundred and one",
  "a hundred and Twenty-five",
  "five hundred and one thousand",
  "five hundred and one thousand two hundred and fifty",
  "one million and two hundred and five",
  "one hundred and five point five million",
  "one hundred and six point eight seventy five",
]

// What can follow a unit, apart from cents.
const sequels: List<Text> = [
  "and", "and three hundred", "and one", "and a", "and point five", "and literal two", "then", "or",
  "five", "hundred", "dollars", "comma", "no caps", "|", "and twenty-six's",
]

const units: List<Text> = ["dollars", "Euro", "percent", "per cent"]

// The tail has to be right after each word, and a delete has to bring back the text at the pause.
fn expect_pause_is_ignored(start: Str, unit: Str, rest: Str, settings: Settings) {
  var paused = after("{start} | {unit}", settings: settings), unpaused = after("{start} {unit}")
  expect paused.text() == unpaused.text()

  var is_same_phrase = true
  for word in rest.words() {
    is_same_phrase = is_same_phrase and word != "|"
    say(edit paused, word)
    say(edit unpaused, word)
    expect paused.text() == unpaused.text()
  }

  say(edit paused, "scratch that")
  if is_same_phrase { expect paused.text() == written(start) }
}

test "whatever follows the unit, each kind of number is written as with no pause" {
  number = each(numbers)
  unit = each(units)
  for first in sequels {
    for second in sequels {
      settings = Settings { provisional_phrases: 1 }
      expect_pause_is_ignored("between {number}", unit, "{first} {second}", settings)
    }
  }
}

type Choices = List<u8> where it.size <= 5

test "any number is written as with no pause, whatever follows its unit" (
  groups: [Group; 3],
  choices: Choices,
) {
  value = value_of(groups)
  number = spoken(each(value, value / 1_000, value / 1_000 * 1_000, groups[2]), says_and: true)
  start = "{each("between", "so | pay Between about")} {number}"
  rest = speech_of(sequels, choices)
  expect_pause_is_ignored(start, each(units), rest, Settings { provisional_phrases: each(1, 3) })
}

test "cents have their say in the cut, and are then written on their own" {
  number = each(numbers.filter(number => not number.contains("point")))
  cents = each("and fifty cents", "fifty cents")
  rest = each("", "and then", "and three hundred dollars")
  apart = " {cents.replace("fifty", "50")}"
  expect written("between {number} | dollars {cents} {rest}")
    == written("between {number} dollars {cents} {rest}")
      .replace(".50", apart)
      .replace(" {cents}", apart)
}
