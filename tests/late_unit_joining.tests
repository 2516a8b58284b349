// Which numbers a unit joins across a long pause, and how the two are then written.
import dictation { Command, Dictation, Mark, Settings, Term }
import ./generating { Group, Places, late_units, speech_of, value_of }
import ./speaking { after, sample_terms, say, spoken, written }

test "money joins its number across a long pause" {
  expect written("the fee is two hundred and fifty | dollars period") == "The fee is $250."
  expect written("we owe two thousand | euros to the bank") == "We owe €2,000 to the bank"
  expect written("it cost one point five million | dollars") == "It cost $1.5 million"
  expect written("it was just one | dollar") == "It was just $1"
  expect written("Zero | Euro or one two three four | DOLLARS") == "€0 or $1234"
}

test "a percentage joins its number across a long pause" {
  expect written("rates rose five | percent and then two point five | per cent")
    == "Rates rose 5% and then 2.5%"
  expect written("a rate of six point eight seventy five | percent") == "A rate of 6.875%"
  expect written("size ten point five ninety | dollars") == "Size 10.5 $90"
}

test "a range takes the unit as it does with no pause" {
  expect written("between five and ten | percent") == "Between 5 and 10%"
  expect written("about five to ten thousand | dollars") == "About 5 to 10 thousand dollars"
  expect written("between two hundred and fifty | dollars and then")
    == "Between two hundred and fifty dollars and then"
}

test "only the number that takes the unit changes" {
  expect written("between two hundred and five dollars and one | dollar")
    == "Between two hundred and five dollars and $1"
}

test "nothing joins a time, a year, a decade, an ordinal, a unit or a number in words" {
  expect written("in twenty twenty | dollars were scarce") == "In 2020 dollars were scarce"
  expect written("in nineteen oh five | dollars were scarce") == "In 1905 dollars were scarce"
  expect written("at five thirty | euros fell") == "At 5:30 euros fell"
  expect written("nineteen eighties | dollars") == "1980s dollars"
  expect written("the twenty first | dollar") == "The 21st dollar"
  expect written("half a million | dollars") == "Half a million dollars"
  expect written("point five | percent") == "Point five percent"
  expect written("we paid five dollars | euros were refused") == "We paid $5 euros were refused"
  expect written("we paid five | dollars | euros were refused") == "We paid $5 euros were refused"
}

test "no other word joins" {
  expect written("meet at three thirty | pm") == "Meet at 3:30 pm"
  expect written("two | million dollars") == "2 million dollars"
  expect written("one | cent") == "One cent"
  expect written("five | per day") == "5 per day"
  expect written("five | per | cent") == "5 per cent"
  expect written("five | dollars and ten cents") == "$5 and 10 cents"
}

test "nothing joins in spelling mode" {
  expect written("start spelling five | dollars") == "5 dollars"
  expect written("start spelling five stop spelling | dollars") == "5 dollars"
  expect written("five | start spelling dollars") == "5 dollars"
}

test "a command keeps a number and its unit apart" {
  command = each("no caps", "literal", "start spelling stop spelling")
  expect written(each("five {command} |", "five | {command}", "five | {command} |") + " dollars")
    == "5 dollars"
  expect written("five | per {command} cent") == "5 per cent"
  expect written("literal five | dollars") == "Five dollars"
}

test "a unit's word that turns out to be a command doesn't join" {
  sign = Command { spoken: "dollar sign", action: :write(Mark { text: "$", spacing: :opening }) }
  var session = Dictation.new([sign])
  say(edit session, "five | dollar")
  expect session.text() == "$5"
  say(edit session, "sign")
  expect session.text() == "5 $"
}

test "the tail shows per as a word until cent arrives" {
  var session = after("")
  for (word, tail) in [("up", "Up"), ("five |", "Up 5"), ("per", "Up 5 per"), ("cent", "Up 5%")] {
    say(edit session, word)
    expect session.provisional() == tail
  }
}

test "a joined amount's digits stay apart from those after the pause" {
  expect written("five | dollars no space six") == "$5 6"
  expect written("five | dollars period no space six") == "$5. 6"
  expect written("twenty no space five | percent") == "205%"
}

const terms: List<Term> = [
  Term { spoken: "b twelve", written: "B12" },
  Term { spoken: "plan b", written: "Plan B" },
  Term { spoken: "dollar tree", written: "Dollar Tree" },
  Term { spoken: "five dollars", written: "a fiver" },
  Term { spoken: "colon six", written: "C6" },
  Term { spoken: "mark six point eight", written: "Mk 6.8" },
]

test "no term takes a joined number or its unit" {
  settings = Settings { provisional_phrases: each(1, 3) }
  for (speech, expected) in [
    ("take b twelve | dollars", "Take b $12"),
    ("take b twelve | dollars scratch that", "Take B12"),
    ("take plan b twelve | dollars", "Take Plan B $12"),
    ("take five | dollars", "Take $5"),
    ("see colon six | percent", "See: 6%"),
    ("see mark six point eight ninety | dollars", "See Mk 6.8 $90"),
    ("see mark six point eight ninety | percent", "See mark 6.890%"),
    ("see six | dollar tree", "See $6 tree"),
    ("see two to six hundred | dollar tree", "See 2 to 6 hundred dollar tree"),
    ("see five thirty | dollar tree", "See 5:30 Dollar Tree"),
  ] {
    expect written(speech, terms, settings) == expected
  }
}

test "a term keeps its number if no unit joins it in the end" {
  expect written("catch twenty two | euro cents", sample_terms) == "Catch-22 euro cents"
  expect written("take b twelve | percent scratch that fifty micrograms", sample_terms)
    == "Take B12 50 micrograms"
}

test "an amount has its value, and is as it was once its unit is deleted" (
  groups: [Group; 3],
  places: Places,
  says_and: Bool,
) {
  whole = value_of(groups)
  var amount = spoken(whole, says_and), decimals = ""
  if not places.is_empty() {
    amount += " point {places.map(digit => spoken(digit)).join(" ")}"
    decimals = ".{places.map(digit => "{digit}").join("")}"
  }

  expect written("pay {amount} | euros now") == "Pay €{whole.with_commas()}{decimals} now"
  expect written("pay {amount} | per cent now").replace(",", "") == "Pay {whole}{decimals}% now"
  expect written("pay {amount} | {each(late_units)} scratch that") == written("pay {amount}")
}

// Number words, and the words that change how they're read.
const vocabulary: List<Text> = [
  "zero", "one", "five", "twelve", "nineteen", "forty", "forty-five", "hundred", "million", "a",
  "and", "point", "oh", "half", "between", "to", "at", "pm", "first", "second", "eighties", "comma",
  "five point five",
]

// A plain model, which goes by the text. Only "nineteen" starts a year here.
fn ends_with_time_or_year(speech: Str) -> Bool {
  last = written(speech).cut_last(' ').1 else return false
  if last.has(':') { return true }

  value = last.to_int() else return false
  if not 1901 <= value <= 1999 { return false }
  rest = spoken(value % 100)
  speech
    .replace("-", " ")
    .replace("zero", "oh")
    .ends_with(if value < 1910 { "nineteen oh {rest}" } else { "nineteen {rest}" })
}

fn expected(speech: Str, unit: Str) -> Text {
  // A "one" that becomes a figure doesn't change how a range before it was read.
  if speech.ends_with(" and one")
      and written(speech).strip_suffix(" and one") is some(start)
      and start.words().last() is some(last)
      and last is not "hundred" | "million" {
    return "{start} and {written("one {unit}")}"
  }

  if ends_with_time_or_year(speech) {
    "{written(speech)} {unit}"
  } else {
    written("{speech} {unit}")
  }
}

test "after any three words, a long pause before a unit only matters to a time or a year" {
  first = each(vocabulary)
  for second in vocabulary {
    for third in vocabulary {
      speech = "say {first} {second} {third}"
      for unit in ["dollars", "per cent"] {
        expect written("{speech} | {unit}") == expected(speech, unit)
      }
    }
  }
}

type Choices = List<u8> where it.size <= 12

test "after any speech, a long pause before a unit only matters to a time or a year" (
  choices: Choices,
) {
  speech = "say {speech_of(vocabulary, choices)}"
  unit = each(late_units)
  expect written("{speech} | {unit}") == expected(speech, unit)
}
