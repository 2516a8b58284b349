// Tries the rules for a unit after a long pause on generated speech.
import dictation { Settings, Term }
import ./generating { Group, Places, pick, speech_of, value_of }
import ./speaking { say, spoken, start, written }

const units: List<Text> = ["dollar", "dollars", "euro", "euros", "percent", "per cent"]

test "an amount has its value, and is as it was once its unit is deleted" (
  groups: [Group; 3],
  places: Places,
  says_and: Bool,
) {
  whole = value_of(groups)
  var amount = spoken(whole, says_and), decimals = ""
  if not places.is_empty() {
    amount += " point {places.map(digit => spoken(digit)).join(" ")}"
    decimals = ".{places.map(digit => "{digit}").join("")}"
  }

  expect written("pay {amount} | euros now") == "Pay €{whole.with_commas()}{decimals} now"
  expect written("pay {amount} | per cent now").replace(",", "") == "Pay {whole}{decimals}% now"
  expect written("pay {amount} | {each(units)} scratch that") == written("pay {amount}")
}

// Number words, and the words that change how they're read.
const vocabulary: List<Text> = [
  "zero", "one", "five", "twelve", "nineteen", "forty", "forty-five", "hundred", "million", "a",
  "and", "point", "oh", "half", "between", "to", "at", "pm", "first", "second", "eighties", "comma",
  "five point five",
]

// A plain model, which goes by the text. Only "nineteen" starts a year here.
fn ends_with_time_or_year(speech: Str) -> Bool {
  last = written(speech).cut_last(' ').1 else return false
  if last.has(':') { return true }

  value = last.to_int() else return false
  if not 1901 <= value <= 1999 { return false }
  rest = spoken(value % 100)
  speech
    .replace("-", " ")
    .replace("zero", "oh")
    .ends_with(if value < 1910 { "nineteen oh {rest}" } else { "nineteen {rest}" })
}

fn expected(speech: Str, unit: Str) -> Text {
  // A "one" that becomes a figure doesn't change how a range before it was read.
  if speech.ends_with(" and one")
      and written(speech).strip_suffix(" and one") is some(start)
      and start.words().last() is some(last)
      and last is not "hundred" | "million" {
    return "{start} and {written("one {unit}")}"
  }

  if ends_with_time_or_year(speech) {
    "{written(speech)} {unit}"
  } else {
    written("{speech} {unit}")
  }
}

test "after any three words, a long pause before a unit only matters to a time or a year" {
  first = each(vocabulary)
  for second in vocabulary {
    for third in vocabulary {
      speech = "say {first} {second} {third}"
      for unit in ["dollars", "per cent"] {
        expect written("{speech} | {unit}") == expected(speech, unit)
      }
    }
  }
}

type Choices = List<u8> where it.size <= 12

test "after any speech, a long pause before a unit only matters to a time or a year" (
  choices: Choices,
) {
  speech = "say {speech_of(vocabulary, choices)}"
  unit = each(units)
  expect written("{speech} | {unit}") == expected(speech, unit)
}

const pieces: List<Text> = [
  "five",
  "one",
  "two thousand",
  "six point eight ninety",
  "b twelve",
  "two to six hundred",
  "| dollars",
  "| euro",
  "| percent",
  "| per cent",
  "| per",
  "|",
  "cent",
  "tree",
  "no space",
  "literal",
  "between two hundred and",
  "and",
]

const terms: List<Term> = [
  Term { spoken: "b twelve", written: "B12" },
  Term { spoken: "dollars tree", written: "DT" },
  Term { spoken: "five five", written: "55" },
  Term { spoken: "no space one", written: "#1" },
  Term { spoken: "tree between two hundred", written: "T200" },
]

const lists: List<List<Term>> = [[], terms]

type Pieces = List<u8> where it.size <= 32

test "the text is the same however soon phrases are committed" (choices: Pieces) {
  list = each(lists)
  var hasty = start(list, Settings { provisional_phrases: each(1, 2, 3) })
  var patient = start(list, Settings { provisional_phrases: 100 })
  for choice in choices {
    for word in pick(pieces, choice).words() {
      before = copy hasty.committed
      say(edit hasty, word)
      say(edit patient, word)
      expect hasty.text() == patient.text() and hasty.committed.starts_with(before)
    }
  }
}

test "deleting phrases goes back through the texts at their pauses" (phrases: [Choices; 5]) {
  kept = each(1, 2, 3)
  var session = start(each(lists), Settings { provisional_phrases: kept }), texts = List<Text>()
  for at, phrase in phrases {
    texts.push(session.text())
    say(edit session, units[(at + phrase.size) % units.size])
    for choice in phrase { say(edit session, pick(pieces[..6], choice)) }
    say(edit session, "|")
  }

  for deletes in 1..=4 {
    say(edit session, "scratch that")
    expect session.text() == texts[texts.size - min(deletes, kept)]
  }
}
