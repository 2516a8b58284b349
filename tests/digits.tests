// Digits that are said one by one.
import ./generating { Count, Digit }
import ./speaking { spoken, written }

test "a number leaves the joined digits after its scale word alone" {
  expect written("call eight hundred five five five one two one two") == "Call 800 5551212"
  expect written("call one eight hundred five five five one two one two") == "Call 1 800 5551212"
  expect written("eight hundred five five five | one two one two") == "800 555 1212"
  expect written("start spelling eight hundred five five five") == "800555"
}

test "a number takes a digit after its scale word that wouldn't be joined" {
  expect written("two hundred five") == "205"
  expect written("two hundred five six") == "205 6"
  expect written("two hundred and five six seven") == "205 6 7"
  expect written("two thousand five six seven hundred") == "2005 6 700"
  expect written("two hundred five six | seven") == "205 6 7"
  expect written("start spelling two hundred five oh six") == "205o6"
}

test "joined digits take decimals and a unit, and get no commas" {
  expect written("temperature one oh one point five") == "Temperature 101.5"
  expect written("one oh five percent of one oh five dollars") == "105% of $105"
  expect written("one two three four five dollars and six cents") == "$12345.06"
  expect written("one oh one point five million") == "101.5 million"
  expect written("two hundred five six seven dollars") == "200 $567"
  expect written("one oh five to two hundred thousand") == "105 to 200 thousand"
}

test "a number from 10 to 99 is joined to an oh and the digits after it" {
  expect written("room twelve oh five") == "Room 1205"
  expect written("flight forty one oh seven") == "Flight 4107"
  expect written("ten oh oh") == "1000"
  expect written("nineteen oh five oh two") == "190502"
  expect written("at twenty four oh five") == "At 2405"
  expect written("may seven nineteen oh five") == "May 7 1905"
}

test "a time isn't joined, and nor is an oh with no digit of its own after it" {
  expect written("at twelve oh five") == "At 12:05"
  expect written("twelve oh five pm") == "12:05 PM"
  expect written("at five thirty oh five") == "At 5:30 oh 5"
  expect written("forty oh well") == "40 oh well"
  expect written("forty zero five") == "40 0 5"
  expect written("forty oh five hundred") == "40 oh 500"
}

test "straight after joined digits, a time needs am, pm or o'clock" {
  expect written("call five five five twelve thirty four") == "Call 555 12 34"
  expect written("room twelve oh five ten thirty") == "Room 1205 10 30"
  expect written("room one oh five ten thirty pm") == "Room 105 10:30 PM"
  expect written("room one oh five ten o'clock") == "Room 105 10:00"
  expect written("one oh nine ten eleven am") == "109 10 11 AM"  // This has a count in it.
}

test "a time needs no more than usual if anything parts it from joined digits" {
  for (between, text) in [
    ("|", ""),
    ("comma", ","),
    ("at", " at"),
    ("literal at", " at"),
    ("percent", "%"),
    ("point five", ".5"),
  ] {
    expect written("one oh five {between} ten thirty") == "105{text} 10:30"
  }
}

test "a last digit with a scale word starts a new number" {
  expect written("one two three four hundred") == "123 400"
  expect written("twelve oh five six thousand dollars") == "1205 $6,000"
  expect written("one two zero thousand") == "120 thousand"
}

test "joined digits don't span a long pause" {
  expect written("one oh one | point five") == "101 point five"
  expect written("twelve | oh five") == "12 oh 5"
}

type Digits = List<Digit> where 3 <= it.size <= 24

fn one_by_one(digits: [Digit], zero: Str) -> Text {
  digits.map(digit => if digit == 0 { "{zero}" } else { spoken(digit) }).join(" ")
}

fn in_figures(digits: [Digit]) -> Text { digits.map(digit => "{digit}").join("") }

test "a round number and the digits after it are both written as they were said" (
  count: Count,
  digits: Digits,
) {
  round = count * each(100, 1_000, 100_000, 1_000_000, 1_000_000_000, 1_000_000_000_000)
  speech = "{spoken(round)} {one_by_one(digits, "zero")}"
  expect written(speech).replace(",", "") == "{round} {in_figures(digits)}"
  expect written("start spelling {speech}") == "{round}{in_figures(digits)}"

  if digits[0] != 0 {  // An "oh" can't begin a string of digits.
    expect written("{spoken(round)} {one_by_one(digits, "oh")}") == written(speech)
  }
}

// What may follow a number, and what's then written before and after its digits.
const endings: List<(Text, Text, Text)> = [
  ("", "", ""),
  ("people", "", " people"),
  ("point oh five", "", ".05"),
  ("point twenty five", "", ".25"),
  ("point five billion euros", "€", ".5 billion"),
  ("dollars", "$", ""),
  ("dollars and five cents", "$", ".05"),
  ("percent", "", "%"),
  ("point five per cent", "", ".5%"),
  ("cents", "", " cents"),
  ("nine thousand", "", " 9000"),
]

type Leading = Int where 1 <= it <= 99
type Following = List<Digit> where 1 <= it.size <= 24

test "digits said one by one are one number, whatever ends it" (first: Leading, rest: Following) {
  (said, before, after) = each(endings)
  second = if first >= 10 { 0 } else { each(0, 7) }
  digits = one_by_one([second] + rest, "oh")
  expect written("say {spoken(first)} {digits} {said}")
    == "Say {before}{first}{second}{in_figures(rest)}{after}"
}

type Decimals = List<Digit> where 1 <= it.size <= 6
type Units = Int where 0 <= it <= 120

test "a percentage is one figure, however its zeros and its last two digits are said" (
  units: Units,
  places: Decimals,
) {
  zero = each("zero", "oh")
  whole = if units == 0 { "{zero}" } else { spoken(units) }
  var ways: List<Text> = [one_by_one(places, zero)]
  if places is [.., tens, ones] and tens > 0 {
    ways.push("{one_by_one(places[..places.size - 2], zero)} {spoken(tens * 10 + ones)}")
  }

  for way in ways {
    expect written("say {whole} point {way} {each("percent", "per cent")}")
      == "Say {units}.{in_figures(places)}%"
  }
}

type Minute = Int where 10 <= it <= 59

test "two numbers after any joined digits are a time just if am, pm or o'clock follows" (
  first: Leading,
  rest: Following,
  minute: Minute,
) {
  digits = "{spoken(first)} {one_by_one([0] + rest, "oh")}"
  shown = "{first}0{in_figures(rest)}"
  hour = each(10..=12)
  pair = "{spoken(hour)} {spoken(minute)}"
  expect written("{digits} {pair} sharp") == "{shown} {hour} {minute} sharp"

  // "Nine ten eleven" is a count, wherever it's said.
  is_count = rest.last() == 9 and (hour, minute) == (10, 11)
  for ending in ["am", "p m", "o'clock"] {
    alone = written(if is_count { "ten | eleven {ending}" } else { "{pair} {ending}" })
    expect written("{digits} {pair} {ending}") == "{shown} {alone}"
  }
}
