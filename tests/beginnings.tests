// Numbers with no beginning, such as "point five" and "hundred and fifty".
import ./generating { Group, Places, value_of }
import ./speaking { spoken, written }

test "a number with no beginning stays in words" {
  expect written("point five percent") == "Point five percent"
  expect written("give point two five milligrams twice") == "Give point two five milligrams twice"
  expect written("point oh five million dollars") == "Point oh five million dollars"
  expect written("hundred and fifty dollars for two days") == "Hundred and fifty dollars for 2 days"
  expect written("several thousand five hundred dollars") == "Several thousand five hundred dollars"
  expect written("one point five point two") == "1.5 point two"
}

test "a number with a beginning of its own is a figure" {
  expect written("at that point comma five percent left") == "At that point, 5% left"
  expect written("at that literal point five percent left") == "At that point 5% left"
  expect written("point | five percent") == "Point 5%"
  expect written("a hundred and fifty dollars") == "$150"
  expect written("oh point five percent") == "0.5%"
  expect written("start spelling point five") == ".5"
  expect written("point five and six") == "Point five and 6"
  expect written("at that point a hundred left") == "At that point 100 left"
}

test "no part of an amount is a figure once its beginning is cut off" (
  groups: [Group; 3],
  places: Places,
  says_and: Bool,
) {
  var amount = spoken(value_of(groups), says_and)
  if not places.is_empty() {
    digits = places.map(digit => if digit == 0 { "oh" } else { spoken(digit) })
    amount += " point {digits.join(" ")}{each("", " billion")}"
  }

  words = amount.words().list()
  unit = each("dollars", "percent", "people")
  for cut, word in words {
    if word is not "point" | "hundred" | "thousand" | "million" | "billion" { continue }
    rest = "{words[cut..].join(" ")} {unit}"
    expect written("say {rest} for two days") == "Say {rest} for 2 days"
    expect written("twelve | {rest}") == "12 {rest}"
  }
}

test "no kind of figure is written straight after a point or a scale word that's on its own" {
  start = each("point", "hundred", "thousand and", "million", "billion and", "trillion")
  for rest in [
    "zero",
    "twenty first",
    "five thirty pm",
    "nineteen eighty four",
    "nineteen eighties",
    "five five five",
    "twelve oh five",
    "oh point five",
  ] {
    expect written("say {start} {rest}") == "Say {start} {rest}"
  }
}
