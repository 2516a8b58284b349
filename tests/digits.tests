// Digits that are said one by one.
import ./speaking { spoken, written }

test "a number leaves the joined digits after its scale word alone" {
  expect written("call eight hundred five five five one two one two") == "Call 800 5551212"
  expect written("call one eight hundred five five five one two one two") == "Call 1 800 5551212"
  expect written("eight hundred five five five | one two one two") == "800 555 1212"
  expect written("start spelling eight hundred five five five") == "800555"
}

test "a number takes a digit after its scale word that wouldn't be joined" {
  expect written("two hundred five") == "205"
  expect written("two hundred five six") == "205 6"
  expect written("two hundred and five six seven") == "205 6 7"
  expect written("two thousand five six seven hundred") == "2005 6 700"
  expect written("two hundred five six | seven") == "205 6 7"
  expect written("start spelling two hundred five oh six") == "205o6"
}

type Digit = Int where 0 <= it <= 9
type Digits = List<Digit> where 3 <= it.size <= 24
type Count = Int where 1 <= it <= 999

fn one_by_one(digits: [Digit], zero: Str) -> Text {
  digits.map(digit => if digit == 0 { "{zero}" } else { spoken(digit) }).join(" ")
}

fn in_figures(digits: [Digit]) -> Text { digits.map(digit => "{digit}").join("") }

test "a round number and the digits after it are both written as they were said" (
  count: Count,
  digits: Digits,
) {
  round = count * each(100, 1_000, 100_000, 1_000_000, 1_000_000_000, 1_000_000_000_000)
  speech = "{spoken(round)} {one_by_one(digits, "zero")}"
  expect written(speech).replace(",", "") == "{round} {in_figures(digits)}"
  expect written("start spelling {speech}") == "{round}{in_figures(digits)}"

  if digits[0] != 0 {  // An "oh" can't begin a string of digits.
    expect written("{spoken(round)} {one_by_one(digits, "oh")}") == written(speech)
  }
}
