// Digits that are said one by one.
import ./speaking { written }

test "a number leaves the joined digits after its scale word alone" {
  expect written("call eight hundred five five five one two one two") == "Call 800 5551212"
  expect written("call one eight hundred five five five one two one two") == "Call 1 800 5551212"
  expect written("eight hundred five five five | one two one two") == "800 555 1212"
  expect written("start spelling eight hundred five five five") == "800555"
}

test "a number takes a digit after its scale word that wouldn't be joined" {
  expect written("two hundred five") == "205"
  expect written("two hundred five six") == "205 6"
  expect written("two hundred and five six seven") == "205 6 7"
  expect written("two thousand five six seven hundred") == "2005 6 700"
  expect written("two hundred five six | seven") == "205 6 7"
  expect written("start spelling two hundred five oh six") == "205o6"
}
