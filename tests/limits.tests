// The limits that README.md gives, and the ways around them.
import ./speaking { written }

test "words with two readings get one, and a comma or the literal command gets the other" {
  expect written("ten fifteen people") == "10:15 people"
  expect written("ten comma fifteen people") == "10, 15 people"
  expect written("at one point five people left") == "At 1.5 people left"
  expect written("at one point comma five people left") == "At one point, 5 people left"
  expect written("at one literal point five people left") == "At one point 5 people left"
  expect written("from fourteen thirty") == "From 1430"
  expect written("from fourteen comma thirty") == "From 14, 30"
}

test "shortened prices, fractions and other ordinals aren't read" {
  expect written("five dollars fifty") == "$5 50"
  expect written("a hundred and two thirds") == "102 thirds"
  expect written("a hundred literal and literal two thirds") == "100 and two thirds"
  expect written("two hundredth") == "2 hundredth"
  expect written("literal two hundredth") == "Two hundredth"
}

test "no mark is added for a long pause before a scale word" {
  expect written("one point five | million") == "1.5 million"
  expect written("one point five comma | million") == "1.5, million"
}
