import dictation { Dictation }
import ./generating { Count, Group, value_of }
import ./speaking { after, say, spoken, written }

test "whole numbers" {
  expect written("zero comma seven comma nineteen comma forty two") == "0, 7, 19, 42"
  expect written("Three HUNDRED and five cats") == "305 cats"
  expect written("a hundred and one or a thousand") == "101 or 1000"
  expect written("twenty five hundred") == "2500"
  expect written("two million three hundred thousand and twelve") == "2,300,012"
  expect written("ninety nine hundred ninety nine trillion") == "9,999,000,000,000,000"
}

test "words that don't fit a number are left out of it" {
  expect written("two hundred and counting") == "200 and counting"
  expect written("two hundred and three hundred") == "200 and 300"
  expect written("two thousand three thousand") == "2000 3000"
  expect written("one thousand fifteen hundred") == "1000 1500"
  expect written("one thousand two million") == "1000 2,000,000"
  expect written("forty fifty") == "40 50"
  expect written("a few hundred or half a million") == "A few hundred or half a million"
}

test "two numbers are cut at the and between them" {
  expect written("one thousand five hundred and two thousand") == "1500 and 2000"
  expect written("one thousand five hundred and two thousand dollars") == "1500 and $2,000"
  expect written("one thousand five hundred and two point five million") == "1500 and 2.5 million"
  expect written("two to three thousand five hundred and four thousand") == "2 to 3500 and 4000"
  expect written("a thousand five hundred and two thousand five hundred and three thousand")
    == "1500 and 2500 and 3000"
  expect written("start spelling one thousand five hundred and two thousand") == "1500 and 2000"
}

test "there's no cut at an and unless it parts two numbers that would touch" {
  expect written("two thousand and three hundred and fifty thousand") == "2000 and 350,000"
  expect written("five hundred and one thousand") == "501,000"
  expect written("one thousand fifteen hundred and two thousand") == "1000 1,502,000"
  expect written("one thousand | five hundred and two thousand") == "1000 502,000"
  expect written("in two thousand and fifteen twenty people came") == "In 2015 20 people came"
}

test "a fraction of a scale word stays in words" {
  expect written("about a million and a half people") == "About a million and a half people"
  expect written("two billion and three quarters") == "Two billion and three quarters"
  expect written("two and a half million") == "2 and a half million"
  expect written("two million and a dog") == "2,000,000 and a dog"
  expect written("two million and three people") == "2,000,003 people"
}

test "between keeps its and" {
  expect written("between five hundred and one thousand") == "Between 500 and 1000"
  expect written("between a hundred and five and two hundred") == "Between 105 and 200"
}

test "one stays a word unless another number is near" {
  expect written("no one took one of them") == "No one took one of them"
  expect written("one or two comma five to one") == "1 or 2, 5 to 1"
}

test "a number grows in the tail as its words arrive" {
  var session = after("two")
  for (word, expected) in [("hundred", "200"), ("and", "200 and"), ("six", "206")] {
    say(edit session, word)
    expect session.provisional() == expected
  }
}

test "a literal word is no part of a number" {
  expect written("the literal five of us") == "The five of us"
  expect written("twenty literal five") == "20 five"
  expect written("literal twenty five") == "Twenty 5"
  expect written("two literal hundred") == "2 hundred"
}

test "a long pause splits a number" {
  expect written("twenty | five") == "20 5"
  expect written("two hundred | and six") == "200 and 6"
  expect written("two | thousand") == "2 thousand"
}

test "nothing joins a number again across a long pause" {
  expect written("twenty | oops scratch that five") == "20 5"
  expect written("twenty | oops | scratch that five") == "20 5"
  expect written("twenty no space five") == "205"
  expect written("twenty | no space five") == "20 5"
  expect written("twenty no space | five") == "20 5"
  expect written("twenty | period no space five") == "20. 5"
  expect written("twenty | hyphen five") == "20-5"
}

fn heard(words: Str) -> Text {
  var session = Dictation.new([])
  session.hear(words)
  session.text()
}

test "every number up to 20,000 is written with its value" {
  says_and = each(false, true)
  for n in 2..=20_000 { expect heard(spoken(n, says_and)).replace(",", "") == "{n}" }
}

test "a large number is written with its value" (groups: [Group; 5], says_and: Bool) {
  n = value_of(groups)
  expect heard(spoken(n, says_and)).replace(",", "") == if n == 1 { "One" } else { "{n}" }
}

test "no figure takes a scale word from the fraction that follows it" (count: Count) {
  scale = each("thousand", "million", "billion", "trillion")
  fraction = each(
    "a half",
    "one half",
    "a third",
    "one third",
    "two thirds",
    "a quarter",
    "one quarter",
    "three quarters",
  )

  ending = "{scale} and {fraction}{each("", " dollars", " people")}"
  expect written("{each("say", "between", "one or")} {spoken(count)} {ending}").ends_with(ending)
}
