// The limits that README.md gives, and the ways around them.
import dictation { Term }
import ./speaking { sample_terms, start, written }

test "words with two readings get one, and a comma or the literal command gets the other" {
  expect written("ten fifteen people") == "10:15 people"
  expect written("ten comma fifteen people") == "10, 15 people"
  expect written("at one point five people left") == "At 1.5 people left"
  expect written("at one point comma five people left") == "At one point, 5 people left"
  expect written("at one literal point five people left") == "At one point 5 people left"
  expect written("from fourteen thirty") == "From 1430"
  expect written("from fourteen comma thirty") == "From 14, 30"
}

test "a number word with 's ends the number before it, if it can" {
  expect written("at twenty one's habits are set") == "At 21's habits are set"
  expect written("at twenty literal one's habits") == "At 20 one's habits"
}

test "only the listed measures part two numbers, and a comma does before any other word" {
  word = each("unit", "kilo", "megawatt", "kiloton", "millikilogram")
  expect written("take two twenty {word} doses") == "Take 2:20 {word} doses"
  expect written("take two comma twenty {word} doses") == "Take 2, 20 {word} doses"
}

test "shortened prices, fractions and other ordinals aren't read" {
  expect written("five dollars fifty") == "$5 50"
  expect written("a hundred and two thirds") == "102 thirds"
  expect written("a hundred literal and literal two thirds") == "100 and two thirds"
  expect written("two hundredth") == "2 hundredth"
  expect written("literal two hundredth") == "Two hundredth"
}

test "no mark is added for a long pause before a scale word" {
  expect written("one point five | million") == "1.5 million"
  expect written("one point five comma | million") == "1.5, million"
}

test "a unit after a long pause joins even if it starts a new thought" {
  expect written("see chapter five | dollar stores") == "See chapter $5 stores"
  expect written("see chapter five period | dollar stores") == "See chapter 5. Dollar stores"
  expect written("see chapter five | literal dollar stores") == "See chapter 5 dollar stores"
}

test "a pause anywhere in a range but before a unit ends the range" {
  expect written("between | five hundred and one thousand dollars") == "Between $501,000"
  expect written("between five | and ten million") == "Between 5 and 10,000,000"
  expect written("between two hundred and fifty dollars | and three hundred dollars")
    == "Between 200 and $50 and $300"
}

test "the cut at and doesn't look for years, times or joined digits" {
  expect written("two thousand and nineteen eighty four") == "2019 84"
  expect written("two thousand literal and nineteen eighty four") == "2000 and 1984"
  expect written("two hundred and five thirty pm") == "205 30 pm"
  expect written("two hundred and five six seven eight") == "205 678"
}

test "a number with no beginning doesn't begin a range" {
  expect written("point five to ten million") == "Point five to 10,000,000"
  expect written("oh point five to ten million") == "0.5 to 10 million"
  expect written("point five to ten literal million") == "Point five to 10 million"
}

test "a term wins wherever it matches" {
  shop = Term { spoken: "seven eleven", written: "7-Eleven" }
  var session = start([shop])
  session.hear("wake me at seven eleven or at seven eleven pm")
  expect session.text() == "Wake me at 7-Eleven or at 7:11 PM"
}

test "a number that stays in words is safe from terms" {
  academy = Term { spoken: "west point", written: "West Point" }
  var session = start([academy])
  session.hear("at west point two days later or west point comma two days later")
  expect session.text() == "At west point two days later or West Point, 2 days later"
}

test "march and may need cap" {
  var session = start(dictation.standard_terms())
  session.hear("in march or may comma in cap march or cap may")
  expect session.text() == "In march or may, in March or May"
}

test "a command is obeyed even if its words were meant as words" {
  expect written("please check the ledger and delete that file", sample_terms) == "File"
  expect written("please check the ledger and literal delete that file", sample_terms)
    == "Please check the ledger and delete that file"
}

test "an and in the number after between is taken for a range's" {
  expect written("split it between two hundred and fifty people", sample_terms)
    == "Split it between 200 and 50 people"
  expect written("split it between two hundred fifty people", sample_terms)
    == "Split it between 250 people"
}

test "a day and a year run together if they can be one number" {
  expect written("june thirty two thousand twenty", sample_terms) == "June 32,020"
  expect written("june thirty comma two thousand twenty", sample_terms) == "June 30, 2020"
}

test "a year that's said as a whole number takes a late unit" {
  expect written("in two thousand eight | dollars were scarce", sample_terms)
    == "In $2,008 were scarce"
  expect written("in two thousand eight | literal dollars were scarce", sample_terms)
    == "In 2008 dollars were scarce"
}

test "a number word with a hyphen and a unit isn't read" {
  expect written("a two hundred fifty-dollar fee", sample_terms) == "A 200 fifty-dollar fee"
  expect written("a two hundred fifty dollar fee", sample_terms) == "A $250 fee"
  expect written("a literal two hundred fifty-dollar fee", sample_terms)
    == "A two hundred fifty-dollar fee"
}

test "three or more decimals have to be said one by one, outside a percentage" {
  expect written("zero point one twenty five milligrams", sample_terms) == "0.1 25 milligrams"
  expect written("zero point one two five milligrams", sample_terms) == "0.125 milligrams"
}

test "joined digits can't begin with oh" {
  expect written("zip code oh two one three nine", sample_terms) == "Zip code oh 2139"
  expect written("zip code zero two one three nine", sample_terms) == "Zip code 02139"
}

test "spelling mode doesn't read decimals with a scale word" {
  expect written("start spelling one point five million", sample_terms) == "1.5000000"
  expect written("start spelling one point five stop spelling million", sample_terms)
    == "1.5 million"
}
