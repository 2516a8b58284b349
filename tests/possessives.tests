// Numbers whose last word has 's or ’s.
import ./generating { Group, value_of }
import ./speaking { sample_terms, spoken, spoken_year, written }

test "a number with 's has the value that was said" {
  (speech, expected) = each(
    ("twenty twenty six's budget", "2026's budget"),
    ("nineteen eighty-four’s three best films", "1984’s 3 best films"),
    ("after two thousand eight's crash", "After 2008's crash"),
    ("chapter twenty five's | dollar figures", "Chapter 25's dollar figures"),
  )

  expect written(speech, sample_terms) == expected
}

test "a lone or literal number word with 's stays a word, and a term takes its own number with 's" {
  (speech, expected) = each(
    ("in nineteen eighty four one's options were few", "In 1984 one's options were few"),
    ("at twenty literal one's habits are set", "At 20 one's habits are set"),
    ("catch twenty two's author", "Catch-22's author"),
  )

  expect written(speech, sample_terms) == expected
}

test "the ending follows a figure in lower case, and a word that stays is as it came" {
  expect written("TWENTY TWENTY SIX'S and Forty-First’S") == "2026's and 41st’s"
  expect written("five to ten THOUSAND'S or POINT FIVE'S") == "5 to 10 THOUSAND'S or POINT FIVE'S"
}

test "only a number word takes the ending, and only once" {
  expect written("one dollar's worth") == "One dollar's worth"
  expect written("five pm's news") == "5 pm's news"
  expect written("twenty six's's and twenty six' and twenty 's")
    == "20 six's's and 20 six' and 20 's"
}

test "no number with 's reaches across a long pause, or is read in spelling mode" {
  expect written("twenty twenty | six's") == "2020 six's"
  expect written("start spelling twenty six's twenty-six's") == "20 six's twenty-six's"
}

test "a term takes no part of a number with 's" {
  expect written("catch twenty two hundred's b twelve's", sample_terms) == "Catch 2200's B12's"
  expect written("b twelve thirty's", sample_terms) == "B 12:30's"
}

test "terms and numbers take the same endings" {
  expect written("b twelve’S dose and twenty six’S dose", sample_terms)
    == "B12’s dose and 26’s dose"
}

test "a number after one with 's takes a late unit" {
  expect written("twenty six's two hundred | dollars", sample_terms) == "26's $200"
}

// Each kind of number, with each kind of last word.
const numbers: List<Text> = [
  "twenty six",
  "Twenty-Six",
  "a hundred",
  "two hundred and five",
  "three million",
  "nineteen oh five",
  "nineteen eighties",
  "at five thirty",
  "five five oh",
  "one two zero",
  "three point one four",
  "one point five million",
  "twenty first",
  "forty-third",
  "five to ten thousand",
  "between five hundred and one thousand",
  "thirty second",
  "point five",
  "half a million",
  "a million and a half",
  "a million and three quarters",
]

// Words that could change a number before them.
const sequels: List<Text> = [
  "", "one", "five", "oh five", "hundred", "million", "point five", "first", "and then",
  "and a half", "to two thousand", "dollars", "percent", "cents", "pm", "minutes", "| dollars",
  "twenty one's",
]

fn expect_closed(number: Str, ending: Str, rest: Str) {
  later = written("say {rest}").trim_prefix("Say")
  expect written("say {number}{ending} {rest}") == "{written("say {number}")}{ending}{later}"
}

test "each kind of number is read as it is with no ending, and later words have no say" {
  expect_closed(each(numbers), each("'s", "’s"), each(sequels))
}

test "any number of several words keeps its value with 's" (groups: [Group; 3], says_and: Bool) {
  value = value_of(groups) / each(1, 1_000, 1_000_000)
  number = spoken(value, says_and)
  if number.has(' ') {
    expect written("say {number}'s").replace(",", "") == "Say {value}'s"
    expect_closed(number, "’s", each(sequels))
  } else {
    expect written("say {number}'s") == "Say {number}'s"
  }
}

test "every year from 1301 to 2099 is one figure with 's" {
  for year in 1301..2100 {
    expect written("in {spoken_year(year)}'s budget") == "In {year}'s budget"
  }
}
