fn words_of(speech: Str) -> List<Text> { speech.words().map(word => copy word) }

fn items_of(speech: Str) -> List<Item> { figures.read_numbers(words_of(speech)) }

test "only dollars, euros and percent join, in any case" {
  expect unit_size(each("dollar", "dollars", "euro", "Euros", "PERCENT"), each("", "per")) == 1
  expect unit_size(each("dollars", "Euros", "PERCENT"), "cent") == 1
  expect unit_size(each("dollar", "Euro"), each("cent", "CENTS")) == 0
  expect unit_size("Per", "Cent") == 2
  expect unit_size(each("", "per", "cent", "cents", "pounds", "pm", "million", "dollar's"), "") == 0
}

test "a unit can join a whole or decimal number, joined digits and one" {
  number = each(
    "zero",
    "One",
    "a hundred",
    "twenty-five",
    "oh point five",
    "one point five million",
    "five five five",
    "twelve oh five",
    "nineteen oh five oh",
    "five to ten thousand",
  )

  expect open_count(items_of("say {number}")) == 1
  expect open_count(items_of("say six point eight seventy five")) == 2
}

test "a unit joins nothing else" {
  speech = each(
    "",
    "five apples",
    "five point",
    "five thirty",
    "at twelve oh five",
    "five pm",
    "twenty twenty",
    "nineteen oh five",
    "nineteen eighties",
    "twenty first",
    "thirty second",
    "five dollars",
    "five per cent",
    "five cents",
    "five to ten thousand euros",
    "point five",
    "hundred and one",
    "half a million",
    "a million and a half",
  )

  expect open_count(items_of(speech)) == 0
}

test "the items are as they'd be with no pause" {
  speech = each("just one", "a two thousand", "six point eight seventy-five", "two to Six Hundred")
  unit = each("Dollars", "euro", "percent", "per cent")
  expect join(items_of(speech), words_of(unit), []) == items_of("{speech} {unit}")
}
