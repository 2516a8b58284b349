import ./speaking { spoken, written }

test "decimals" {
  expect written("three point one four") == "3.14"
  expect written("zero point oh five") == "0.05"
  expect written("one point twenty five") == "1.25"
  expect written("two point five million people") == "2.5 million people"
  expect written("a three point plan") == "A 3 point plan"
  expect written("at one point we left") == "At one point we left"
}

test "a decimal can start with oh, and a percentage can end with two digits said together" {
  expect written("up oh point five percent") == "Up 0.5%"
  expect written("a rate of six point eight seventy five percent") == "A rate of 6.875%"
  expect written("oh point taken") == "Oh point taken"
  expect written("size ten point five ninety dollars") == "Size 10.5 $90"
}

test "decimals with a scale word aren't added to a number that has one already" {
  expect written("five million and two point five million dollars") == "5,000,000 and $2.5 million"
  expect written("one million two point five thousand") == "1,000,000 2.5 thousand"
  expect written("two or three thousand and five point five million")
    == "2 or 3 thousand and 5.5 million"
  expect written("two hundred and three point five million") == "203.5 million"
  expect written("one thousand and two point five") == "1002.5"
}

test "money" {
  expect written("one dollar") == "$1"
  expect written("twelve hundred euros") == "€1,200"
  expect written("nine dollars and five cents") == "$9.05"
  expect written("nine dollars ninety nine cents each") == "$9.99 each"
  expect written("one point five billion dollars") == "$1.5 billion"
  expect written("one cent") == "1 cent"
  expect written("five pounds") == "5 pounds"
}

test "only cents are added to dollars" {
  expect written("five dollars and ten apples") == "$5 and 10 apples"
  expect written("five dollars and two hundred cents") == "$5 and 200 cents"
  expect written("one point five dollars and ten cents") == "$1.5 and 10 cents"
  expect written("between five dollars and fifty cents") == "Between $5 and 50 cents"
}

test "any cents are added to dollars and euros" {
  (unit, sign) = each(("dollar", "$"), ("dollars", "$"), ("euro", "€"), ("euros", "€"))
  for (whole, shown) in [(0, "0"), (1, "1"), (20, "20"), (1_005, "1,005")] {
    for cents in 1..100 {
      expected = "{sign}{shown}.{cents.zero_pad(2)} each"
      expect written("{spoken(whole)} {unit} and {spoken(cents)} cents each") == expected
      expect written("{spoken(whole)} {unit} {spoken(cents)} cent each") == expected
    }
  }
}

test "numbers get commas from 10,000, and money from 1,000" {
  expect written("{spoken(9_999)} comma {spoken(10_000)}") == "9999, 10,000"
  expect written("{spoken(999)} dollars {spoken(1_000)} dollars") == "$999 $1,000"
}

test "percentages" {
  expect written("one percent or ninety nine point nine per cent") == "1% or 99.9%"
}

test "an ordinal is in figures if it completes a word for tens" {
  expect written("the twenty first and the first") == "The 21st and the first"
  expect written("one hundred and forty third") == "143rd"
  expect written("two thousand first editions") == "2000 first editions"
}

const ordinals: List<(Int, Text, Text)> = [
  (1, "first", "st"),
  (3, "third", "rd"),
  (4, "fourth", "th"),
  (5, "fifth", "th"),
  (6, "sixth", "th"),
  (7, "seventh", "th"),
  (8, "eighth", "th"),
  (9, "ninth", "th"),
]

test "an ordinal has its value if it completes a word for tens, and is otherwise left a word" {
  (hundreds, shown) = each((0, ""), (300, "3"), (1_000, "10"), (2_500_400, "2,500,4"))
  for tens in 2..100 {
    said = spoken(hundreds + tens, says_and: true)
    is_completed = tens >= 20 and tens % 10 == 0
    as_usual = written("the {said}")
    for (units, word, suffix) in ordinals {
      expect written("the {said} {word} day")
        == if is_completed {
          "The {shown}{tens + units}{suffix} day"
        } else {
          "{as_usual} {word} day"
        }
    }

    expect written("the {said} second day")
      == if is_completed { "The {said} second day" } else { "{as_usual} second day" }
  }
}

test "thirty second stays in words, since it could be 30 or 32" {
  expect written("a thirty second clip on Forty Second Street")
    == "A thirty second clip on Forty Second Street"
}

test "an amount doesn't span a long pause or a literal word" {
  expect written("three point | five") == "3 point 5"
  expect written("three | point five") == "3 point five"
  expect written("three point one | four") == "3.1 4"
  expect written("nine dollars | and five cents") == "$9 and 5 cents"
  expect written("twenty | first") == "20 first"
  expect written("nine literal dollars") == "9 dollars"
  expect written("three literal point five") == "3 point 5"
}

test "three or more digits are one string" {
  expect written("call five five five | one two one two") == "Call 555 1212"
  expect written("error four oh four") == "Error 404"
  expect written("to nine oh two one oh") == "To 90210"
  expect written("zero zero seven") == "007"
  expect written("oh two three days") == "Oh 2 3 days"
  expect written("one two three four hundred") == "123 400"
}
