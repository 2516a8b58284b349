import ./generating { Count, Group }
import ./speaking { spoken, written }

test "a range's scale stays in words" {
  expect written("five to ten thousand dollars") == "5 to 10 thousand dollars"
  expect written("two or three hundred people") == "2 or 3 hundred people"
  expect written("between two and three hundred") == "Between 2 and 3 hundred"
  expect written("two to three hundred thousand") == "2 to 3 hundred thousand"
  expect written("fifty to a hundred thousand euros") == "50 to 100 thousand euros"
  expect written("one point five or two million") == "1.5 or 2 million"
}

test "a range is in figures if no scale word can stay" {
  expect written("fifty to a hundred") == "50 to 100"
  expect written("five hundred to two thousand dollars") == "500 to $2,000"
  expect written("five dollars to ten thousand dollars") == "$5 to $10,000"
  expect written("zero to two hundred") == "0 to 200"
  expect written("two to three hundred and five") == "2 to 305"
}

test "as many scale words stay as leave a larger figure" {
  expect written("five to five hundred") == "5 to 500"
  expect written("five to five hundred thousand") == "5 to 500 thousand"
  expect written("ten to twelve hundred") == "10 to 12 hundred"
  expect written("thirty to twenty five hundred thousand") == "30 to 2500 thousand"
  expect written("fifteen fifty to twenty five hundred thousand") == "1550 to 2500 thousand"
  expect written("nineteen ninety to two thousand") == "1990 to 2000"
  expect written("zero point five to a million") == "0.5 to 1 million"
  expect written("between a hundred and two hundred and fifty thousand")
    == "Between 100 and 250 thousand"
}

test "the first number counts at its exact value" {
  expect written("one point {"nine ".repeat(30)} to two million")
    == "1.{"9".repeat(30)} to 2 million"
  expect written("zero point zero to two hundred") == "0.0 to 200"
  expect written("one point five million to two billion") == "1.5 million to 2,000,000,000"
  expect written("zero point five thousand to five hundred million")
    == "0.5 thousand to 500,000,000"
  expect written("zero point five thousand to six hundred million") == "0.5 thousand to 600 million"
  expect written("nine hundred million point five trillion to two million")
    == "900,000,000.5 trillion to 2,000,000"
}

test "other pairs of numbers aren't ranges with a scale" {
  expect written("two and three hundred") == "2 and 300"
  expect written("two to about three hundred") == "2 to about 300"
  expect written("two percent or three hundred") == "2% or 300"
  expect written("five thirty to six hundred thousand") == "5:30 to 600,000"
  expect written("the twenty first or thirty thousand") == "The 21st or 30,000"
  expect written("two to three thousand point five") == "2 to 3000.5"
  expect written("two to three million five hundred thousand") == "2 to 3,500,000"
  expect written("two to twelve hundred fifty thousand") == "2 to 1,250,000"
}

test "the words around a range's second number are written as usual" {
  expect written("two or three Hundred Dollars and ten cents")
    == "2 or 3 Hundred Dollars and 10 cents"
  expect written("one to a hundred thousand") == "One to 100 thousand"
  expect written("minus two to three hundred") == "Minus 2 to 3 hundred"
}

test "a range's second number can begin another" {
  expect written("two or three or four hundred") == "2 or 3 or 4 hundred"
  expect written("one to two hundred to three hundred thousand") == "1 to 2 hundred to 300 thousand"
}

test "a range after between is cut at the and where it rises" {
  expect written("between one thousand five hundred and two thousand dollars")
    == "Between 1500 and $2,000"
  expect written("between five hundred and one thousand two hundred and fifty")
    == "Between 500 and 1250"
  expect written("between five hundred and one thousand dollars and fifty cents")
    == "Between 500 and $1,000.50"
  expect written("between one thousand five hundred and one point five million")
    == "Between 1500 and 1.5 million"
}

test "a range may have a word such as about after its between" {
  expect written("between about five hundred and one thousand") == "Between about 500 and 1000"
  expect written("between roughly two and three hundred") == "Between roughly 2 and 3 hundred"
  expect written("between around one oh one and one oh five") == "Between around 101 and 105"
  expect written("about five hundred and one thousand") == "About 501,000"
  expect written("between | about five hundred and one thousand") == "Between about 501,000"
}

test "what could be a range or one number after between stays in words" {
  expect written("between five hundred and one thousand and then")
    == "Between five hundred and one thousand and then"
  expect written("between five hundred and one thousand dollars and then stop")
    == "Between five hundred and one thousand dollars and then stop"
  expect written("between one hundred and fifty thousand and about a million")
    == "Between one hundred and fifty thousand and about 1,000,000"
  expect written("between five hundred and one thousand dollars and one more thing")
    == "Between five hundred and one thousand dollars and one more thing"
}

test "the number after between is a figure if the words around it settle it" {
  expect written("between one hundred and fifty thousand and two million")
    == "Between 150,000 and 2,000,000"
  expect written("between one hundred and fifty thousand and a million and a half")
    == "Between 150,000 and a million and a half"
  expect written("between five hundred and then") == "Between 500 and then"
  expect written("between five hundred and one thousand | and then")
    == "Between 500 and 1000 and then"
}

test "a range doesn't span a long pause" { expect written("two | or three hundred") == "2 or 300" }

table Link | opening: Str  | word: Str {
  to       | "Say"         | "to"
  either   | "Say"         | "or"
  between  | "Say between" | "and"
}

table Scale | value: Int {
  hundred   | 100
  thousand  | 1_000
  million   | 1_000_000
  billion   | 1_000_000_000
  trillion  | 1_000_000_000_000
}

const units: List<Text> = ["", " people", " dollars", " euros", " percent", " per cent", " cents"]

type Tenths = Int where 1 <= it <= 9_999

fn spoken_tenths(tenths: Int) -> Text {
  spoken(tenths / 10) + if tenths % 10 == 0 { "" } else { " point {spoken(tenths % 10)}" }
}

// Reads a figure and the scale words after it, as a reader would. Returns the figure, and the value
// of the whole.
fn read_back(text: Str) -> (Int, Int) {
  words = text.words().list()
  figure = words[0].replace(",", "").to_int() else panic("{text} should start with a figure")
  var value = figure
  for word in words[1..] { value *= (Scale.from_name(word) else break).value }
  (figure, value)
}

test "a scale that both ends could share is never written into just one" (
  low: Tenths,
  high: Count,
  link: Link,
  scale: Scale,
  says_and: Bool,
) {
  if low >= high * 10 or (scale == :hundred and high >= 100) { return }

  ending = " {scale.name}{each(units)}"
  text = written("{link.opening} {spoken_tenths(low)} {link.word} {spoken(high, says_and)}{ending}")
  (first, rest) = text.cut_text(" {link.word} ")
  (figure, value) = read_back(rest else panic("the link is missing from {text}"))
  expect text.ends_with(ending)
  expect value == high * scale.value and figure * 10 > low
  if low != 10 {  // "One" may stay a word.
    expect first == "{link.opening} {low / 10}{if low % 10 == 0 { "" } else { ".{low % 10}" }}"
  }
}

test "a range's second number has the value that was said, whatever the two are" (
  low: Tenths,
  groups: [Group; 2],
  scale: Scale,
) {
  high = (groups[0] * each(0, 1_000) + groups[1] + 2) * scale.value
  if high >= 1_000_000_000_000_000 { return }

  text = written("{spoken_tenths(low)} to {spoken(high)}")
  (figure, value) = read_back(text.cut_text(" to ").1 else panic("the link is missing"))
  expect value == high
  expect figure == high or figure * 10 > low
}

// Each is three digits of a number. They're mostly round, as the ends of real ranges are.
type Shape = nothing | below_hundred | round_hundreds | full
type Part = (Shape, Group)

fn number_of(parts: [Part]) -> Int {
  var n = 0
  for (shape, group) in parts {
    n = n * 1_000 + match shape {
      :nothing => 0
      :below_hundred => group % 100
      :round_hundreds => group / 100 * 100
      :full => group
    }
  }

  n
}

test "both ends of any rising range have the values that were said" (a: [Part; 3], b: [Part; 3]) {
  link = each(Link.all)
  says_and = each(false, true)
  (one, other) = (number_of(a[..each(1..4)]), number_of(b[..each(1..4)]))
  (low, high) = (min(one, other), max(one, other))
  if low < 2 or low == high { return }  // "One" may stay a word.

  text = written("{link.opening} {spoken(low, says_and)} {link.word} {spoken(high, says_and)}")
  (first, rest) = text.cut_text(" {link.word} ")
  expect first.replace(",", "") == "{link.opening} {low}"
  second = rest else panic("the link is missing from {text}")
  expect read_back(second).1 == high
  expect second.words().list()[1..].all(word => Scale.from_name(word) is not none)
}

// The words may also say one number, or two others, as "five hundred and one thousand" does.
test "any two numbers with an and between them never come out side by side" (
  a: [Part; 3],
  b: [Part; 3],
) {
  says_and = each(false, true)
  (first, second) = (number_of(a[..each(1..4)]), number_of(b[..each(1..4)]))
  if first < 2 or second < 2 { return }  // "One" may stay a word.

  speech = "{spoken(first, says_and)} and {spoken(second, says_and)}"
  figures = written(speech).replace(",", "").split_text(" and ").map(figure => copy figure)
  expect figures.size <= 2 and figures.all(figure => figure.to_int() is not none)
  said_again = figures.map(figure => spoken(figure.to_int() else panic("it was just read")))
  expect said_again.join(" ") == speech.replace(" and ", " ")
}

// Each kind of figure, and some that a word such as "at" would change.
const ends: List<Text> = [
  "one",
  "two",
  "two point five",
  "three hundred",
  "a hundred and five",
  "one thousand",
  "five dollars",
  "fifty cents",
  "one oh one",
  "twelve oh five",
  "five thirty",
  "fourteen thirty hours",
  "twenty first",
  "point five",
]

test "a word such as about after between makes no difference to any range" {
  hedge = each("about", "around", "roughly", "Approximately")
  ending = each("", " and then", " and two million")
  for first in ends {
    for second in ends {
      range = "{first} and {second}{ending}"
      expect written("between {hedge} {range}")
        == written("between {range}").replace("Between", "Between {hedge}")
    }
  }
}

test "a range after between has both its ends or stays in words, whatever follows its last and" (
  a: [Part; 2],
  b: [Part; 2],
  says_and: Bool,
) {
  (one, other) = (number_of(a[..each(1..3)]), number_of(b))
  (low, high) = (min(one, other), max(one, other))
  if low < 2 or low == high { return }  // "One" may stay a word.

  range = "between {spoken(low, says_and)} and {spoken(high, says_and)}{each("", " dollars")}"
  for ending in ["and", "and then", "and a dog", "and oh well", "and | more", "and literal two"] {
    rest = ending.replace("| ", "").replace("literal ", "")
    text = written("say {range} {ending}")
    expect text == "Say {range} {rest}" or text == "{written("say {range}")} {rest}"
  }
}
