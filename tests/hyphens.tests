// Words such as "twenty-five", which many recognizers hand over with a hyphen.
import ./generating { speech_of }
import ./speaking { spoken, written }

test "a hyphenated number is read" {
  expect written("Twenty-five thousand three hundred dollars") == "$25,300"
  expect written("at five thirty-five pm on the twenty-first") == "At 5:35 PM on the 21st"
  expect written("nineteen eighty-four") == "1984"
  expect written("twenty-five to thirty thousand") == "25 to 30 thousand"
  expect written("start spelling j twenty-five") == "j25"
}

test "a hyphenated word that stays a word is written as it came" {
  expect written("a thirty-second ad for a twenty-five-year-old")
    == "A thirty-second ad for a twenty-five-year-old"
  expect written("two hundred literal twenty-five") == "200 twenty-five"
  expect written("point twenty-five percent") == "Point twenty-five percent"
  expect written("on Forty-Second all caps thirty-second") == "On Forty-Second THIRTY-SECOND"
  expect written("start spelling j two hundred Twenty-First") == "j200 Twenty-First"
}

test "a hyphenated ordinal straight after point is written as it came" {
  expect written("at one point twenty-first century art") == "At one point twenty-first century art"
  expect written("at one point Thirty-second street was shut")
    == "At one point Thirty-second street was shut"
  expect written("item two point forty-fifth floor") == "Item 2 point forty-fifth floor"
  expect written("item two Point FORTY-FIFTH floor") == "Item 2 Point FORTY-FIFTH floor"
}

test "other words after point are read, and so is an ordinal that's parted from it" {
  expect written("two point twenty-five percent") == "2.25%"
  expect written("a two point thirty second delay") == "A 2.30 second delay"
  expect written("at one point | twenty-first century art") == "At one point 21st century art"
  expect written("at one point comma twenty-first century art") == "At one point, 21st century art"
  expect written("at one literal point twenty-first century art") == "At one point 21st century art"
}

test "no other word with a hyphen is read" {
  for word in """
    twenty- -five twenty--five twenty-five- twenty-zero twenty-oh twenty-ten twenty-tenth ten-five
    nineteen-one fifty-fifty five-twenty one-third two-hundred twenty-fives twenty-something
    """.words() {
    expect written("say {word} now") == "Say {word} now"
    expect written("start spelling {word}").lower_ascii() == word
  }
}

const endings: List<Text> = """
  one two three four five six seven eight nine
  first second third fourth fifth sixth seventh eighth ninth
  """.words()
  .map(word => copy word)

test "every hyphenated number is read as its two words are, in any case" {
  for tens in 20..100 by 10 {
    for at, ending in endings {
      for word in ["{spoken(tens)}-{ending}", "{spoken(tens)}-{ending}".upper_ascii()] {
        apart = word.replace("-", " ")
        expect written("the {word}")
          == if ending == "second" { "The {word}" } else { written("the {apart}") }
        expect written("start spelling j {word}")
          == if at < 9 { "j{tens + at + 1}" } else { "j {word}" }
      }
    }
  }
}

test "any kind of number before point and a hyphenated ordinal has no decimals" {
  (said, figure) = each(
    ("two", "2"),
    ("oh", "oh"),
    ("five million and two", "5,000,002"),
    ("one oh one", "101"),
    ("twelve oh five", "1205"),
    ("five to ten", "5 to 10"),
  )

  for tens in 20..100 by 10 {
    for ending in endings[9..] {
      word = "{spoken(tens)}-{ending}"
      expect written("say {said} point {word} floor") == "Say {figure} point {word} floor"
    }
  }
}

// The only "Forty" and "Sixty" are in hyphenated words, and "twenty" never is.
const vocabulary: List<Text> = [
  "Forty-five", "Forty-one", "Sixty-first", "Sixty-second", "twenty", "five", "one", "nineteen",
  "first", "hundred", "thousand", "a", "and", "point", "oh", "between", "to", "at", "pm", "dollars",
  "cents", "percent", "and a half", "comma", "|",
]

// The text of the same speech without hyphens, and then with those put back whose words stayed.
// An ordinal straight after "point" is swapped for a word that's no number, and then swapped back.
fn as_if_apart(speech: Str) -> Text {
  apart = speech.replace("point Sixty-", "point Sixty_").replace("-", " ")
  written(apart).replace("Forty ", "Forty-").replace("Sixty ", "Sixty-").replace("_", "-")
}

test "with any two words around it, a hyphen only matters in an ordinal after point" {
  word = each(vocabulary[..4].map(word => copy word))
  for first in vocabulary {
    for second in vocabulary {
      for speech in ["{first} {second} {word}", "{first} {word} {second}"] {
        expect written(speech) == as_if_apart(speech)
      }
    }
  }
}

type Choices = List<u8> where it.size <= 24

test "in any speech, a hyphen only matters in an ordinal after point" (choices: Choices) {
  speech = speech_of(vocabulary, choices)
  expect written(speech) == as_if_apart(speech)
}

// Whether each hyphenated ordinal came out in one piece: as it was said, or as the end of a figure.
fn keeps_ordinals_whole(speech: Str) -> Bool {
  text = written(speech)
  text.count("Sixty-first") + text.count("61st") == speech.count("Sixty-first")
    and text.count("Sixty-second") == speech.count("Sixty-second")
}

test "no three words before a hyphenated ordinal take half of it" {
  first = each(vocabulary)
  for second in vocabulary {
    for third in vocabulary {
      speech = "{first} {second} {third} Sixty-first"
      expect keeps_ordinals_whole(speech)
    }
  }
}

test "no speech cuts a hyphenated ordinal in two" (choices: Choices) {
  speech = speech_of(vocabulary, choices)
  expect keeps_ordinals_whole(speech)
}
