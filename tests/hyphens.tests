// Words such as "twenty-five", which many recognizers hand over with a hyphen.
import ./speaking { written }

test "a hyphenated number is read" {
  expect written("Twenty-five thousand three hundred dollars") == "$25,300"
  expect written("at five thirty-five pm on the twenty-first") == "At 5:35 PM on the 21st"
  expect written("nineteen eighty-four") == "1984"
  expect written("twenty-five to thirty thousand") == "25 to 30 thousand"
  expect written("start spelling j twenty-five") == "j25"
}

test "a hyphenated word that stays a word is written as it came" {
  expect written("a thirty-second ad for a twenty-five-year-old")
    == "A thirty-second ad for a twenty-five-year-old"
  expect written("two hundred literal twenty-five") == "200 twenty-five"
  expect written("point twenty-five percent") == "Point twenty-five percent"
  expect written("on Forty-Second all caps thirty-second") == "On Forty-Second THIRTY-SECOND"
  expect written("start spelling j two hundred Twenty-First") == "j200 Twenty-First"
}

test "no other word with a hyphen is read" {
  for word in """
    twenty- -five twenty--five twenty-five- twenty-zero twenty-oh twenty-ten twenty-tenth ten-five
    nineteen-one fifty-fifty five-twenty one-third two-hundred twenty-fives twenty-something
    """.words() {
    expect written("say {word} now") == "Say {word} now"
    expect written("start spelling {word}").lower_ascii() == word
  }
}
