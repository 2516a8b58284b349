// Says every time, year and ordinal, and many amounts, and expects the value that was said.
import ./speaking { spoken, spoken_pair, spoken_year, written }

test "every hour and minute is a time if the clock has it" {
  for hour in 1..=30 {
    for minute in 1..100 {
      text = written("at {spoken(hour)} {spoken_pair(minute, "oh")} sharp")
      expect (text == "At {hour}:{minute.zero_pad(2)} sharp") == (hour <= 23 and minute <= 59)
      expect text.contains(":") == (hour <= 23 and minute <= 59)
    }
  }
}

test "every time keeps its half of the day" {
  (said, label) =
    each(("am", "AM"), ("a.m.", "AM"), ("a m", "AM"), ("pm", "PM"), ("p.m.", "PM"), ("p m", "PM"))

  for hour in 1..=12 {
    expect written("{spoken(hour)} {said} sharp") == "{hour} {label} sharp"
    for oclock in ["o'clock", "o’clock", "oclock"] {
      expect written("{spoken(hour)} {oclock} {said} sharp") == "{hour}:00 {label} sharp"
    }

    for minute in 1..60 {
      expect written("{spoken(hour)} {spoken_pair(minute, "zero")} {said} sharp")
        == "{hour}:{minute.zero_pad(2)} {label} sharp"
    }
  }
}

test "each word that introduces a time makes one of an hour, oh and a digit" {
  for cue in "at by until till before after around from to".words() {
    expect written("go {cue} four oh four") == "Go {cue} 4:04"
  }

  expect written("go in four oh four") == "Go in 404"
}

test "after a range's to, an hour, oh and a digit are a time just if the range starts below 13" {
  var firsts: List<(Text, Bool)> = [
    ("zero zero seven", true),
    ("one oh one", false),
    ("nineteen eighty four", false),
    ("one point five million", false),
    ("two or three hundred", false),
    ("nine ".repeat(24), false),
  ]

  for n in 2..=120 {
    firsts += [(spoken(n), n < 13), ("{spoken(n)} point nine", n < 13)]
  }

  hour = each(1..=12)
  for (first, is_time) in firsts {
    for digit in 1..=9 {
      expect written("{first} to {spoken(hour)} oh {spoken(digit)}")
        == "{written(first)} to {hour}{if is_time { ":" } else { "" }}0{digit}"
    }
  }
}

test "each measure keeps the number before it out of a time or a year" {
  for measure in "minute hour day week month year inch foot mile meter ounce pound gallon page".words() {
    expect written("two fifteen {measure} things") == "2 15 {measure} things"
    expect written("fifteen twenty {measure} things") == "15 20 {measure} things"
  }
}

// Says each number that could begin a time or a year, and then these words.
fn expect_kept_apart(words: Str) {
  alone = written("say {words}").trim_prefix("Say ")
  for first in 2..=23 {
    expect written("say {spoken(first)} {words}") == "Say {first} {alone}"
  }
}

test "a count of something is written the same whatever number comes before it" {
  thing = each(
    "minutes hours days weeks months years inches feet miles meters ounces pounds gallons pages".words()
        .list()
      + ["seconds", "dollars", "euros", "cents", "percent", "thousand", "point five"]
  )

  for count in 10..100 { expect_kept_apart("{spoken(count)} {thing}") }
}

test "an hour is written the same after any number that it can't be the minutes of" {
  hour = spoken(each(10..=12))
  for oclock in ["o'clock", "o’clock", "oclock"] { expect_kept_apart("{hour} {oclock}") }

  time = "{hour} {each("am", "a.m.", "a m", "pm", "p.m.", "p m")}"
  for day in 13..=31 {
    expect written("{spoken(day)} {time}") == "{day} {written(time)}"
  }
}

test "every year from 1301 to 2099 is one figure" {
  for year in 1301..2100 {
    expect written("in {spoken_year(year)} it ended") == "In {year} it ended"
  }
}

test "two numbers outside the centuries and the hours stay apart" {
  for first in 21..100 {
    for second in 10..100 {
      expect written("{spoken(first)} {spoken(second)}") == "{first} {second}"
    }
  }
}

const ordinals: List<(Int, Text, Text)> = [
  (1, "first", "st"),
  (3, "third", "rd"),
  (4, "fourth", "th"),
  (5, "fifth", "th"),
  (6, "sixth", "th"),
  (7, "seventh", "th"),
  (8, "eighth", "th"),
  (9, "ninth", "th"),
]

test "an ordinal has its value if it completes a word for tens, and is otherwise left a word" {
  (hundreds, shown) = each((0, ""), (300, "3"), (1_000, "10"), (2_500_400, "2,500,4"))
  for tens in 2..100 {
    said = spoken(hundreds + tens, says_and: true)
    is_completed = tens >= 20 and tens % 10 == 0
    as_usual = written("the {said}")
    for (units, word, suffix) in ordinals {
      expect written("the {said} {word} day")
        == if is_completed {
          "The {shown}{tens + units}{suffix} day"
        } else {
          "{as_usual} {word} day"
        }
    }

    expect written("the {said} second day")
      == if is_completed { "The {said} second day" } else { "{as_usual} second day" }
  }
}

test "any cents are added to dollars and euros" {
  (unit, sign) = each(("dollar", "$"), ("dollars", "$"), ("euro", "€"), ("euros", "€"))
  for (whole, shown) in [(0, "0"), (1, "1"), (20, "20"), (1_005, "1,005")] {
    for cents in 1..100 {
      expected = "{sign}{shown}.{cents.zero_pad(2)} each"
      expect written("{spoken(whole)} {unit} and {spoken(cents)} cents each") == expected
      expect written("{spoken(whole)} {unit} {spoken(cents)} cent each") == expected
    }
  }
}

test "numbers get commas from 10,000, and money from 1,000" {
  expect written("{spoken(9_999)} comma {spoken(10_000)}") == "9999, 10,000"
  expect written("{spoken(999)} dollars {spoken(1_000)} dollars") == "$999 $1,000"
}
