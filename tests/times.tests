// Times of day, years and decades.
import ./speaking { expect_kept_apart, spoken, spoken_pair, spoken_year, written }

test "the example in the specification" {
  expect written("meet at five thirty comma okay question mark") == "Meet at 5:30, okay?"
}

test "times of day" {
  expect written("twelve fifty nine works") == "12:59 works"
  expect written("one o'clock or two o'clock pm") == "1:00 or 2:00 PM"
  expect written("one am or six p m or seven fifteen A.M.") == "1 AM or 6 PM or 7:15 AM"
  expect written("by nine oh five or ten oh one pm") == "By 9:05 or 10:01 PM"
  expect written("at fourteen thirty or at twenty three oh five") == "At 14:30 or at 23:05"
  expect written("at five am i leave") == "At 5 AM I leave"
}

test "a time has to exist" {
  expect written("five sixty") == "5 60"
  expect written("at twenty four thirty") == "At 24 30"
  expect written("thirteen pm") == "13 pm"
}

test "every hour and minute is a time if the clock has it" {
  for hour in 1..=30 {
    for minute in 1..100 {
      text = written("at {spoken(hour)} {spoken_pair(minute, "oh")} sharp")
      expect (text == "At {hour}:{minute.zero_pad(2)} sharp") == (hour <= 23 and minute <= 59)
      expect text.contains(":") == (hour <= 23 and minute <= 59)
    }
  }
}

test "every time keeps its half of the day" {
  (said, label) =
    each(("am", "AM"), ("a.m.", "AM"), ("a m", "AM"), ("pm", "PM"), ("p.m.", "PM"), ("p m", "PM"))

  for hour in 1..=12 {
    expect written("{spoken(hour)} {said} sharp") == "{hour} {label} sharp"
    for oclock in ["o'clock", "o’clock", "oclock"] {
      expect written("{spoken(hour)} {oclock} {said} sharp") == "{hour}:00 {label} sharp"
    }

    for minute in 1..60 {
      expect written("{spoken(hour)} {spoken_pair(minute, "zero")} {said} sharp")
        == "{hour}:{minute.zero_pad(2)} {label} sharp"
    }
  }
}

test "each word that introduces a time makes one of an hour, oh and a digit" {
  for cue in "at by until till before after around from to".words() {
    expect written("go {cue} four oh four") == "Go {cue} 4:04"
  }

  expect written("go in four oh four") == "Go in 404"
}

test "two numbers aren't a time if the second has a job of its own" {
  expect written("five twenty dollar bills") == "5 $20 bills"
  expect written("two fifteen minute breaks") == "2 15 minute breaks"
  expect written("five ten percent") == "5 10%"
  expect written("ten twenty thousand") == "10 20,000"
  expect written("nine ten eleven twelve") == "9 10 11 12"
  expect written("which one am i") == "Which one am I"
}

test "an hour isn't joined to the day before it" {
  expect written("march fifteen ten am") == "March 15 10 AM"
  expect written("june five ten o'clock") == "June 5 10:00"
  expect written("at fifteen ten pm") == "At 15:10 pm"
  expect written("at five oh five o'clock") == "At 5:05 o'clock"
}

test "an hour is written the same after any number that it can't be the minutes of" {
  hour = spoken(each(10..=12))
  for oclock in ["o'clock", "o’clock", "oclock"] { expect_kept_apart("{hour} {oclock}") }

  time = "{hour} {each("am", "a.m.", "a m", "pm", "p.m.", "p m")}"
  for day in 13..=31 {
    expect written("{spoken(day)} {time}") == "{day} {written(time)}"
  }
}

test "the to of a range from 13 or more doesn't make a time" {
  expect written("ninety nine to one oh two") == "99 to 102"
  expect written("fever of one oh one to one oh two") == "Fever of 101 to 102"
  expect written("twenty to ten fifteen hours") == "20 to 10 15 hours"
}

test "to makes a time unless it links a range from 13 or more, where other times are read as usual" {
  expect written("from nine to ten oh five") == "From 9 to 10:05"
  expect written("from nine thirty to ten oh five") == "From 9:30 to 10:05"
  expect written("move the twenty first to ten oh five") == "Move the 21st to 10:05"
  expect written("ninety nine | to one oh two") == "99 to 1:02"
  expect written("move flight ninety to one oh two pm") == "Move flight 90 to 1:02 PM"
  expect written("move flight ninety to ten thirty") == "Move flight 90 to 10:30"
  expect written("from fourteen thirty to fifteen thirty hours") == "From 1430 to 1530 hours"
}

test "after a range's to, an hour, oh and a digit are a time just if the range starts below 13" {
  var firsts: List<(Text, Bool)> = [
    ("zero zero seven", true),
    ("one oh one", false),
    ("nineteen eighty four", false),
    ("one point five million", false),
    ("two or three hundred", false),
    ("nine ".repeat(24), false),
  ]

  for n in 2..=120 {
    firsts += [(spoken(n), n < 13), ("{spoken(n)} point nine", n < 13)]
  }

  hour = each(1..=12)
  for (first, is_time) in firsts {
    for digit in 1..=9 {
      expect written("{first} to {spoken(hour)} oh {spoken(digit)}")
        == "{written(first)} to {hour}{if is_time { ":" } else { "" }}0{digit}"
    }
  }
}

test "years" {
  expect written("from nineteen oh five to nineteen eighty four") == "From 1905 to 1984"
  expect written("may seven twenty twenty seven") == "May 7 2027"
  expect written("in two thousand and nine") == "In 2009"
  expect written("fifteen twenty dollars") == "15 $20"
}

test "every year from 1301 to 2099 is one figure" {
  for year in 1301..2100 {
    expect written("in {spoken_year(year)} it ended") == "In {year} it ended"
  }
}

test "two numbers outside the centuries and the hours stay apart" {
  for first in 21..100 {
    for second in 10..100 {
      expect written("{spoken(first)} {spoken(second)}") == "{first} {second}"
    }
  }
}

test "decades" {
  expect written("the nineteen eighties") == "The 1980s"
  expect written("the nineteen eighties and the twenty tens") == "The 1980s and the 2010s"
  expect written("the eighteen hundreds") == "The 1800s"
  expect written("top ten Nineteen Nineties movies") == "Top 10 1990s movies"
}

test "a word for a decade stays a word without its century" {
  expect written("the eighties") == "The eighties"
  expect written("the nineteen | eighties") == "The 19 eighties"
  expect written("fifteen literal twenties") == "15 twenties"
}

test "a year, or a time after at, keeps its last number from a decade" {
  expect written("in twenty twenty hundreds marched") == "In 2020 hundreds marched"
  expect written("at five fifteen tens of thousands left") == "At 5:15 tens of thousands left"
}

test "a time or a year doesn't span a long pause" {
  expect written("at five | thirty") == "At 5 30"
  expect written("nineteen | eighty four") == "19 84"
}

test "every decade from 1300 to 2090 is one figure, and no other number makes one" {
  for century in 2..100 {
    for decade in 0..100 by 10 {
      word = if decade == 0 { "hundreds" } else { "{spoken(decade).replace("ty", "tie")}s" }
      figure = if 13 <= century <= 20 { "{century * 100 + decade}s" } else { "{century} {word}" }
      expect written("the {spoken(century)} {word} ended") == "The {figure} ended"
    }
  }
}
