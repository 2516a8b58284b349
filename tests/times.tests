import ./speaking { spoken, written }

test "the example in the specification" {
  expect written("meet at five thirty comma okay question mark") == "Meet at 5:30, okay?"
}

test "times of day" {
  expect written("twelve fifty nine works") == "12:59 works"
  expect written("one o'clock or two o'clock pm") == "1:00 or 2:00 PM"
  expect written("one am or six p m or seven fifteen A.M.") == "1 AM or 6 PM or 7:15 AM"
  expect written("by nine oh five or ten oh one pm") == "By 9:05 or 10:01 PM"
  expect written("at fourteen thirty or at twenty three oh five") == "At 14:30 or at 23:05"
  expect written("at five am i leave") == "At 5 AM I leave"
}

test "a time has to exist" {
  expect written("five sixty") == "5 60"
  expect written("at twenty four thirty") == "At 24 30"
  expect written("thirteen pm") == "13 pm"
}

test "two numbers aren't a time if the second has a job of its own" {
  expect written("five twenty dollar bills") == "5 $20 bills"
  expect written("two fifteen minute breaks") == "2 15 minute breaks"
  expect written("five ten percent") == "5 10%"
  expect written("ten twenty thousand") == "10 20,000"
  expect written("nine ten eleven twelve") == "9 10 11 12"
  expect written("which one am i") == "Which one am I"
}

test "a number with a measure in the plural doesn't end a time or a year" {
  expect written("it takes ten fifteen minutes") == "It takes 10 15 minutes"
  expect written("for fifteen twenty years") == "For 15 20 years"
  expect written("wait ten twelve hours") == "Wait 10 12 hours"
  expect written("at fourteen thirty hours") == "At 14:30 hours"
  expect written("by fourteen thirty hours") == "By 1430 hours"
}

test "an hour isn't joined to the day before it" {
  expect written("march fifteen ten am") == "March 15 10 AM"
  expect written("june five ten o'clock") == "June 5 10:00"
  expect written("at fifteen ten pm") == "At 15:10 pm"
  expect written("at five oh five o'clock") == "At 5:05 o'clock"
}

test "the to of a range from 13 or more doesn't make a time" {
  expect written("ninety nine to one oh two") == "99 to 102"
  expect written("fever of one oh one to one oh two") == "Fever of 101 to 102"
  expect written("twenty to ten fifteen hours") == "20 to 10 15 hours"
}

test "any other to makes a time, and a time that needs no such word is still one" {
  expect written("from nine to ten oh five") == "From 9 to 10:05"
  expect written("from nine thirty to ten oh five") == "From 9:30 to 10:05"
  expect written("move the twenty first to ten oh five") == "Move the 21st to 10:05"
  expect written("ninety nine | to one oh two") == "99 to 1:02"
  expect written("move flight ninety to one oh two pm") == "Move flight 90 to 1:02 PM"
  expect written("move flight ninety to ten thirty") == "Move flight 90 to 10:30"
  expect written("from fourteen thirty to fifteen thirty hours") == "From 1430 to 1530 hours"
}

test "years" {
  expect written("from nineteen oh five to nineteen eighty four") == "From 1905 to 1984"
  expect written("may seven twenty twenty seven") == "May 7 2027"
  expect written("in two thousand and nine") == "In 2009"
  expect written("fifteen twenty dollars") == "15 $20"
}

test "decades" {
  expect written("the nineteen eighties") == "The 1980s"
  expect written("the nineteen eighties and the twenty tens") == "The 1980s and the 2010s"
  expect written("the eighteen hundreds") == "The 1800s"
  expect written("top ten Nineteen Nineties movies") == "Top 10 1990s movies"
}

test "a word for a decade stays a word without its century" {
  expect written("the eighties") == "The eighties"
  expect written("the nineteen | eighties") == "The 19 eighties"
  expect written("fifteen literal twenties") == "15 twenties"
}

test "a year, or a time after at, keeps its last number from a decade" {
  expect written("in twenty twenty hundreds marched") == "In 2020 hundreds marched"
  expect written("at five fifteen tens of thousands left") == "At 5:15 tens of thousands left"
}

test "a time or a year doesn't span a long pause" {
  expect written("at five | thirty") == "At 5 30"
  expect written("nineteen | eighty four") == "19 84"
}

test "every decade from 1300 to 2090 is one figure, and no other number makes one" {
  for century in 2..100 {
    for decade in 0..100 by 10 {
      word = if decade == 0 { "hundreds" } else { "{spoken(decade).replace("ty", "tie")}s" }
      figure = if 13 <= century <= 20 { "{century * 100 + decade}s" } else { "{century} {word}" }
      expect written("the {spoken(century)} {word} ended") == "The {figure} ended"
    }
  }
}
