// A unit that's said after a long pause.
import dictation { Command, Dictation, Mark, Settings, Term }
import ./speaking { after, sample_terms, say, written }

test "money joins its number across a long pause" {
  expect written("the fee is two hundred and fifty | dollars period") == "The fee is $250."
  expect written("we owe two thousand | euros to the bank") == "We owe €2,000 to the bank"
  expect written("it cost one point five million | dollars") == "It cost $1.5 million"
  expect written("it was just one | dollar") == "It was just $1"
  expect written("Zero | Euro or one two three four | DOLLARS") == "€0 or $1234"
}

test "so does a percentage" {
  expect written("rates rose five | percent and then two point five | per cent")
    == "Rates rose 5% and then 2.5%"
  expect written("a rate of six point eight seventy five | percent") == "A rate of 6.875%"
  expect written("size ten point five ninety | dollars") == "Size 10.5 $90"
}

test "a range takes the unit as it does with no pause" {
  expect written("between five and ten | percent") == "Between 5 and 10%"
  expect written("about five to ten thousand | dollars") == "About 5 to 10 thousand dollars"
  expect written("between two hundred and fifty | dollars and then")
    == "Between two hundred and fifty dollars and then"
}

test "only the number that takes the unit changes" {
  expect written("between two hundred and five dollars and one | dollar")
    == "Between two hundred and five dollars and $1"
}

test "nothing joins a time, a year, a decade, an ordinal, a unit or a number in words" {
  expect written("in twenty twenty | dollars were scarce") == "In 2020 dollars were scarce"
  expect written("in nineteen oh five | dollars were scarce") == "In 1905 dollars were scarce"
  expect written("at five thirty | euros fell") == "At 5:30 euros fell"
  expect written("nineteen eighties | dollars") == "1980s dollars"
  expect written("the twenty first | dollar") == "The 21st dollar"
  expect written("half a million | dollars") == "Half a million dollars"
  expect written("point five | percent") == "Point five percent"
  expect written("we paid five dollars | euros were refused") == "We paid $5 euros were refused"
  expect written("we paid five | dollars | euros were refused") == "We paid $5 euros were refused"
}

test "no other word joins" {
  expect written("meet at three thirty | pm") == "Meet at 3:30 pm"
  expect written("two | million dollars") == "2 million dollars"
  expect written("one | cent") == "One cent"
  expect written("five | per day") == "5 per day"
  expect written("five | per | cent") == "5 per cent"
  expect written("five | dollars and ten cents") == "$5 and 10 cents"
}

test "nothing joins in spelling mode" {
  expect written("start spelling five | dollars") == "5 dollars"
  expect written("start spelling five stop spelling | dollars") == "5 dollars"
  expect written("five | start spelling dollars") == "5 dollars"
}

test "a command keeps a number and its unit apart" {
  command = each("no caps", "literal", "start spelling stop spelling")
  expect written(each("five {command} |", "five | {command}", "five | {command} |") + " dollars")
    == "5 dollars"
  expect written("five | per {command} cent") == "5 per cent"
  expect written("literal five | dollars") == "Five dollars"
}

test "a unit's word that turns out to be a command doesn't join" {
  sign = Command { spoken: "dollar sign", action: :write(Mark { text: "$", spacing: :opening }) }
  var session = Dictation.new([sign])
  say(edit session, "five | dollar")
  expect session.text() == "$5"
  say(edit session, "sign")
  expect session.text() == "5 $"
}

test "deleting the unit's phrase leaves the number as it was, and ready for another" {
  expect written("send two thousand | euros scratch that") == "Send 2000"
  expect written("send two thousand | euros scratch that dollars today") == "Send $2,000 today"
  expect written("just one | dollar | scratch that") == "Just one"
  expect written("so | send five | euros scratch that scratch that") == "So"
}

test "the tail shows per as a word until cent arrives" {
  var session = after("")
  for (word, tail) in [("up", "Up"), ("five |", "Up 5"), ("per", "Up 5 per"), ("cent", "Up 5%")] {
    say(edit session, word)
    expect session.provisional() == tail
  }
}

test "a joined amount's digits stay apart from those after the pause" {
  expect written("five | dollars no space six") == "$5 6"
  expect written("five | dollars period no space six") == "$5. 6"
  expect written("twenty no space five | percent") == "205%"
}

test "a number that's committed takes no unit" {
  var session = after("send five")
  session.commit()
  say(edit session, "dollars")
  expect (session.committed, session.provisional()) == ("Send 5", " dollars")
}

test "a number stays provisional for as long as its unit can be deleted" {
  var session = after("send two thousand | euros | a | b")
  expect (session.committed, session.provisional()) == ("Send", " €2,000 a b")
  say(edit session, "scratch that scratch that scratch that")
  expect (session.committed, session.provisional()) == ("Send", " 2000")
  say(edit session, "scratch that")
  expect session.text() == "Send 2000"
  say(edit session, "dollars | a | b | c")
  expect (session.committed, session.provisional()) == ("Send $2,000", " a b c")
}

test "a unit joins even if only one phrase is provisional" {
  var session =
    after("up five | per cent and six | dollars", settings: Settings { provisional_phrases: 1 })
  expect (session.committed, session.provisional()) == ("Up 5% and", " $6")
  say(edit session, "scratch that")
  expect session.text() == "Up 5% and 6"
}

test "a number that no unit follows is committed with its phrase" {
  expect after("send five | oops | a | b").committed == "Send 5"
  expect after("send five | per | a | b").committed == "Send 5"
  expect after("at five thirty | euros | a | b").committed == "At 5:30"
  expect written("send five | oops | a | b scratch that scratch that scratch that dollars")
    == "Send 5 dollars"

  var session = after("send five | per", settings: Settings { provisional_phrases: 1 })
  expect session.committed == "Send"
  say(edit session, "day")
  expect session.committed == "Send 5"
}

test "a row of amounts with late units doesn't make the tail grow" {
  var session = after("five")
  for _ in 0..100 { say(edit session, "| dollars five") }
  expect session.provisional() == " $5 $5 $5 5"
  expect session.committed == "$5" + " $5".repeat(96)
}

const terms: List<Term> = [
  Term { spoken: "b twelve", written: "B12" },
  Term { spoken: "plan b", written: "Plan B" },
  Term { spoken: "dollar tree", written: "Dollar Tree" },
  Term { spoken: "five dollars", written: "a fiver" },
  Term { spoken: "colon six", written: "C6" },
  Term { spoken: "mark six point eight", written: "Mk 6.8" },
]

test "no term takes a joined number or its unit" {
  settings = Settings { provisional_phrases: each(1, 3) }
  for (speech, expected) in [
    ("take b twelve | dollars", "Take b $12"),
    ("take b twelve | dollars scratch that", "Take B12"),
    ("take plan b twelve | dollars", "Take Plan B $12"),
    ("take five | dollars", "Take $5"),
    ("see colon six | percent", "See: 6%"),
    ("see mark six point eight ninety | dollars", "See Mk 6.8 $90"),
    ("see mark six point eight ninety | percent", "See mark 6.890%"),
    ("see six | dollar tree", "See $6 tree"),
    ("see two to six hundred | dollar tree", "See 2 to 6 hundred dollar tree"),
    ("see five thirty | dollar tree", "See 5:30 Dollar Tree"),
  ] {
    expect written(speech, terms, settings) == expected
  }
}

test "a term keeps its number if no unit joins it in the end" {
  expect written("catch twenty two | euro cents", sample_terms) == "Catch-22 euro cents"
  expect written("take b twelve | percent scratch that fifty micrograms", sample_terms)
    == "Take B12 50 micrograms"
}
