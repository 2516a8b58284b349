// What a delete takes back, and what is committed when, once a unit follows a long pause.
import dictation { Settings, Term }
import ./generating { late_units, pick }
import ./speaking { after, sample_terms, say, start, written }

test "deleting the unit's phrase leaves the number as it was, and ready for another" {
  expect written("send two thousand | euros scratch that") == "Send 2000"
  expect written("send two thousand | euros scratch that dollars today") == "Send $2,000 today"
  expect written("just one | dollar | scratch that") == "Just one"
  expect written("so | send five | euros scratch that scratch that") == "So"
}

test "a number after between can take another unit once the first is deleted" {
  deleted = "between about two hundred and fifty | euros and then scratch that"
  settings = Settings { provisional_phrases: each(1, 3) }
  expect written("{deleted} euros and three hundred | euros", sample_terms, settings)
    == "Between about €250 and €300"
}

test "a number that's committed takes no unit" {
  var session = after("send five")
  session.commit()
  say(edit session, "dollars")
  expect (session.committed, session.provisional()) == ("Send 5", " dollars")
}

test "a number stays provisional for as long as its unit can be deleted" {
  var session = after("send two thousand | euros | a | b")
  expect (session.committed, session.provisional()) == ("Send", " €2,000 a b")
  say(edit session, "scratch that scratch that scratch that")
  expect (session.committed, session.provisional()) == ("Send", " 2000")
  say(edit session, "scratch that")
  expect session.text() == "Send 2000"
  say(edit session, "dollars | a | b | c")
  expect (session.committed, session.provisional()) == ("Send $2,000", " a b c")
}

test "a unit joins even if only one phrase is provisional" {
  var session =
    after("up five | per cent and six | dollars", settings: Settings { provisional_phrases: 1 })
  expect (session.committed, session.provisional()) == ("Up 5% and", " $6")
  say(edit session, "scratch that")
  expect session.text() == "Up 5% and 6"
}

test "a number that no unit follows is committed with its phrase" {
  expect after("send five | oops | a | b").committed == "Send 5"
  expect after("send five | per | a | b").committed == "Send 5"
  expect after("at five thirty | euros | a | b").committed == "At 5:30"
  expect written("send five | oops | a | b scratch that scratch that scratch that dollars")
    == "Send 5 dollars"

  var session = after("send five | per", settings: Settings { provisional_phrases: 1 })
  expect session.committed == "Send"
  say(edit session, "day")
  expect session.committed == "Send 5"
}

test "a row of amounts with late units doesn't make the tail grow" {
  var session = after("five")
  for _ in 0..100 { say(edit session, "| dollars five") }
  expect session.provisional() == " $5 $5 $5 5"
  expect session.committed == "$5" + " $5".repeat(96)
}

test "the whole number after between waits for its unit, and no more than that does" {
  for (speech, committed) in [
    ("pay between two hundred and fifty | dollars", "Pay between"),
    ("pay between about five | dollars", "Pay between about"),
    ("pay between five and ten | dollars", "Pay between 5 and"),
    ("pay between two hundred and fifty | people", "Pay between 200 and 50"),
  ] {
    expect after(speech, settings: Settings { provisional_phrases: 1 }).committed == committed
  }
}

const pieces: List<Text> = [
  "five",
  "one",
  "two thousand",
  "six point eight ninety",
  "b twelve",
  "two to six hundred",
  "| dollars",
  "| euro",
  "| percent",
  "| per cent",
  "| per",
  "|",
  "cent",
  "tree",
  "no space",
  "literal",
  "between two hundred and",
  "and",
]

const terms: List<Term> = [
  Term { spoken: "b twelve", written: "B12" },
  Term { spoken: "dollars tree", written: "DT" },
  Term { spoken: "five five", written: "55" },
  Term { spoken: "no space one", written: "#1" },
  Term { spoken: "tree between two hundred", written: "T200" },
]

const lists: List<List<Term>> = [[], terms]

type Pieces = List<u8> where it.size <= 32
type Choices = List<u8> where it.size <= 12

test "the text is the same however soon phrases are committed" (choices: Pieces) {
  list = each(lists)
  var hasty = start(list, Settings { provisional_phrases: each(1, 2, 3) })
  var patient = start(list, Settings { provisional_phrases: 100 })
  for choice in choices {
    for word in pick(pieces, choice).words() {
      before = copy hasty.committed
      say(edit hasty, word)
      say(edit patient, word)
      expect hasty.text() == patient.text() and hasty.committed.starts_with(before)
    }
  }
}

test "deleting phrases goes back through the texts at their pauses" (phrases: [Choices; 5]) {
  kept = each(1, 2, 3)
  var session = start(each(lists), Settings { provisional_phrases: kept }), texts = List<Text>()
  for at, phrase in phrases {
    texts.push(session.text())
    say(edit session, late_units[(at + phrase.size) % late_units.size])
    for choice in phrase { say(edit session, pick(pieces[..6], choice)) }
    say(edit session, "|")
  }

  for deletes in 1..=4 {
    say(edit session, "scratch that")
    expect session.text() == texts[texts.size - min(deletes, kept)]
  }
}
