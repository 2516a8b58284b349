import dictation { Command, Dictation, Mark, Settings }
import ./speaking { after, say, written }

test "the standard marks" {
  expect written("hello comma world period how are you question mark")
    == "Hello, world. How are you?"
  expect written("oh exclamation mark no exclamation point so full stop") == "Oh! No! So."
  expect written("a colon b semicolon c ellipsis d ampersand e") == "A: b; c... d & e"
  expect written("a hyphen b dash c slash d apostrophe s at sign e") == "A-b—c/d's@e"
  expect written("say open quote hi close quote open paren low close paren") == "Say \"hi\" (low)"
  expect written("dear cap ann comma new paragraph hi new line bye") == "Dear Ann,\n\nHi\nBye"
  expect written("no caps the all caps faq web no space page") == "the FAQ webpage"
}

test "a caller's own table replaces the standard one" {
  comma = Command { spoken: "virgule", action: :write(Mark { text: ",", spacing: :closing }) }
  var session = Dictation.new([comma])
  session.hear("oui virgule comma")
  expect session.text() == "Oui, comma"
  expect Dictation.new([comma, comma]) fails :repeated("virgule")
}

test "the start of a command shows as a word until it's finished" {
  var session = after("okay question")
  expect session.provisional() == "Okay question"
  say(edit session, "mark")
  expect session.provisional() == "Okay?"
}

test "a command doesn't span a long pause" {
  expect written("good question | mark agrees") == "Good question mark agrees"
}

test "a word after the literal command is a word" {
  expect written("a literal comma comma b") == "A comma, b"
  expect written("the literal question mark") == "The question mark"
  expect written("the literal literal comma") == "The literal,"
  expect written("a literal | | period") == "A period"
  expect written("the letter literal i") == "The letter i"
  expect written("nothing follows literal") == "Nothing follows"
}

test "the literal command outlasts a commit" {
  var session = after("a literal")
  session.commit()
  say(edit session, "comma")
  expect session.text() == "A comma"
}

test "a literal word is a word among several that are heard at once" {
  var session = after("say")
  session.hear("twenty literal five literal\u{a0}comma i’m literal scratch that")
  expect session.text() == "Say 20 five comma I’m scratch that"
}

test "a phrase is committed when it's no longer among the latest" {
  var session = after("a b | c | d |")
  expect (session.committed, session.provisional()) == ("", "A b c d")
  say(edit session, "e")
  expect (session.committed, session.provisional()) == ("A b", " c d e")
  session.commit()
  expect (session.committed, session.provisional()) == ("A b c d e", "")
  say(edit session, "period f")
  expect (session.committed, session.provisional()) == ("A b c d e", ". F")
}

test "a pause is long from exactly the setting, and its parts add up" {
  settings = Settings { long_pause: 1s, provisional_phrases: 1 }
  var session = Dictation.new([], settings)
  session.hear("a")
  session.pause(999ms)
  session.hear("b")
  session.pause(999ms)
  session.hear("c")
  expect session.committed == ""

  session.pause(999ms)
  session.pause(-5s)
  session.hear(" ")
  session.pause(1ms)
  session.hear("d")
  expect session.committed == "A b c"
}
