import dictation { Settings }
import ./speaking { after, say, written }

test "a delete takes back the last phrase, with or without a pause before it" {
  expect written("dear sir | go away | scratch that") == "Dear sir"
  expect written("dear sir | go away delete that thank you") == "Dear sir thank you"
}

test "each delete takes back one more phrase, until it reaches committed text" {
  var session = after("a | b | c | d | e |")
  for expected in ["A b c d", "A b c", "A b", "A b"] {
    say(edit session, "scratch that |")
    expect session.text() == expected and session.committed == "A b"
  }
}

test "a delete's own words don't push a phrase out of reach" {
  expect after("a | scratch that", settings: Settings { provisional_phrases: 1 }).text() == ""
}

test "a delete does nothing at the start, or after a commit" {
  expect written("scratch that hello") == "Hello"

  var session = after("keep this")
  session.commit()
  say(edit session, "scratch that")
  expect session.text() == "Keep this"
}

test "a delete undoes the phrase's effect on capitals and spaces" {
  expect written("it was | late period all caps open paren | scratch that early") == "It was early"
  expect written("done period | next | scratch that then") == "Done. Then"
}

test "a phrase that had only a command counts as a phrase" {
  expect written("keep this | all caps | scratch that too") == "Keep this too"
}

test "a delete is heard straight after the first word of another command" {
  expect written("keep | good question scratch that") == "Keep"
  expect written("keep | scratch scratch that") == "Keep"
}

test "what follows a delete is a phrase of its own" {
  expect written("a | b scratch that c scratch that") == "A"
}

test "the literal command disarms a delete" {
  expect written("do not literal scratch that") == "Do not scratch that"
}
