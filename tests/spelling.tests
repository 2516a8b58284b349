import ./generating { speech_of }
import ./speaking { after, sample_terms, say, written }

fn spelled(speech: Str) -> Text { written("start spelling {speech}") }

test "letters are joined into a word" {
  expect written("ask start spelling cap n g u y e n stop spelling a question")
    == "Ask Nguyen a question"
  expect spelled("I see you oh é") == "icuoé"
}

test "the NATO alphabet" {
  expect spelled("""
    alfa bravo charlie delta echo foxtrot golf hotel india juliett kilo lima mike november oscar
    papa quebec romeo sierra tango uniform victor whiskey x-ray yankee zulu
    """)
    == "abcdefghijklmnopqrstuvwxyz"
}

test "the words that a recognizer takes a letter's name for" {
  expect spelled("alpha be bee sea see dee gee eye juliet jay kay pea cue queue are")
    == "abbccdgijjkpqqr"
  expect spelled("tea tee you whisky xray ex why zed zee point") == "ttuwxxyzz."
}

test "numbers, symbols and spaces" {
  expect spelled("b twenty one zero five space x") == "b2105 x"
  expect spelled("j underscore o plus two at example dot com") == "j_o+2@example.com"
  expect spelled("a b comma c hyphen d") == "ab, c-d"
}

test "a space is written next to a symbol or a mark" {
  expect spelled("a space plus space b") == "a + b"
  expect spelled("a space hyphen space b") == "a - b"
  expect written("call start spelling space plus one five five five") == "Call +1555"
  expect spelled("c plus plus space stop spelling is fast") == "c++ is fast"
}

test "all caps lasts until no caps, or the end of spelling" {
  expect spelled("all caps a b hyphen c no caps d e") == "AB-Cde"
  expect spelled("all caps a b stop spelling ok start spelling c") == "AB ok c"
}

test "all caps and no caps last even if a word or another case comes next" {
  expect spelled("all caps j o no caps at example dot c o m") == "JO@example.com"
  expect spelled("all caps a b no caps cap c d") == "ABCd"
  expect spelled("all caps example dot c o m") == "EXAMPLE.COM"
  expect spelled("all caps j at example dot com") == "J@EXAMPLE.COM"
  expect written("all caps start spelling a b") == "AB"
}

test "a no caps that's said in spelling mode takes no capital from a later word" {
  letters = "start spelling all caps i b m"
  (speech, expected) = each(
    ("ask {letters} no caps stop spelling period they agreed", "Ask IBM. They agreed"),
    ("at {letters} no caps stop spelling | i met mister lee", "At IBM I met Mr. lee"),
    ("ask {letters} stop spelling period no caps they agreed", "Ask IBM. they agreed"),
  )

  expect written(speech, sample_terms) == expected
}

test "a spelled no caps ends with the spelling, across a commit or a delete" {
  letters = "start spelling all caps i b m no caps"
  expect written("{letters} ! stop spelling period they agreed", sample_terms) == "IBM. They agreed"
  expect written("{letters} | stop spelling scratch that c stop spelling period so", sample_terms)
    == "IBMc. So"
}

test "a case waits for its word, unless it's a spelled no caps and spelling stops" {
  expect spelled("a no caps Example") == "a example"
  expect written("so no caps start spelling stop spelling Ann") == "So ann"
  expect spelled("a no caps cap stop spelling ann") == "a Ann"
  expect spelled("a no caps stop spelling no caps stop spelling Ann") == "a ann"
}

test "a word that spells nothing, or is literal, is written as a word" {
  expect spelled("a b Hello c d") == "ab Hello cd"
  expect spelled("a literal bravo c literal two") == "a bravo c two"
}

test "a spelled word goes on over long pauses and commits" {
  var session = after("start spelling a | b | c | d | e")
  expect (session.committed, session.provisional()) == ("ab", "cde")
  session.commit()
  say(edit session, "f")
  expect session.text() == "abcdef"
}

test "spelled digits don't join across a long pause" {
  expect spelled("one two | three") == "12 3"
  expect spelled("one dot | five") == "1. 5"
  expect spelled("one | x | two") == "1x2"
}

test "a delete takes back letters, and the change of mode if it was in the phrase" {
  expect spelled("a b | x y scratch that c") == "abc"
  expect written("go | start spelling x scratch that to bravo") == "Go to bravo"
}

// What can be said in spelling mode without a space coming of it, and what it writes.
const keys: List<(Text, Text)> = [
  ("b", "b"),
  ("x-ray", "x"),
  ("seven", "7"),
  ("at", "@"),
  ("dot", "."),
  ("plus", "+"),
  ("underscore", "_"),
  ("hyphen", "-"),
  ("slash", "/"),
  ("space", " "),
]

test "any letters, digits, symbols and spaces are written just as they're spelled" {
  for first in keys {
    for second in keys {
      for third in keys {
        speech = "a {first.0} {second.0} {third.0} z"
        expect spelled(speech) == "a{first.1}{second.1}{third.1}z"
      }
    }
  }
}

type Step = letter | word | literal | dot | cap | all_caps | no_caps | long_pause

test "all caps holds from that command until no caps, whatever is spelled" (steps: List<Step>) {
  var speech = "a", expected = "a", is_all_caps = false
  for step in steps {
    (said, text) = match step {
      :letter => ("b", "b")
      :word => ("example", "example")
      :literal => ("literal comma", "comma")
      :dot => ("dot", ".")
      :cap => ("cap c", "C")
      :all_caps => ("all caps", "")
      :no_caps => ("no caps", "")
      :long_pause => ("|", "")
    }

    if step is :all_caps | :no_caps { is_all_caps = step == :all_caps }
    speech += " {said}"
    expected += if is_all_caps { text.upper_ascii() } else { text }
  }

  expect spelled(speech).replace(" ", "") == expected
}

// What can be said in spelling mode after a "no caps". Some of it uses the command up.
const spelling_steps: List<Text> = [
  "no caps", "all caps b", "b", "Example", "dot", "comma", "period", "no space", "start spelling",
  "|",
]

// Each has a capital, for a reason of its own.
const later_speech: List<Text> = [
  "period they agreed",
  "new paragraph they agreed",
  "i agreed",
  "| mister lee",
  "Ann agreed",
  "literal Ann",
  "start spelling Example",
]

type Choices = List<u8> where it.size <= 6

test "once spelling stops, later words have their capitals, whatever was spelled after no caps" (
  choices: Choices,
) {
  steps = speech_of(spelling_steps, choices)
  later = each(later_speech)
  text =
    written("ask start spelling all caps a no caps {steps} stop spelling {later}", sample_terms)
  expect text.ends_with(written("ask {later}", sample_terms).trim_prefix("Ask").trim_start())
}
