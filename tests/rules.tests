// Tries the rules in NOTES.md on generated speech.
import dictation { Command, Dictation, Mark, Settings, Term }
import ./generating { pick }
import ./speaking { say, start, written }

// Few enough that they often make up numbers and commands, and parts of them.
const vocabulary: List<Text> = [
  "a", "and", "at", "between", "cap", "cents", "comma", "dollars", "dot", "first", "five",
  "hundred", "i", "line", "literal", "mark", "million", "new", "no space", "oh", "one", "period",
  "pm", "point", "question", "scratch", "scratch that", "second", "start spelling", "stop spelling",
  "that", "thirty", "thousand", "twelve", "twenty", "zero", "7", "é", "to", "or", "eighties",
]

type Step = word(u8) | short_pause | long_pause | commit
type Phrases = Int where 1 <= it <= 3

// These are short because the tests look at the whole text after every step.
type Steps = List<Step> where it.size <= 64
type Choices = List<u8> where it.size <= 16

// These take words, figures and commands of that vocabulary, and write digits and periods.
const terms: List<Term> = [
  Term { spoken: "a comma", written: "A.C." },
  Term { spoken: "five period", written: "5." },
  Term { spoken: "million", written: "000" },
  Term { spoken: "no space twelve", written: "12" },
  Term { spoken: "question", written: "Q." },
  Term { spoken: "scratch", written: "scratch" },
  Term { spoken: "twenty", written: "20th" },
]

const lists: List<List<Term>> = [[], terms]

fn take_step(edit session: Dictation, step: Step) {
  match step {
    :word(choice) => session.hear(pick(vocabulary, choice))
    :short_pause => session.pause(400ms)
    :long_pause => session.pause(700ms)
    :commit => session.commit()
  }
}

// Ends the phrase, so that a literal command has its word and no command is half said.
fn after_steps(steps: [Step], phrases: Phrases, list: [Term]) -> Dictation {
  var session = start(list, Settings { provisional_phrases: phrases })
  for step in steps { take_step(edit session, step) }
  say(edit session, "so |")
  session
}

test "committed text only grows, and the tail is what a commit would add" (
  steps: Steps,
  phrases: Phrases,
) {
  var session = start(each(lists), Settings { provisional_phrases: phrases })
  for step in steps {
    before = copy session.committed
    take_step(edit session, step)
    expect session.committed.starts_with(before)

    var ended = copy session
    ended.commit()
    expect ended.committed == session.committed + session.provisional()
    expect ended.provisional() == ""
  }
}

test "a deleted phrase leaves no trace" (steps: Steps, phrase: Choices, later: Steps) {
  var plain = after_steps(steps, 3, each(lists)), corrected = copy plain
  corrected.hear("oops")
  for choice in phrase {
    word = pick(vocabulary, choice)
    if not word.starts_with("scratch") { corrected.hear(word) }
  }

  say(edit corrected, "so scratch that")
  expect corrected.text() == plain.text()

  // The deleted phrase may have pushed an older one out of a later delete's reach.
  plain.commit()
  corrected.commit()
  for step in later {
    take_step(edit plain, step)
    take_step(edit corrected, step)
  }

  expect corrected.text() == plain.text()
}

test "a literal word is written, whatever is said around it" (
  steps: Steps,
  choice: u8,
  later: Choices,
) {
  var session = after_steps(steps, 2, each(lists))
  say(edit session, "twenty literal {each("", "|")}")
  before = session.text()
  word = pick(vocabulary, choice).cut(' ').0
  session.hear(word)
  expect session.text() == "{before} {word}"

  for next in later {
    if not pick(vocabulary, next).contains("that") { session.hear(pick(vocabulary, next)) }
  }

  expect session.text().starts_with("{before} {word}")
}

// The digits of each number in the text. Digits with only separators between them are one number.
fn numbers_in(text: Str) -> List<Text> {
  var numbers: List<Text> = [""]
  for byte in text.bytes {
    if byte.is_digit() {
      numbers[numbers.size - 1].push_char(Char(byte))
    } else if byte is not ',' | '.' | ':' {
      numbers.push("")
    }
  }

  numbers.filter(number => not number.is_empty())
}

test "nothing after a long pause changes a number before it" (steps: Steps, later: Choices) {
  var session = after_steps(steps, 2, each(lists))
  say(edit session, each("five", "twenty", "two hundred", "one point five", "five period no space"))
  say(edit session, each("|", "| oops scratch that", "| no space", "| start spelling"))
  before = numbers_in(session.text())
  for choice in later {
    if not pick(vocabulary, choice).contains("that") { session.hear(pick(vocabulary, choice)) }
    expect numbers_in(session.text()).first_items(before.size) == before
  }
}

test "only a unit reaches across a long pause, and nothing across a command or a literal word" {
  words = each(
    "five to ten thousand dollars",
    "between two and three hundred thousand",
    "eight hundred five five five one two",
    "one oh one point five percent",
    "forty one oh seven",
    "nineteen eighties",
  )
    .words()
    .list()

  for cut in 1..words.size {
    (left, right) = (words[..cut].join(" "), words[cut..].join(" "))
    first = written("say {left}")
    rest = written("say {right}").trim_prefix("Say")
    expect written("say {left} | {right}")
      == if right == "percent" { "Say 101.5%" } else { first + rest }
    expect written("say {left} no caps {right}") == first + rest

    after_literal = written("say {words[cut + 1..].join(" ")}").trim_prefix("Say")
    expect written("say {left} literal {right}") == "{first} {words[cut]}{after_literal}"
  }
}

test "no word is lost or moved by the numbers and commands around it" (gaps: [Choices; 4]) {
  var session = start(each(lists), Settings { provisional_phrases: 1 })
  names: List<Text> = ["Ann", "Bob", "Cy", "Di"]
  for at, gap in gaps {
    for choice in gap {
      if not pick(vocabulary, choice).contains("that") { session.hear(pick(vocabulary, choice)) }
    }

    session.hear(names[at])
  }

  var rest = session.text()
  for name in names {
    expect rest.count(name) == 1
    rest = copy rest.cut_text(name).1 else panic("it was just counted")
  }
}

test "any text can be heard, and its words stay apart" (words: List<Text>) {
  var session = Dictation.new([])
  for word in words { session.hear(word) }
  expect not session.text().contains("  ") and session.text() == session.text().trim()
}

// A slow, plain model of phrases, commands and commits. Its words are capitals with no other
// meaning, so that it can leave out numbers and spacing.
type Model { kept: Phrases, committed: List<Text> = [], tail: List<List<Text>> = [] }

// Takes all that was said between two long pauses. Returns whether a literal is left waiting.
fn Model.hear(edit self, words: [Text], starts_literal: Bool) -> Bool {
  var is_literal = starts_literal, is_new_phrase = true, at = 0
  while at < words.size {
    var word = copy words[at]
    pair = "{word} {words.get(at + 1) else ""}"
    at += 1
    if is_literal {
      is_literal = false
    } else if word == "L" {
      is_literal = true
      continue
    } else if pair == "D E" {
      _ = @tail.pop()
      is_new_phrase = true
      at += 1
      continue
    } else if pair == "E F" {
      word = "*"
      at += 1
    }

    if is_new_phrase { @tail.push([]) }
    is_new_phrase = false
    @tail[@tail.size - 1].push(word)
    if @tail.size > @kept { @committed.append(@tail.remove(0)) }
  }

  is_literal
}

type Letter = d | e | f | l | x

test "phrases, deletes and literals agree with a plain model" (
  speech: List<(List<Letter>, Bool)>,
  kept: Phrases,
) {
  commands = [
    Command { spoken: "D E", action: :delete_phrase },
    Command { spoken: "E F", action: :write(Mark { text: "*", spacing: :apart }) },
    Command { spoken: "L", action: :literal },
  ]

  var session = Dictation.new(commands, Settings { provisional_phrases: kept })
  var model = Model { kept }, is_literal = false
  for (letters, commits) in speech {
    words = letters.map(letter => letter.name.upper_ascii())
    session.hear(words.join(" "))
    is_literal = model.hear(words, is_literal)
    if commits {
      session.commit()
      for phrase in replace(edit model.tail, []) { model.committed.extend(phrase) }
    } else {
      session.pause(1s)
    }

    expect session.committed == model.committed.join(" ")
    expect session.provisional().trim() == model.tail.map(phrase => phrase.join(" ")).join(" ")
  }
}
