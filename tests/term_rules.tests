// Tries generated lists of terms on generated speech.
import dictation { Dictation, Settings, Term }
import ./generating { pick, speech_of }
import ./speaking { after, say, start, written }

// Each is one word, figure or command, whatever stands next to it.
const takeable: List<Text> = [
  "x", "y", "X", "x's", "y’s", "five dollars", "seven eleven pm", "a hundred percent", "comma",
  "question mark", "period", "all caps", "no space",
]

// No term takes one of these, or reaches across it.
const barriers: List<Text> = [
  "|",
  "literal x",
  "literal | y",
  "scratch that",
  "start spelling x comma y stop spelling",
]

type Choices = List<u8> where it.size <= 14

// Where a term's words start in the speech, and how many there are.
type Cuts = List<(u8, u8)> where it.size <= 6

// Terms that are cut out of the speech, so that they often match, overlap and split things. Those
// that would be refused are left out.
fn terms_from(speech: Str, cuts: Cuts) -> List<Term> {
  words = speech.words().list().filter(word => word != "|")
  var terms = List<Term>()
  if words.is_empty() { return terms }
  for at, (first, size) in cuts {
    spoken = words[Int(first) % words.size..].first_items(1 + Int(size) % 4).join(" ")
    terms.push(Term { spoken, written: if at % 2 == 0 { "term{at}" } else { "teRm{at}" } })
    _ = start(terms) catch _ { _ = terms.pop() }
  }

  terms
}

fn form_for(terms: [Term], said: Str) -> Text? {
  for ending in ["", "'s", "’s"] {
    for term in terms {
      if "{term.spoken}{ending}".equals_no_case_ascii(said) { return "{term.written}{ending}" }
    }
  }

  none
}

// A slow, plain model. It says each term that wins as a literal word, which needs no list.
fn without_terms(terms: [Term], parts: [Text]) -> Text {
  if parts.is_empty() { return "" }
  for size in reverse 1..parts.size + 1 {
    if parts[..size].any(part => barriers.has(part)) { continue }
    if form_for(terms, parts[..size].join(" ")) is some(form) {
      return "literal {form} {without_terms(terms, parts[size..])}"
    }
  }

  "{parts[0]} {without_terms(terms, parts[1..])}"
}

test "any list agrees with a plain model, after each word, figure and command" (
  choices: Choices,
  cuts: Cuts,
) {
  parts = choices.map(choice => pick(takeable + barriers, choice))
  terms = terms_from(parts.join(" "), cuts)
  for end in 0..=parts.size {
    expect written(parts[..end].join(" "), terms) == written(without_terms(terms, parts[..end]))
  }
}

test "an empty list is the same as none" (choices: Choices) {
  settings = Settings { provisional_phrases: each(1, 3) }
  speech = speech_of(takeable + barriers + ["five | dollars"], choices)
  var session = Dictation.with_terms(dictation.standard_commands(), [], settings)
  say(edit session, speech)
  plain = after(speech, settings: settings)
  expect (session.committed, session.provisional()) == (plain.committed, plain.provisional())
}

// Words that change how a number beside them is read, or can be part of one.
const neighbors: List<Text> = [
  "at", "between", "about", "to", "or", "and", "a", "half", "which", "minutes", "point", "oh",
  "hundred", "thousand", "dollars", "percent", "pm", "am", "second", "eighties",
]

const numerals: List<Text> = [
  "one", "two", "five", "seven", "twelve", "nineteen", "twenty", "thirty", "twenty-five",
]

test "terms for the words around a figure change nothing else" (choices: Choices) {
  speech = speech_of(neighbors + numerals, choices)
  terms = neighbors.map(word => Term { spoken: word, written: word.upper_ascii() })
  expect written(speech, terms).lower_ascii() == written(speech).lower_ascii()
}

test "with any list, what's written outside the terms is written with no list too" (
  choices: Choices,
  cuts: Cuts,
) {
  speech = "so " + speech_of(neighbors + numerals + ["ampersand"], choices)
  var rest = "{written(speech)} "
  for word in written(speech, terms_from(speech, cuts)).words() {
    if word.lower_ascii().starts_with("term") { continue }
    rest = copy " {rest}".cut_text(" {word} ").1 else panic("{word} isn't in {written(speech)}")
  }
}
