// Helpers for the tests in this folder, which see only what the package's users do.
import dictation { Dictation, Settings, Term }

// Says each word in turn, with a short pause after it. A "|" is a long pause, and a "!" is a
// commit.
pub fn say(edit session: Dictation, speech: Str) {
  for word in speech.words() {
    match word {
      "|" => session.pause(2s)
      "!" => session.commit()
      else => session.hear(word)
    }

    session.pause(100ms)
  }
}

// A new session with the standard commands.
pub fn start(terms: [Term] = [], settings: Settings = Settings {}) -> Dictation {
  commands = dictation.standard_commands()
  if terms.is_empty() { return Dictation.new(commands, settings) }
  Dictation.with_terms(commands, terms, settings)
}

pub fn after(speech: Str, terms: [Term] = [], settings: Settings = Settings {}) -> Dictation {
  var session = start(terms, settings)
  say(edit session, speech)
  session
}

pub fn written(speech: Str, terms: [Term] = [], settings: Settings = Settings {}) -> Text {
  after(speech, terms, settings).text()
}

// The standard terms, and two that have numbers in them.
pub const sample_terms: List<Term> = dictation.standard_terms() + [
  Term { spoken: "b twelve", written: "B12" },
  Term { spoken: "catch twenty two", written: "Catch-22" },
]

const below_twenty: List<Text> = """
  zero one two three four five six seven eight nine ten eleven twelve thirteen fourteen fifteen
  sixteen seventeen eighteen nineteen
  """.words()
  .map(word => copy word)

const tens: List<Text> = [
  "twenty", "thirty", "forty", "fifty", "sixty", "seventy", "eighty", "ninety",
]

// How a person says a number, with or without "and" before its tens and units.
pub fn spoken(n: Int, says_and: Bool = false) -> Text {
  for (unit, name) in [
    (1_000_000_000_000, "trillion"),
    (1_000_000_000, "billion"),
    (1_000_000, "million"),
    (1_000, "thousand"),
    (100, "hundred"),
  ] {
    if n < unit { continue }
    head = "{spoken(n / unit, says_and)} {name}"
    rest = n % unit
    if rest == 0 { return head }
    return "{head} {if says_and and rest < 100 { "and " } else { "" }}{spoken(rest, says_and)}"
  }

  if n < 20 { return below_twenty[n] }
  if n % 10 == 0 { tens[n / 10 - 2] } else { "{tens[n / 10 - 2]} {below_twenty[n % 10]}" }
}

// The second half of a time or a year, as in "oh five" or "thirty one".
pub fn spoken_pair(n: Int, zero: Str) -> Text {
  if n < 10 { "{zero} {spoken(n)}" } else { spoken(n) }
}

pub fn spoken_year(year: Int) -> Text {
  rest = if year % 100 == 0 { "hundred" } else { spoken_pair(year % 100, "oh") }
  "{spoken(year / 100)} {rest}"
}

// Says each number that could begin a time or a year, and then these words.
pub fn expect_kept_apart(words: Str) {
  alone = written("say {words}").trim_prefix("Say ")
  for first in 2..=23 {
    expect written("say {spoken(first)} {words}") == "Say {first} {alone}"
  }
}
