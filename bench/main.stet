// Times a word, with a look at the tail after each, for lists of several sizes. Exits with 1 if the
// largest list is much slower than the smallest. test/large_list.sh runs this.
import dictation { Dictation, Term }

const phrases: List<Text> = [
  "mister jones has acute form17 disease comma since monday",
  "take five hundred micrograms at seven thirty period",
  "no colon form3 disease was seen in june",
]

const expected =
  "Mr. jones has Form 17, since Monday take 500 micrograms at 7:30. No Form 3 was seen in June"

const rounds = 3_000

// As in a medical list, many terms share their first word, and some start with a command.
fn medical_list(size: Int) -> List<Term> {
  first_words = ["colon", "chronic", "acute"]
  dictation.standard_terms() + List.filled_by(size, n => Term {
    spoken: "{first_words[n % 3]} form{n} disease",
    written: "Form {n}",
  })
}

fn time_for_a_word(fresh: Dictation) -> Duration {
  var session = copy fresh, words = 0
  began = Clock.monotonic()
  for _ in 0..rounds {
    for phrase in phrases {
      for word in phrase.words() {
        session.hear(word)
        if session.provisional().is_empty() { panic("the tail should have the last word") }
        words += 1
      }

      session.pause(1s)
    }
  }

  (Clock.monotonic() - began) / words
}

fn main() -> u8 {
  sizes = [50, 50_000]
  sessions =
    sizes.map(size => Dictation.with_terms(dictation.standard_commands(), medical_list(size)))
  for fresh in sessions {
    var session = copy fresh
    session.hear(phrases.join(" "))
    if session.text() != expected { panic("wrong text: {session.text()}") }
  }

  // They take turns and keep their best, since the machine may be busy for a while.
  var best = [1s, 1s]
  for _ in 0..5 {
    for at, fresh in sessions { best[at] = min(best[at], time_for_a_word(fresh)) }
  }

  for at, size in sizes { Console.print("{size} terms: {best[at]} a word") }
  if best[1] > best[0] * 2 { 1 } else { 0 }
}
