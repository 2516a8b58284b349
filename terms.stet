// The list of names and terms.
import unicode
import ./commands { CommandTable, key, key_of }
import ./items { Item, said_for }
import ./possessives

// `spoken` is one word or several, and matches them in any case.
pub data Term { spoken: Text, written: Text }

// The term that a list was refused for, and why.
pub data BadTerm { term: Term, problem: TermProblem }

pub type TermProblem =
  | no_spoken_words
  | no_written_form
  | repeated
  | is_command
  // The words of a command that deletes, is the literal command, or starts or stops spelling.
  | contains_command(Text)

pub BadTerm is Shown {
  fn text(self) -> Text {
    why = match @problem {
      :no_spoken_words => "has no spoken words"
      :no_written_form => "has no written form"
      :repeated => "has the same spoken words as another"
      :is_command => "is a command"
      :contains_command(spoken) => "contains the command \"{spoken}\", which no term can take"
    }

    "the term \"{@term.spoken}\", written \"{@term.written}\", {why}"
  }
}

const weekdays: List<Text> = [
  "Monday", "Tuesday", "Wednesday", "Thursday", "Friday", "Saturday", "Sunday",
]

// "March" and "may" are too common as verbs.
const months: List<Text> = [
  "January", "February", "April", "June", "July", "August", "September", "October", "November",
  "December",
]

pub fn standard() -> List<Term> {
  names = weekdays + weekdays.map(day => "{day}s") + months
  names.map(name => Term { spoken: name.lower_ascii(), written: name })
    + [Term { spoken: "mister", written: "Mr." }, Term { spoken: "missus", written: "Mrs." }]
}

// Terms that have been checked, indexed by their words.
pub type TermTable {
  forms: Map<Text, Text> = Map(),
  // The first words of each term, for every place that it could be cut.
  beginnings: Set<Text> = Set(),
  // Each word that's in any term.
  vocabulary: Set<Text> = Set(),
}

pub fn TermTable.empty() -> TermTable { TermTable {} }

pub fn TermTable.new(terms: [Term], lookup: CommandTable) -> TermTable fails BadTerm {
  claim if succeeds { result.is_made_of(terms) }

  var table = TermTable.empty()
  for at, term in terms {
    invariant table.is_made_of(terms[..at])

    words: List<Text> = unicode.words(term.spoken).map(word => copy word)
    if table.refusal(words, term.written, lookup) is some(problem) {
      fail BadTerm { term, problem }
    }

    table.forms[key(words)] = term.written
    for size in 1..words.size { table.beginnings.add(key(words[..size])) }
    for word in words { table.vocabulary.add(unicode.fold_simple(word)) }
  }

  table
}

fn TermTable.refusal(self, words: [Text], written: Str, lookup: CommandTable) -> TermProblem? {
  if words.is_empty() { return :no_spoken_words }
  if unicode.trim(written).is_empty() { return :no_written_form }
  if @forms.has(key(words)) { return :repeated }
  if lookup.action(words) is not none { return :is_command }
  :contains_command(try reserved_command(words, lookup))
}

// Finds a command among the words that's always obeyed, so that the term could never match.
fn reserved_command(words: [Text], lookup: CommandTable) -> Text? {
  for start in 0..words.size {
    for end in start + 1..words.size + 1 {
      said = words[start..end]
      if lookup.action(said) is some(:delete_phrase | :literal | :start_spelling | :stop_spelling) {
        return said.join(" ")
      }

      if not lookup.could_continue(said) { break }
    }
  }

  none
}

// False if no term can take these words, whatever is said around them.
pub fn TermTable.could_take(self, words: [Text]) -> Bool {
  claim if result { @mentions(words) }

  not @vocabulary.is_empty() and words.all(word => @has_word(word))
}

fn TermTable.has_word(self, word: Str) -> Bool {
  heard = unicode.fold_simple(word)
  @vocabulary.has(heard) or (possessives.split(heard) is some((stem, _)) and @vocabulary.has(stem))
}

// Finds the longest term that the items start with. Returns how many of them it takes, and what to
// write for them.
pub fn TermTable.longest(self, items: [Item]) -> (Size, Text)? {
  claim if result is some((size, _)) { 1 <= size <= items.size }
  claim if result is some((size, written)) { @gives(written, said_for(items[..size])) }

  // Most words are in no term, and needn't have a key made.
  if @forms.is_empty() or (items.first() is some(:word(word)) and not @has_word(word)) {
    return none
  }

  var found: (Size, Text)? = none, said = List<Text>()
  for at, item in items {
    said.append(item.said())
    prove said == said_for(items[..at + 1])
    heard = key(said)
    if @form_of(heard) is some(written) { found = (at + 1, written) }
    if not @beginnings.has(heard) { break }
  }

  found
}

// A term that lists the very word comes before one that needs 's added.
fn TermTable.form_of(self, heard: Str) -> Text? {
  proved require not heard.ends_with("S")  // A key has no capitals, so its 's is in lower case.
  claim if result is some(written) { @has_form(heard, written) }

  if @forms.get(heard) is some(written) { return written }
  (stem, ending) = try possessives.split(heard)
  "{try @forms.get(stem)}{ending}"
}

// Whether a term has just these words, in any case, and this written form. Both may have 's added.
pub spec fn TermTable.gives(self, written: [u8], words: [[u8]]) -> Bool {
  @has_form(key_of(words), written)
}

spec fn TermTable.has_form(self, heard: [u8], written: [u8]) -> Bool {
  any known, form in @forms {
    (heard == known and written == form)
      or (heard == known.bytes + "'s" and written == form.bytes + "'s")
      or (heard == known.bytes + "’s" and written == form.bytes + "’s")
  }
}

// Whether the table has each of these terms, and no others.
pub spec fn TermTable.is_made_of(self, terms: [Term]) -> Bool {
  (every term in terms {
    any known, form in @forms { is_entry(term, known, form) }
  })
    and (every known, form in @forms {
      any term in terms { is_entry(term, known, form) }
    })
    and every known in @vocabulary {
      any term in terms {
        any word in unicode.words(term.spoken) { known == unicode.folded(word) }
      }
    }
}

spec fn is_entry(term: Term, known: [u8], form: [u8]) -> Bool {
  known == key_of(unicode.words(term.spoken)) and form == term.written
}

// Whether there are any terms, and each of these words is in one, with or without 's added.
pub spec fn TermTable.mentions(self, words: [Text]) -> Bool {
  not @vocabulary.is_empty() and every word in words {
    heard = unicode.folded(word)
    any known in @vocabulary {
      heard == known or heard == known.bytes + "'s" or heard == known.bytes + "’s"
    }
  }
}
