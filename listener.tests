import ./commands { Command }
import ./tokens { Mark, Token }

fn sign(text: Str) -> Mark { Mark { text, spacing: :apart } }

fn mark(spoken: Str, text: Str) -> Token {
  :command(SpokenCommand { said: spoken.words().map(word => copy word), effect: :mark(sign(text)) })
}

// Its commands overlap in each way that they can.
fn overlapping() -> CommandTable {
  CommandTable.new([
    Command { spoken: "a", action: :write(sign("1")) },
    Command { spoken: "a b c", action: :write(sign("2")) },
    Command { spoken: "b d", action: :write(sign("3")) },
    Command { spoken: "b as is too", action: :write(sign("4")) },
    Command { spoken: "as is", action: :literal },
  ])
}

fn tokens_of(words: Str) -> List<Token> {
  lookup = overlapping()
  var listener = Listener.new(), edits = List<Edit>()
  for word in words.words() { edits.append(listener.hear(lookup, word)) }
  (edits + listener.flush(lookup)).map(change => match change {
    :add(token) => token
    :delete_phrase => panic("the table has no delete command")
  })
}

test "the longest command wins" {
  expect tokens_of("a b c") == [mark("a b c", "2")]
  expect tokens_of("a x") == [mark("a", "1"), :word("x")]
}

test "the words of an unfinished command are read again" {
  expect tokens_of("a b d") == [mark("a", "1"), mark("b d", "3")]
  expect tokens_of("a b") == [mark("a", "1"), :word("b")]
  expect tokens_of("b as is a") == [:word("b"), :literal("a")]
}

test "the literal command covers one word" {
  expect tokens_of("as is a a") == [:literal("a"), mark("a", "1")]
  expect tokens_of("as is as is a") == [:literal("as"), :word("is"), mark("a", "1")]
}

test "a flush ends a command, but the literal command outlasts it" {
  lookup = overlapping()
  var listener = Listener.new()
  expect listener.hear(lookup, "b") == []
  expect listener.flush(lookup) == [:add(:word("b"))]
  expect listener.hear(lookup, "d") == [:add(:word("d"))]

  expect listener.hear(lookup, "as") + listener.hear(lookup, "is") + listener.flush(lookup) == []
  expect listener.hear(lookup, "a") == [:add(:literal("a"))]
}

// With so few words and actions, generated commands often overlap.
type Letter = a | b | c
type Spoken = List<Letter> where 1 <= it.size <= 3
type Kind = sign | delete | literal
type Rows = List<(Spoken, Kind)> where it.size <= 5
type Phrase = List<Letter> where it.size <= 12
type Speech = List<Phrase> where it.size <= 6

fn words_of(letters: [Letter]) -> List<Text> { letters.map(letter => copy letter.name) }

fn is_refused(rows: Rows) -> Bool {
  any i, (first, kind) in rows {
    any j, (second, _) in rows {
      i != j and (second == first or (kind == :literal and second.first_items(first.size) == first))
    }
  }
}

// A plain model, which sees all that's said between two long pauses at once.
fn read_at_once(rows: Rows, letters: [Letter], edit is_literal: Bool) -> List<Edit> {
  var edits = List<Edit>(), at = 0
  while at < letters.size {
    found = rows.filter(row => letters[at..].first_items(row.0.size) == row.0)
    if not is_literal and found.max_by(row => row.0.size) is some((spoken, kind)) {
      match kind {
        :sign => edits.push(:add(mark(words_of(spoken).join(" "), words_of(spoken).join(""))))
        :delete => edits.push(:delete_phrase)
        :literal => is_literal = true
      }

      at += spoken.size
    } else {
      edits.push(
        :add(if is_literal { :literal(letters[at].name) } else { :word(letters[at].name) })
      )
      is_literal = false
      at += 1
    }
  }

  edits
}

test "words that arrive one by one are read as a plain model reads them, with any table" (
  rows: Rows,
  speech: Speech,
) {
  spoken_commands = rows.map(((spoken, kind)) => Command {
    spoken: words_of(spoken).join(" ").upper_ascii(),
    action: match kind {
      :sign => :write(sign(words_of(spoken).join("")))
      :delete => :delete_phrase
      :literal => :literal
    },
  })

  lookup = CommandTable.new(spoken_commands) catch _ {
    expect is_refused(rows)
    return
  }

  expect not is_refused(rows)
  var listener = Listener.new(), is_literal = false
  for letters in speech {
    var edits = List<Edit>()
    for word in words_of(letters) { edits.append(listener.hear(lookup, word)) }
    expect edits + listener.flush(lookup) == read_at_once(rows, letters, edit is_literal)
  }
}
