import ./commands { Command }
import ./writer { Mark, Token }

fn sign(text: Str) -> Mark { Mark { text, spacing: :apart } }

// Its commands overlap in each way that they can.
fn overlapping() -> CommandTable {
  CommandTable.new([
    Command { spoken: "a", action: :write(sign("1")) },
    Command { spoken: "a b c", action: :write(sign("2")) },
    Command { spoken: "b d", action: :write(sign("3")) },
    Command { spoken: "b as is too", action: :write(sign("4")) },
    Command { spoken: "as is", action: :literal },
  ])
}

fn tokens_of(words: Str) -> List<Token> {
  lookup = overlapping()
  var listener = Listener.new(), edits = List<Edit>()
  for word in words.words() { edits.append(listener.hear(lookup, word)) }
  (edits + listener.flush(lookup)).map(change => match change {
    :add(token) => token
    :delete_phrase => panic("the table has no delete command")
  })
}

test "the longest command wins" {
  expect tokens_of("a b c") == [:mark(sign("2"))]
  expect tokens_of("a x") == [:mark(sign("1")), :word("x")]
}

test "the words of an unfinished command are read again" {
  expect tokens_of("a b d") == [:mark(sign("1")), :mark(sign("3"))]
  expect tokens_of("a b") == [:mark(sign("1")), :word("b")]
  expect tokens_of("b as is a") == [:word("b"), :literal("a")]
}

test "the literal command covers one word" {
  expect tokens_of("as is a a") == [:literal("a"), :mark(sign("1"))]
  expect tokens_of("as is as is a") == [:literal("as"), :word("is"), :mark(sign("1"))]
}

test "a flush ends a command, but the literal command outlasts it" {
  lookup = overlapping()
  var listener = Listener.new()
  expect listener.hear(lookup, "b") == []
  expect listener.flush(lookup) == [:add(:word("b"))]
  expect listener.hear(lookup, "d") == [:add(:word("d"))]

  expect listener.hear(lookup, "as") + listener.hear(lookup, "is") + listener.flush(lookup) == []
  expect listener.hear(lookup, "a") == [:add(:literal("a"))]
}
