// The phrases that aren't committed yet. They're kept as tokens, and only become text for good when
// they leave.
import ./writer { Token, Writer }

pub type PhraseCount = Int where it >= 1

pub type Draft {
  capacity: PhraseCount,
  // As it stood at the end of the committed text.
  writer: Writer,
  // Oldest first.
  pub readonly phrases: List<List<Token>> = [],
  // Whether the next token belongs to the last phrase.
  pub readonly is_open: Bool = false,
}

pub fn Draft.new(capacity: PhraseCount) -> Draft { Draft { capacity, writer: Writer.new() } }

// Returns the text that this commits, which is the oldest phrase if a new one needs its room.
pub fn Draft.add(edit self, take token: Token) -> Text {
  if @is_open {
    @phrases[@phrases.size - 1].push(token)
    return ""
  }

  @phrases.push([token])
  @is_open = true
  if @phrases.size > @capacity { @writer.write_phrase(@phrases.remove(0)) } else { "" }
}

pub fn Draft.end_phrase(edit self) { @is_open = false }

// Removes every phrase, and returns their text.
pub fn Draft.commit(edit self) -> Text {
  var text = ""
  for phrase in @phrases { text.add(@writer.write_phrase(phrase)) }
  @is_open = false
  @phrases.clear()
  text
}
