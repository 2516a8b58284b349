// The phrases that aren't committed yet. They're kept as tokens, and only become text for good when
// they leave.
part proofs/draft

import ./proofs/progress { Progress }
import ./terms { TermTable }
import ./tokens { Token, as_word }
import ./writer { Writer, Written, adds_word, carries_on }

pub type PhraseCount = Int where it >= 1

pub type Edit = add(Token) | delete_phrase

pub type Draft {
  capacity: PhraseCount,
  // As it stood at the end of the committed text. It may hold a number that waits for its unit.
  writer: Writer,
  // Oldest first.
  pub readonly phrases: List<List<Token>> = [],
  // Whether the next token belongs to the last phrase.
  pub readonly is_open: Bool = false,
}
  claim @phrases.size <= @capacity
  claim if @is_open { @phrases.size > 0 }
  claim every method { identical(@term_table(), (old self).term_table()) }

pub fn Draft.new(capacity: PhraseCount, take terms: TermTable) -> Draft {
  Draft { capacity, writer: Writer.new(terms) }
}

// Returns the text that this commits.
pub fn Draft.apply(edit self, take edits: List<Edit>) -> Text {
  claim if (old edits).is_empty() { result == "" and identical(self, old self) }
  claim if old edits is [:delete_phrase] { result == "" and @is_without_last_phrase(old self) }
  claim if old edits is [:add(:literal(word))] {
    @ends_with_literal(word) and @has_written(word, result, old self)
  }

  claim @has_committed(result, old self)
  claim if not (old edits).has(:delete_phrase) { @only_adds(result, old self, words_of(old edits)) }

  var text = ""
  proof progress.stays(@progress())
  for at, change in take edits {
    invariant @has_committed(text, old self)
    invariant if not (old edits)[..at].has(:delete_phrase) {
      @only_adds(text, old self, words_of((old edits)[..at]))
    }

    invariant if at == 0 { text == "" and identical(self, old self) }

    invariant if at == 1 and (old edits)[0] is :add(:literal(word)) {
      @ends_with_literal(word) and @has_written(word, text, old self)
    }

    spec before = self
    spec earlier = text
    match take change {
      :add(token) => {
        spec words = words_of((old edits)[..at])
        spec word = [as_word(token)]
        pushed_out = @add(token)
        text.add(pushed_out)
        proof added_again(old self, earlier, words, before, pushed_out, word, self)
      }
      :delete_phrase => @delete_phrase()
    }
  }

  text
}

// Returns the text that this commits.
fn Draft.add(edit self, take token: Token) -> Text {
  claim @is_open
  claim if old @is_open {
    last = old @phrases.size - 1
    @phrases == (old @phrases)[..last] + [(old @phrases)[last] + [old token]]
  }

  // A phrase that has ended never gets another token, and stays until there are too many.
  claim if not old @is_open {
    dropped = if old @phrases.size == @capacity { 1 } else { 0 }
    @phrases == (old @phrases)[dropped..] + [[old token]]
  }

  claim @has_committed(result, old self)
  claim @only_adds(result, old self, [as_word(old token)])
  claim if old token is :literal(word) {
    @ends_with_literal(word) and @has_written(word, result, old self)
  }

  pushed_out = @push(token)
  spec pushed = self
  number = @release()
  proof then_released(old self, old token, pushed_out, pushed, number, self)
  pushed_out + number
}

// Commits a number that was held back from the committed text, if no unit follows it.
fn Draft.release(edit self) -> Text {
  proved require @is_open and not @phrases[@phrases.size - 1].is_empty()
  claim @is_open and @phrases == old @phrases
  claim @has_committed(result, old self) and @is_rest_of(old self, result)

  if @writer.waits_for(@phrases[0], may_grow: @phrases.size == 1) { return "" }
  number = @writer.end_phrase([])
  proof released(old self, number, self)
  number
}

// Returns the text that this commits, which is the oldest phrase if a new one needs its room.
fn Draft.push(edit self, take token: Token) -> Text {
  claim @has_committed(result, old self)
  claim @only_adds(result, old self, [as_word(old token)]) by {
    token_added(old self, old token, result, self)
  }

  claim if old token is :literal(word) { @has_written(word, result, old self) } by {
    literal_added(old self, old token, result, self)
  }

  claim @is_with_token(old token, result, old self)

  if @is_open {
    @phrases[@phrases.size - 1].push(token)
    return ""
  }

  @phrases.push([token])
  @is_open = true
  if @phrases.size > @capacity { @writer.write_phrase(@phrases.remove(0)) } else { "" }
}

// What's said next begins a new phrase. If it joined the one before, a number could span the long
// pause that ended that one.
fn Draft.delete_phrase(edit self) {
  claim @is_without_last_phrase(old self)

  @is_open = false
  _ = @phrases.pop()
}

pub fn Draft.end_phrase(edit self) {
  claim identical(self, Draft { ..old self, is_open: false }) and @text() == (old self).text()
  claim @only_adds([], old self, []) by { phrase_ended(old self, self) }
  claim @has_committed([], old self)

  @is_open = false
}

// Removes every phrase, and returns their text.
pub fn Draft.commit(edit self) -> Text {
  claim result == (old self).text()
  claim @phrases.is_empty() and not @is_open
  claim @text().is_empty()
  claim @has_committed(result, old self) and @only_adds(result, old self, []) by {
    all_committed(old self, self)
  }

  text = write_phrases(edit @writer, @phrases)
  @is_open = false
  @phrases.clear()
  text
}

// The text that a commit would return.
pub fn Draft.preview(self) -> Text {
  claim result == @text()

  var writer_copy = copy @writer
  write_phrases(edit writer_copy, @phrases)
}

fn write_phrases(edit current: Writer, phrases: [List<Token>]) -> Text {
  spec written = (old current).phrases(phrases).finished()
  claim result == written.text and identical(current, written.writer)

  var text = ""
  for at, phrase in phrases {
    invariant identical(current, (old current).phrases(phrases[..at]).writer)
    invariant text == (old current).phrases(phrases[..at]).text

    text.add(current.write_phrase(phrase))
  }

  text.add(current.end_phrase([]))
  text
}

pub spec fn Draft.ends_with_literal(self, word: Str) -> Bool {
  @phrases.last() is some(phrase) and phrase.last() is some(:literal(last)) and last == word
}
