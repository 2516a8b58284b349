// The text that a Writer gives for any tokens, as values that claims can name.
part of writer

// `run` is the plain words that follow the text, and haven't been written yet.
pub spec data Written { text: [u8], writer: Writer, run: [Text] = [] }

// The text of several phrases, each written by itself after the one before.
pub spec fn Writer.phrases(self, phrases: [List<Token>]) -> Written {
  last = phrases.last() else return Written { text: [], writer: self }
  before = @phrases(phrases[..phrases.size - 1])
  before.then(before.writer.phrase(last))
}

pub spec fn Writer.phrase(self, tokens: [Token]) -> Written {
  all = @tokens(tokens).flushed()
  ending: Ending = if all.writer.ending == :digit { :digit_before_pause } else { all.writer.ending }
  Written { text: all.text, writer: Writer { ..all.writer, ending } }
}

pub spec fn Writer.tokens(self, tokens: [Token]) -> Written {
  last = tokens.last() else return Written { text: [], writer: self }
  before = @tokens(tokens[..tokens.size - 1])
  if last is :word(word) { return Written { ..before, run: before.run + [word] } }
  flushed = before.flushed()
  flushed.then(flushed.writer.token(last))
}

spec fn Written.flushed(self) -> Written { @then(@writer.run(@run)) }

spec fn Written.then(self, next: Written) -> Written { Written { ..next, text: @text + next.text } }

spec fn Writer.run(self, words: [Text]) -> Written {
  fits = words.size <= Size.max_items() and every word in words { word.size <= Size.max_items() }
  if fits and @try_run(words) is some((text, writer)) { return Written { text, writer } }

  Written { text: [], writer: self }
}

spec fn Writer.token(self, token: Token) -> Written {
  if @try_token(token) is some((text, writer)) { return Written { text, writer } }
  Written { text: [], writer: self }
}

// These two call the real code. To a proof, their result is none only if that doesn't return, as
// when memory runs out.
fn Writer.try_run(self, words: [Text]) -> (Text, Writer)? {
  var writer = copy self
  text = writer.write_run(words)
  (text, writer)
}

fn Writer.try_token(self, token: Token) -> (Text, Writer)? {
  var writer = copy self, text = ""
  match token {
    :word(_) => {}
    :literal(word) => text = writer.write_word(word, needs_capital: false)
    :mark(mark) => text = writer.write_mark(mark)
    :next_case(case) => writer.next_case = case
    :no_space => writer.joins_next = true
    :start_spelling => writer.set_mode(:spelling)
    :stop_spelling => writer.set_mode(:words)
  }

  (text, writer)
}
