// The text that a Writer gives for any tokens, as values that claims can name.
part of writer

// `run` is the tokens that follow the text, and haven't been written yet.
pub spec data Written { text: [u8], writer: Writer, run: [Token] = [] }

pub spec fn Writer.term_table(self) -> TermTable { @terms.value }

// The text of several phrases, each written after the one before. The last may leave a number held.
pub spec fn Writer.phrases(self, phrases: [List<Token>]) -> Written {
  last = phrases.last() else return Written { text: [], writer: self }
  before = @phrases(phrases[..phrases.size - 1])
  before.then(before.writer.phrase(last))
}

pub spec fn Writer.phrase(self, tokens: [Token]) -> Written {
  opaque

  @begun(tokens).with_run()
}

// The end of the phrase before, and then this one so far.
pub spec fn Writer.begun(self, tokens: [Token]) -> Written {
  opaque

  size = @unit_tokens(tokens)
  ended = @ended_before(tokens)
  ended.then(ended.writer.tokens(tokens[size..]))
}

pub spec fn Writer.unit_tokens(self, tokens: [Token]) -> Int {
  claim 0 <= result <= min(tokens.size, 2)

  if @held.is_empty() { 0 } else { english.joining_unit(as_words(tokens)) }
}

// How many of the first tokens have a say in how the number that's held is written.
pub spec fn Writer.heeded_tokens(self, tokens: [Token]) -> Int {
  claim @unit_tokens(tokens) <= result <= tokens.size

  if @unit_tokens(tokens) > 0 and @holds_number_after_between() {
    tokens.find_where(token => token is not :word(_)) else tokens.size
  } else {
    @unit_tokens(tokens)
  }
}

// Whether the tokens begin with a unit, and the next could still change how its number is written.
// That's so after "between", and for a "euro" that may turn out to be "euro cents".
pub spec fn Writer.is_undecided(self, tokens: [Token]) -> Bool {
  @unit_tokens(tokens) > 0
    and ((tokens.size == 1 and english.may_name_cents(as_word(tokens[0])))
      or (@holds_number_after_between() and @heeded_tokens(tokens) == tokens.size))
}

spec fn Writer.holds_number_after_between(self) -> Bool {
  any item in @held { item is :number(number) and number.place != :elsewhere }
}

spec fn Writer.ended_before(self, tokens: [Token]) -> Written {
  size = @unit_tokens(tokens)
  @ended(tokens[..size], tokens[size..@heeded_tokens(tokens)])
}

pub spec fn Writer.ended(self, unit: [Token], following: [Token]) -> Written {
  opaque

  claim result.writer.is_between_phrases() and result.run.is_empty()
  claim carries_on(self, result.text, result.writer)

  all = if plain_words(unit).is_empty() { @released() } else { @with_unit(unit, following) }
  paused = Writer { ..all.writer, typesetter: all.writer.typesetter.paused() }
  Written { text: all.text, writer: paused }
}

// The same, once it's known that no unit follows.
pub spec fn Written.finished(self) -> Written { @then(@writer.ended([], [])) }

// Tokens that follow the end of a phrase. Their last run waits, since more may join it.
pub spec fn Writer.tokens(self, tokens: [Token]) -> Written {
  claim if @held.is_empty() { result.writer.held.is_empty() }

  last = tokens.last() else return Written { text: [], writer: self }
  before = @tokens(tokens[..tokens.size - 1])
  if before.writer.joins_run(last) { return Written { ..before, run: before.run + [last] } }
  flushed = before.flushed()
  flushed.then(flushed.writer.token(last))
}

spec fn Written.with_run(self) -> Written { @then(@writer.run(@run)) }

spec fn Written.flushed(self) -> Written { @with_run().then(@with_run().writer.released()) }

pub spec fn Written.then(self, next: Written) -> Written {
  Written { ..next, text: @text + next.text }
}

// The same, with earlier text in front of it.
pub spec fn Written.after(self, earlier: [u8]) -> Written {
  Written { ..self, text: earlier + @text }
}

// The last lines of these four only stand in for a call that doesn't return, as when memory runs
// out.
spec fn Writer.run(self, run: [Token]) -> Written {
  claim carries_on(self, result.text, result.writer) and result.run.is_empty()

  if @held.is_empty()
      and run.size <= Size.max_items()
      and @preview_run(run) returns (text, writer) {
    return Written { text, writer }
  }

  Written { text: [], writer: self }
}

spec fn Writer.released(self) -> Written {
  claim carries_on(self, result.text, result.writer) and result.run.is_empty()
  claim result.writer.held.is_empty()
  claim if @held.is_empty() { result.text.is_empty() and identical(result.writer, self) }

  if @preview_held() returns (text, writer) { return Written { text, writer } }
  Written { text: [], writer: Writer { ..self, held: [] } }
}

spec fn Writer.with_unit(self, unit: [Token], following: [Token]) -> Written {
  claim carries_on(self, result.text, result.writer) and result.writer.held.is_empty()

  if not plain_words(unit).is_empty()
      and unit.size <= Size.max_items()
      and following.size <= Size.max_items()
      and @preview_unit(unit, following) returns (text, writer) {
    return Written { text, writer }
  }

  Written { text: [], writer: Writer { ..self, held: [] } }
}

spec fn Writer.token(self, token: Token) -> Written {
  if @preview_token(token) returns (text, writer) { return Written { text, writer } }

  // Even the stand-in has to show a literal's word, and meet `carries_on`. The word may end with a
  // digit, and supposing that it does is safe for any word.
  if token is :literal(word) {
    after_word = Writer { ..self, typesetter: @typesetter.after_digit() }
    return Written { text: " " + word, writer: after_word }
  }

  Written { text: [], writer: self }
}

// These four call the real code.
fn Writer.preview_held(self) -> (Text, Writer) {
  var writer = copy self
  text = writer.write_held()
  (text, writer)
}

fn Writer.preview_unit(self, unit: [Token], following: [Token]) -> (Text, Writer) {
  proved require not plain_words(unit).is_empty()

  var writer = copy self
  text = writer.write_with_unit(words_in(unit), words_in(following))
  (text, writer)
}

fn Writer.preview_run(self, run: [Token]) -> (Text, Writer) {
  proved require @held.is_empty()

  var writer = copy self
  text = writer.write_run(run)
  (text, writer)
}

fn Writer.preview_token(self, token: Token) -> (Text, Writer) {
  var writer = copy self
  text = writer.typesetter.write_token(token)
  (text, writer)
}

pub spec fn adds_word(before: [u8], after: [u8], word: Str) -> Bool {
  before.is_prefix_of(after) and shows_word(after[before.size..], word)
}

// Whether the text shows the first of these items, and the writer holds the rest.
spec fn Writer.shows_or_holds(self, text: [u8], items: [Item]) -> Bool {
  cut = items.size - @held.size
  cut >= 0 and @held == items[cut..] and shows_items(text, items[..cut], @terms.value)
}

// Whether the text shows these items, with no term in place of the last.
spec fn shows_joined(text: [u8], items: [Item], terms: TermTable) -> Bool {
  last = items.last() else return false
  any cut in 0..text.size + 1 {
    shows_item(text[cut..], last) and shows_items(text[..cut], items[..items.size - 1], terms)
  }
}

pub spec fn carries_on(before: Writer, text: [u8], after: Writer) -> Bool {
  typesetter.carries_on(before.typesetter, text, after.typesetter)
}

pub spec fn Writer.is_between_phrases(self) -> Bool {
  @typesetter.is_between_phrases() and @held.is_empty()
}

pub spec fn Writer.knows_end_of(self, text: [u8]) -> Bool { @typesetter.knows_end_of(text) }

// Whether this only adds to the earlier text, and carries on from its digits.
pub spec fn Written.continues(self, earlier: Written) -> Bool {
  opaque

  earlier.text.is_prefix_of(@text)
    and carries_on(earlier.writer, @text[earlier.text.size..], @writer)
}

pub proof fn continues_twice(a: Written, b: Written, c: Written) {
  require b.continues(a), c.continues(b)
  claim c.continues(a)
}

pub proof fn continues_after(earlier: [u8], a: Written, b: Written) {
  require b.continues(a)
  claim b.after(earlier).continues(a.after(earlier))
}

pub proof fn carries_on_again(a: Writer, first: [u8], b: Writer, second: [u8], c: Writer) {
  require carries_on(a, first, b), carries_on(b, second, c)
  claim carries_on(a, first + second, c)
}

pub proof fn token_continues(writer: Writer, tokens: [Token]) {
  require tokens.size > 0

  spec before = writer.tokens(tokens[..tokens.size - 1])
  claim writer.tokens(tokens).continues(before)

  if not before.writer.joins_run(tokens[tokens.size - 1]) {
    continues_twice(before, before.with_run(), before.flushed())
    continues_twice(before, before.flushed(), writer.tokens(tokens))
  }
}

pub proof fn tokens_carry_on(writer: Writer, tokens: [Token]) {
  claim carries_on(writer, writer.tokens(tokens).text, writer.tokens(tokens).writer)

  if tokens.size > 0 {
    tokens_carry_on(writer, tokens[..tokens.size - 1])
    token_continues(writer, tokens)
  }
}

pub proof fn begun_carries_on(writer: Writer, tokens: [Token]) {
  claim carries_on(writer, writer.begun(tokens).text, writer.begun(tokens).writer)

  size = writer.unit_tokens(tokens)
  ended = writer.ended_before(tokens)
  rest = ended.writer.tokens(tokens[size..])
  tokens_carry_on(ended.writer, tokens[size..])
  carries_on_again(writer, ended.text, ended.writer, rest.text, rest.writer)
}

// Only the last word of a unit, or a word that decides how it joins, changes what a phrase has
// begun with.
pub proof fn begun_continues(writer: Writer, tokens: [Token]) {
  require tokens.size > 0, english.late_unit(as_words(tokens)) != tokens.size
  require not writer.is_undecided(tokens[..tokens.size - 1])
  claim writer.begun(tokens).continues(writer.begun(tokens[..tokens.size - 1]))

  size = writer.unit_tokens(tokens)
  ended = writer.ended_before(tokens)
  rest = tokens[size..]
  token_continues(ended.writer, rest)
  continues_after(ended.text, ended.writer.tokens(rest[..rest.size - 1]), ended.writer.tokens(rest))
}

pub proof fn phrase_continues(writer: Writer, tokens: [Token]) {
  spec phrase = writer.phrase(tokens)
  claim phrase.continues(writer.begun(tokens))
  claim carries_on(writer, phrase.text, phrase.writer)

  begun_carries_on(writer, tokens)
}

pub proof fn phrases_carry_on(writer: Writer, phrases: [List<Token>]) {
  spec all = writer.phrases(phrases)
  claim carries_on(writer, all.text, all.writer)

  if phrases.last() is some(last) {
    phrases_carry_on(writer, phrases[..phrases.size - 1])
    before = writer.phrases(phrases[..phrases.size - 1])
    phrase_continues(before.writer, last)
  }
}

// If a phrase begins with no unit, it makes no difference when the one before is ended.
pub proof fn ending_early(writer: Writer, tokens: [Token]) {
  require writer.unit_tokens(tokens) == 0

  spec ended = writer.ended([], [])
  claim identical(writer.begun(tokens), ended.then(ended.writer.begun(tokens)))
  claim identical(writer.phrase(tokens), ended.then(ended.writer.phrase(tokens)))
}

pub proof fn ending_early_before_all(writer: Writer, phrases: [List<Token>]) {
  require phrases.size > 0, writer.unit_tokens(phrases[0]) == 0

  spec ended = writer.ended([], [])
  claim writer.phrases(phrases).text == ended.text + ended.writer.phrases(phrases).text
  claim identical(writer.phrases(phrases).writer, ended.writer.phrases(phrases).writer)

  first_phrase_comes_first(writer, phrases)
  first_phrase_comes_first(ended.writer, phrases)
}

// So committing the oldest phrase doesn't change the text as a whole.
pub proof fn first_phrase_comes_first(writer: Writer, phrases: [List<Token>]) {
  require phrases.size > 0

  spec first = writer.phrase(phrases[0])
  claim writer.phrases(phrases).text == first.text + first.writer.phrases(phrases[1..]).text
  claim identical(writer.phrases(phrases).writer, first.writer.phrases(phrases[1..]).writer)

  if phrases.size > 1 {
    first_phrase_comes_first(writer, phrases[..phrases.size - 1])
  }
}

// A literal adds just its word to a phrase's text, and leaves no words to be written later.
pub proof fn literal_adds_word(writer: Writer, tokens: [Token], word: Str) {
  require tokens.last() is some(:literal(last)) and last == word

  spec before = writer.phrase(tokens[..tokens.size - 1]).finished().text
  claim adds_word(before, writer.phrase(tokens).finished().text, word)
  claim writer.phrase(tokens).finished().text == writer.begun(tokens).text

  earlier = tokens[..tokens.size - 1]
  size = writer.unit_tokens(tokens)
  prove writer.unit_tokens(earlier) == size
  ended = writer.ended_before(tokens)
  rest = tokens[size..]
  flushed = ended.writer.tokens(rest[..rest.size - 1]).flushed()
  prove before == ended.text + flushed.text
  prove adds_word(flushed.text, ended.writer.tokens(rest).text, word)
  adds_word_after(ended.text, flushed.text, ended.writer.tokens(rest).text, word)
}

pub proof fn empty_phrase_is_blank(writer: Writer) {
  claim writer.phrase([]).finished().text == writer.ended([], []).text
  claim identical(writer.begun([]), writer.ended([], []))
}

pub proof fn adds_word_after(earlier: [u8], before: [u8], after: [u8], word: Str) {
  require adds_word(before, after, word)
  claim adds_word(earlier + before, earlier + after, word)
}
