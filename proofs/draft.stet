// What an edit does to a draft's text.
part of draft

pub spec fn Draft.text(self) -> [u8] { @writer.phrases(@phrases).text }

pub spec fn Draft.term_table(self) -> TermTable { @writer.term_table() }

pub spec fn Draft.is_without_last_phrase(self, before: Draft) -> Bool {
  @phrases == before.phrases[..max(before.phrases.size - 1, 0)]
    and not @is_open
    and identical(@writer, before.writer)
}

pub spec fn Draft.has_same_writer(self, other: Draft) -> Bool { identical(@writer, other.writer) }

// The text that only a delete can change. That's all but the run at the end of an open phrase,
// which may yet be part of a longer number or a term.
pub spec fn Draft.settled(self) -> Written {
  if not @is_open or @phrases.is_empty() { return @writer.phrases(@phrases) }
  ended = @writer.phrases(@phrases[..@phrases.size - 1])
  ended.then(ended.writer.tokens(@phrases[@phrases.size - 1]))
}

// Whether this draft has all that was settled before, after the text that was committed since.
pub spec fn Draft.only_adds(self, committed: [u8], before: Draft) -> Bool {
  @settled().after(committed).continues(before.settled())
}

// Whether the writer kept track of digits while it wrote this text for good.
pub spec fn Draft.has_committed(self, text: [u8], before: Draft) -> Bool {
  carries_on(before.writer, text, @writer)
}

// Whether the writer knows how the committed text ends.
pub spec fn Draft.follows(self, committed: [u8]) -> Bool { @writer.knows_end_of(committed) }

// Whether the text has gained just this word, and all of it is settled.
pub spec fn Draft.has_written(self, word: Str, committed: [u8], before: Draft) -> Bool {
  adds_word(before.text(), committed + @text(), word) and @settled().text == @text()
}

// All that `add` does.
spec fn Draft.is_with_token(self, token: Token, committed: [u8], before: Draft) -> Bool {
  if not @is_open { return false }
  if before.is_open {
    last = before.phrases.size - 1
    return last >= 0
      and committed.is_empty()
      and identical(@writer, before.writer)
      and @phrases == before.phrases[..last] + [before.phrases[last] + [token]]
  }

  if committed.is_empty()
      and identical(@writer, before.writer)
      and @phrases == before.phrases + [[token]] {
    return true
  }

  first = before.phrases.first() else return false
  oldest = before.writer.phrase(first)
  committed == oldest.text
    and identical(@writer, oldest.writer)
    and @phrases == before.phrases[1..] + [[token]]
}

proof fn added_again(a: Draft, first: [u8], b: Draft, second: [u8], c: Draft) {
  require b.has_committed(first, a), c.has_committed(second, b), c.only_adds(second, b)
  claim c.has_committed(first + second, a)
  claim if b.only_adds(first, a) { c.only_adds(first + second, a) }

  writer.carries_on_again(a.writer, first, b.writer, second, c.writer)
  if b.only_adds(first, a) {
    writer.continues_after(first, b.settled(), c.settled().after(second))
  }
}

proof fn token_added(before: Draft, token: Token, committed: [u8], after: Draft) {
  require after.is_with_token(token, committed, before)
  claim after.only_adds(committed, before)

  ended = before.writer.phrases(
    before.phrases[..before.phrases.size - if before.is_open { 1 } else { 0 }]
  )
  tokens = after.phrases[after.phrases.size - 1]
  if not before.is_open and before.phrases.size > 0 {
    writer.first_phrase_comes_first(before.writer, before.phrases)
  }

  old_tokens = ended.writer.tokens(tokens[..tokens.size - 1])
  writer.token_continues(ended.writer, tokens)
  writer.continues_after(ended.text, old_tokens, ended.writer.tokens(tokens))
  prove after.settled().after(committed).text == ended.writer.tokens(tokens).after(ended.text).text
}

pub proof fn phrase_ended(draft: Draft) {
  claim draft.writer.phrases(draft.phrases).continues(draft.settled())
}

pub proof fn still_follows(earlier: [u8], before: Draft, committed: [u8], after: Draft) {
  require before.follows(earlier), after.has_committed(committed, before)
  claim after.follows(earlier + committed)
  claim if after.only_adds(committed, before) {
    after.settled().after(earlier + committed).continues(before.settled().after(earlier))
  }
}

pub proof fn ends_at_pause(committed: [u8], draft: Draft) {
  require draft.follows(committed), not draft.is_open
  claim draft.settled().writer.knows_end_of(committed + draft.settled().text)
  claim draft.settled().writer.is_between_phrases()

  writer.phrases_carry_on(draft.writer, draft.phrases)
}

proof fn literal_added(before: Draft, token: Token, committed: [u8], after: Draft) {
  require after.is_with_token(token, committed, before)
  claim if token is :literal(word) { after.has_written(word, committed, before) }

  if token is :literal(word) {
    ended = before.writer.phrases(
      before.phrases[..before.phrases.size - if before.is_open { 1 } else { 0 }]
    )
    tokens = after.phrases[after.phrases.size - 1]
    earlier = after.phrases[..after.phrases.size - 1]
    if not before.is_open and before.phrases.size > 0 {
      writer.first_phrase_comes_first(before.writer, before.phrases)
    }

    prove committed + after.writer.phrases(earlier).text == ended.text
    prove identical(after.writer.phrases(earlier).writer, ended.writer)
    writer.empty_phrase_is_blank(ended.writer)
    old_text = ended.writer.phrase(tokens[..tokens.size - 1]).text
    prove before.text() == ended.text + old_text
    prove committed + after.text() == ended.text + ended.writer.phrase(tokens).text
    writer.literal_adds_word(ended.writer, tokens, word)
    writer.adds_word_after(ended.text, old_text, ended.writer.phrase(tokens).text, word)
  }
}
