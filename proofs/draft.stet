// What an edit does to a draft's text.
part of draft

pub spec fn Draft.text(self) -> [u8] {
  opaque

  @writer.phrases(@phrases).finished().text
}

pub spec fn Draft.term_table(self) -> TermTable { @writer.term_table() }

pub spec fn Draft.is_without_last_phrase(self, before: Draft) -> Bool {
  @phrases == before.phrases[..max(before.phrases.size - 1, 0)]
    and not @is_open
    and identical(@writer, before.writer)
}

pub spec fn Draft.has_same_writer(self, other: Draft) -> Bool { identical(@writer, other.writer) }

// The phrase that's open, which is empty after a long pause.
spec fn Draft.current(self) -> [Token] {
  if @is_open and not @phrases.is_empty() { @phrases[@phrases.size - 1] } else { [] }
}

// The phrases before that one, without a number that's held at their end.
spec fn Draft.ended(self) -> Written {
  count = if @is_open and not @phrases.is_empty() { @phrases.size - 1 } else { @phrases.size }
  @writer.phrases(@phrases[..count])
}

pub spec fn Draft.progress(self) -> Progress {
  opaque

  progress.of(@ended(), @current())
}

// Whether this draft has all that was settled before, after these words and the text that was
// committed since.
pub spec fn Draft.only_adds(self, committed: [u8], before: Draft, words: [[u8]]) -> Bool {
  @progress().after(committed).goes_on_from(before.progress(), words)
}

// Whether this draft differs only in that more of its text is committed.
spec fn Draft.is_rest_of(self, before: Draft, committed: [u8]) -> Bool {
  identical(@progress().after(committed), before.progress())
    and committed + @text() == before.text()
}

pub spec fn words_of(edits: [Edit]) -> [[u8]] {
  edits.map(change => if change is :add(token) { as_word(token) } else { "" })
}

// Whether the writer kept track of digits while it wrote this text for good.
pub spec fn Draft.has_committed(self, text: [u8], before: Draft) -> Bool {
  carries_on(before.writer, text, @writer)
}

// Whether the writer knows how the committed text ends.
pub spec fn Draft.follows(self, committed: [u8]) -> Bool { @writer.knows_end_of(committed) }

// Whether the text has gained just this word, and all of it is settled.
pub spec fn Draft.has_written(self, word: Str, committed: [u8], before: Draft) -> Bool {
  adds_word(before.text(), committed + @text(), word) and @progress().settled.text == @text()
}

// All that `push` does.
spec fn Draft.is_with_token(self, token: Token, committed: [u8], before: Draft) -> Bool {
  if not @is_open { return false }
  if before.is_open {
    last = before.phrases.size - 1
    return last >= 0
      and committed.is_empty()
      and identical(@writer, before.writer)
      and @phrases == before.phrases[..last] + [before.phrases[last] + [token]]
  }

  if committed.is_empty()
      and identical(@writer, before.writer)
      and @phrases == before.phrases + [[token]] {
    return true
  }

  first = before.phrases.first() else return false
  oldest = before.writer.phrase(first)
  committed == oldest.text
    and identical(@writer, oldest.writer)
    and @phrases == before.phrases[1..] + [[token]]
}

proof fn added_again(
  a: Draft,
  first: [u8],
  words: [[u8]],
  b: Draft,
  second: [u8],
  more: [[u8]],
  c: Draft,
) {
  require b.has_committed(first, a), c.has_committed(second, b), c.only_adds(second, b, more)
  claim c.has_committed(first + second, a)
  claim if b.only_adds(first, a, words) { c.only_adds(first + second, a, words + more) }

  writer.carries_on_again(a.writer, first, b.writer, second, c.writer)
  if b.only_adds(first, a, words) {
    progress.goes_on_after(first, b.progress(), more, c.progress().after(second))
    prove identical(c.progress().after(second).after(first), c.progress().after(first + second))
    progress.goes_on_twice(
      a.progress(),
      words,
      b.progress().after(first),
      more,
      c.progress().after(first + second),
    )
  }
}

proof fn token_pushed(before: Draft, token: Token, committed: [u8], after: Draft) {
  require after.is_with_token(token, committed, before)
  claim after.current() == before.current() + [token]
  claim identical(after.ended().after(committed), before.ended())

  if not before.is_open and before.phrases.size > 0 {
    writer.first_phrase_comes_first(before.writer, before.phrases)
  }
}

proof fn token_added(before: Draft, token: Token, committed: [u8], after: Draft) {
  require after.is_with_token(token, committed, before)
  claim after.only_adds(committed, before, [as_word(token)])

  token_pushed(before, token, committed, after)
  progress.of_more_text(committed, after.ended(), after.current())
  progress.one_more_token(before.ended(), before.current(), token)
}

proof fn released(before: Draft, committed: [u8], after: Draft) {
  require before.is_open, after.is_open, after.phrases == before.phrases, before.phrases.size > 0
  require committed == before.writer.ended([], []).text
  require identical(after.writer, before.writer.ended([], []).writer)
  require before.writer.unit_tokens(before.phrases[0]) == 0
  require if before.phrases.size == 1 { not before.progress().awaits_unit }
  claim after.is_rest_of(before, committed)

  writer.ending_early_before_all(before.writer, before.phrases)
  prove committed + after.text() == before.text()
  if before.phrases.size == 1 {
    writer.ending_early(before.writer, before.phrases[0])
  } else {
    writer.ending_early_before_all(before.writer, before.phrases[..before.phrases.size - 1])
    prove identical(after.ended().after(committed), before.ended())
    progress.of_more_text(committed, after.ended(), after.current())
  }
}

proof fn then_released(a: Draft, token: Token, first: [u8], b: Draft, second: [u8], c: Draft) {
  require b.has_committed(first, a), c.has_committed(second, b), c.is_rest_of(b, second)
  require b.only_adds(first, a, [as_word(token)])
  claim c.has_committed(first + second, a)
  claim c.only_adds(first + second, a, [as_word(token)])

  writer.carries_on_again(a.writer, first, b.writer, second, c.writer)
  prove identical(c.progress().after(first + second), b.progress().after(first))
}

proof fn phrase_ended(before: Draft, after: Draft) {
  require identical(after, Draft { ..before, is_open: false })
  claim after.only_adds([], before, [])

  if before.is_open {
    progress.phrase_ended(before.ended(), before.current())
    prove identical(
      after.ended(),
      before.ended().then(before.ended().writer.phrase(before.current())),
    )
  } else {
    progress.stays(before.progress())
  }

  prove identical(after.progress().after([]), after.progress())
}

proof fn all_committed(before: Draft, after: Draft) {
  spec all = before.writer.phrases(before.phrases).finished()

  require after.phrases.is_empty(), identical(after.writer, all.writer)

  claim after.only_adds(all.text, before, []) and after.has_committed(all.text, before)

  written = before.writer.phrases(before.phrases)
  writer.phrases_carry_on(before.writer, before.phrases)
  writer.carries_on_again(
    before.writer,
    written.text,
    written.writer,
    written.writer.ended([], []).text,
    all.writer,
  )

  prove identical(after.progress().after(all.text).settled, all)
  progress.unjoined_continues(before.ended(), before.current())
  writer.empty_phrase_is_blank(written.writer)
  if before.is_open {
    progress.phrase_ended(before.ended(), before.current())
    prove identical(written, before.ended().then(before.ended().writer.phrase(before.current())))
    prove all.continues(written)
    writer.continues_twice(before.progress().unjoined, written, all)
  } else {
    prove identical(before.progress().unjoined, all)
  }

  prove all.continues(before.progress().unjoined)
  writer.continues_twice(before.progress().settled, before.progress().unjoined, all)
}

pub proof fn still_follows(earlier: [u8], before: Draft, committed: [u8], after: Draft) {
  require before.follows(earlier), after.has_committed(committed, before)
  claim after.follows(earlier + committed)
}

pub proof fn still_adds(
  earlier: [u8],
  before: Draft,
  committed: [u8],
  words: [[u8]],
  after: Draft,
) {
  require after.only_adds(committed, before, words)
  claim after.progress()
    .after(earlier + committed)
    .goes_on_from(before.progress().after(earlier), words)

  progress.goes_on_after(earlier, before.progress(), words, after.progress().after(committed))
  prove identical(
    after.progress().after(committed).after(earlier),
    after.progress().after(earlier + committed),
  )
}

pub proof fn ends_at_pause(committed: [u8], draft: Draft) {
  require draft.follows(committed), not draft.is_open

  spec unjoined = draft.progress().unjoined
  claim draft.progress().awaits_unit and draft.progress().opening.is_empty()
  claim unjoined.text == draft.text() and unjoined.writer.is_between_phrases()
  claim unjoined.writer.knows_end_of(committed + unjoined.text)

  written = draft.writer.phrases(draft.phrases)
  writer.phrases_carry_on(draft.writer, draft.phrases)
  writer.empty_phrase_is_blank(written.writer)
  prove identical(unjoined, written.finished())
  writer.carries_on_again(
    draft.writer,
    written.text,
    written.writer,
    written.writer.ended([], []).text,
    unjoined.writer,
  )
}

proof fn literal_added(before: Draft, token: Token, committed: [u8], after: Draft) {
  require after.is_with_token(token, committed, before)
  claim if token is :literal(word) { after.has_written(word, committed, before) }

  if token is :literal(word) {
    token_pushed(before, token, committed, after)
    ended = before.ended()
    tokens = after.current()
    prove tokens[..tokens.size - 1] == before.current()
    writer.empty_phrase_is_blank(ended.writer)
    old_text = ended.writer.phrase(before.current()).finished().text
    new_text = ended.writer.phrase(tokens).finished().text
    prove before.text() == ended.text + old_text
    prove after.text() == after.ended().text + new_text
    prove committed + after.text() == ended.text + new_text
    writer.literal_adds_word(ended.writer, tokens, word)
    writer.adds_word_after(ended.text, old_text, new_text, word)
    prove not after.progress().awaits_unit
  }
}
