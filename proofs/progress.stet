// How much of a text is settled, and how that can change as words are heard.
import ../tokens { Token, as_word, as_words }
import ../writer { Written }
import ./english { late_unit, may_become_unit }

pub spec data Progress {
  // The text that only a delete can change. That's all but the run at the end of an open phrase,
  // and a number that's held while a unit may yet follow it, or how the unit joins is undecided.
  settled: Written,
  // The same, with that number written as it is if no unit follows.
  unjoined: Written,
  // Whether the open phrase could still begin with a unit.
  awaits_unit: Bool,
  // The words that have been heard since the last long pause.
  opening: [[u8]],
  // The next word is a literal, and so no part of a unit.
  expects_literal: Bool = false,
}

// The progress of some phrases that have ended, and the tokens that follow them.
pub spec fn of(ended: Written, current: [Token]) -> Progress {
  unjoined = ended.then(ended.writer.begun(current))
  opening = as_words(current)
  awaits_unit = may_become_unit(opening)
  settled = if awaits_unit or ended.writer.is_undecided(current) { ended } else { unjoined }
  Progress { settled, unjoined, awaits_unit, opening }
}

// The same, with earlier text in front of it.
pub spec fn Progress.after(self, earlier: [u8]) -> Progress {
  Progress { ..self, settled: @settled.after(earlier), unjoined: @unjoined.after(earlier) }
}

// Whether this has all that was settled before these words. Unless they put a unit straight after a
// long pause, a number that was held is settled as it stood, or else is still waiting.
pub spec fn Progress.goes_on_from(self, before: Progress, words: [[u8]]) -> Bool {
  opaque

  all = before.opening + words
  if not @settled.continues(before.settled) { return false }
  if not before.awaits_unit or (late_unit(all) > 0 and not before.expects_literal) { return true }
  if @settled.continues(before.unjoined) { return true }

  @awaits_unit
    and @unjoined.continues(before.unjoined)
    and (@expects_literal or (@opening == all and not before.expects_literal))
}

pub proof fn stays(same: Progress) { claim same.goes_on_from(same, []) }

pub proof fn goes_on_twice(a: Progress, first: [[u8]], b: Progress, second: [[u8]], c: Progress) {
  require b.goes_on_from(a, first), c.goes_on_from(b, second)
  claim c.goes_on_from(a, first + second)
}

pub proof fn goes_on_after(earlier: [u8], a: Progress, words: [[u8]], b: Progress) {
  require b.goes_on_from(a, words)
  claim b.after(earlier).goes_on_from(a.after(earlier), words)
}

pub proof fn of_more_text(earlier: [u8], ended: Written, current: [Token]) {
  claim identical(of(ended, current).after(earlier), of(ended.after(earlier), current))
}

pub proof fn unjoined_continues(ended: Written, current: [Token]) {
  spec now = of(ended, current)
  claim now.unjoined.continues(ended) and now.unjoined.continues(now.settled)

  writer.begun_carries_on(ended.writer, current)
}

pub proof fn one_more_token(ended: Written, current: [Token], token: Token) {
  spec before = of(ended, current)
  spec after = of(ended, current + [token])
  claim after.goes_on_from(before, [as_word(token)])

  tokens = current + [token]
  prove tokens[..tokens.size - 1] == current
  prove after.opening == before.opening + [as_word(token)]
  unjoined_continues(ended, tokens)
  if ended.writer.is_undecided(current) {
    prove not before.awaits_unit
  } else if late_unit(after.opening) != tokens.size {
    writer.begun_continues(ended.writer, tokens)
    writer.continues_after(ended.text, ended.writer.begun(current), ended.writer.begun(tokens))
    prove after.unjoined.continues(before.unjoined)
  } else {
    prove before.awaits_unit
  }

  prove if after.awaits_unit { before.awaits_unit }
  prove after.settled.continues(before.settled)
}

pub proof fn phrase_ended(ended: Written, current: [Token]) {
  spec before = of(ended, current)
  spec all = ended.then(ended.writer.phrase(current))
  claim all.continues(before.unjoined) and of(all, []).goes_on_from(before, [])

  writer.phrase_continues(ended.writer, current)
  writer.continues_after(ended.text, ended.writer.begun(current), ended.writer.phrase(current))
  unjoined_continues(ended, current)
  writer.continues_twice(before.settled, before.unjoined, all)
}
