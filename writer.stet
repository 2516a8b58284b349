// Turns phrases of tokens into text, and holds back a number that a late unit may join.
part proofs/writer

import ./items { Item }
import ./late_units
import ./proofs/english
import ./runs { items_in }
import ./spelling
import ./substitution { shows_items }
import ./terms { TermTable }
import ./tokens { Token, as_word, as_words, plain_words, word_at, words_in }
import ./typesetter { Typesetter, shows_item, shows_word }

// A run's last number is only written once it's known whether a unit follows, so nothing that was
// written ever has to be taken back.
pub type Writer {
  // Shared, since each look at the tail copies the writer.
  terms: Frozen<TermTable>,
  typesetter: Typesetter,
  // The last items, which aren't written yet since a unit could change them.
  held: List<Item> = [],
}
  claim every method { identical(@terms, old @terms) }

pub fn Writer.new(take terms: TermTable) -> Writer {
  Writer { terms: Frozen.of(terms), typesetter: Typesetter.new() }
}

// Returns the text that the phrase adds. It begins by ending the phrase before, and may hold back a
// number of its own.
pub fn Writer.write_phrase(edit self, phrase: [Token]) -> Text {
  // proofs/writer.stet follows this function step by step, so change the two together.
  spec written = (old self).phrase(phrase)
  claim result == written.text and identical(self, written.writer)
  claim carries_on(old self, result, self) by { phrase_continues(old self, phrase) }

  size = @unit_size(phrase)
  ending = @end_phrase(phrase[..size], phrase[size..@heeded_size(phrase)])
  rest = @write_tokens(phrase[size..])

  // Usually no number was held, and adding the rest to an empty text would copy it.
  if ending.is_empty() { rest } else { ending + rest }
}

// How many of the phrase's first tokens are a unit for the number that's held.
fn Writer.unit_size(self, phrase: [Token]) -> Size {
  claim result == @unit_tokens(phrase)

  if @held.is_empty() { 0 } else { late_units.unit_size(word_at(phrase, 0), word_at(phrase, 1)) }
}

// How many of the phrase's first tokens have a say in how that number is written. After "between",
// the plain words that follow its unit do too.
fn Writer.heeded_size(self, phrase: [Token]) -> Size {
  claim result == @heeded_tokens(phrase)

  size = @unit_size(phrase)
  if size == 0 or not @held.any(late_units.follows_between) { return size }
  phrase.find_where(token => token is not :word(_)) else phrase.size
}

// Whether the phrase begins with a unit for the number that's held, or still could.
pub fn Writer.waits_for(self, phrase: [Token], may_grow: Bool) -> Bool {
  claim if not result { @unit_tokens(phrase) == 0 }
  claim if not result and may_grow and not phrase.is_empty() {
    not english.may_become_unit(as_words(phrase))
  }

  @unit_size(phrase) > 0
    or (may_grow and phrase.size == 1 and late_units.is_half_said(word_at(phrase, 0)))
}

// Writes what's held, along with any unit, and leaves the words that follow that. Its digits count
// as being before the pause.
pub fn Writer.end_phrase(edit self, unit: [Token], following: [Token] = []) -> Text {
  spec written = (old self).ended(unit, following)
  claim result == written.text and identical(self, written.writer)
  claim @is_between_phrases()
  claim carries_on(old self, result, self)

  words = words_in(unit)
  text = if words.is_empty() { @write_held() } else { @write_with_unit(words, words_in(following)) }
  @typesetter.pause()
  text
}

fn Writer.write_held(edit self) -> Text {
  claim shows_items(result, old @held, old @terms.value) and @held.is_empty()
  claim if (old @held).is_empty() { result == "" and identical(self, old self) }
  claim carries_on(old self, result, self)

  if @held.is_empty() { "" } else { @write_all(replace(edit @held, [])) }
}

// The last item reaches across the pause, so no term takes it.
fn Writer.write_with_unit(edit self, unit: [Text], following: [Text]) -> Text {
  proved require not unit.is_empty()
  claim shows_joined(result, late_units.join(old @held, unit, following), old @terms.value)
    and @held.is_empty()
  claim carries_on(old self, result, self)

  joined = late_units.join(replace(edit @held, []), unit, following)
  last = joined[joined.size - 1]
  text = @write_all(joined[..joined.size - 1])
  figure = @typesetter.write_item(last)
  prove (text.bytes + figure)[..text.size] == text and (text.bytes + figure)[text.size..] == figure
  text + figure
}

fn Writer.write_all(edit self, items: [Item]) -> Text {
  claim shows_items(result, items, @terms.value) and identical(@held, old @held)
  claim carries_on(old self, result, self)

  substitution.write(edit @typesetter, @terms.value, items, open: 0).0
}

fn Writer.write_tokens(edit self, phrase: [Token]) -> Text {
  proved require @held.is_empty()

  spec written = (old self).tokens(phrase).with_run()
  claim result == written.text and identical(self, written.writer)

  // Numbers and terms are only looked for in a run. So none can take in a literal word, or a word
  // from another phrase.
  var text = "", start = 0
  for at, token in phrase {
    invariant text == (old self).tokens(phrase[..at]).text
    invariant identical(self, (old self).tokens(phrase[..at]).writer) and @held.is_empty()
    invariant 0 <= start <= at and phrase[start..at] == (old self).tokens(phrase[..at]).run

    if @joins_run(token) { continue }

    spec before = (old self).tokens(phrase[..at])
    text.add(@write_run(phrase[start..at]))
    prove text == before.with_run().text and identical(self, before.with_run().writer)
    text.add(@write_held())
    prove text == before.flushed().text and identical(self, before.flushed().writer)
    text.add(@typesetter.write_token(token))
    start = at + 1
  }

  spec all = (old self).tokens(phrase)
  prove identical(self, all.writer) and phrase[start..] == all.run and text == all.text
  text.add(@write_run(phrase[start..]))
  prove all.writer.preview_run(phrase[start..]) returns _
  text
}

// Whether the token is a plain word, or a command that a term may take.
fn Writer.joins_run(self, token: Token) -> Bool {
  // What's outside the last run is settled, so this limits what a later word can change.
  claim if result {
    token is :word(_) or (token is :command(command) and @terms.value.mentions(command.said))
  }

  token is :word(_)
    or (token is :command(command)
      and not @typesetter.is_spelling()
      and @terms.value.could_take(command.said))
}

// Holds back the last items if a unit could change them.
fn Writer.write_run(edit self, run: [Token]) -> Text {
  proved require @held.is_empty()
  claim if run.is_empty() { result == "" and @held.is_empty() }
  claim if (old @typesetter).is_spelling() {
    @held.is_empty()
  } else {
    @shows_or_holds(result, items_in(run))
  }

  // It holds no more than a unit could change, and the rest of a term that takes some of that.
  claim if not (old @typesetter).is_spelling() {
    least = late_units.open_count(items_in(run))
    @held.size == least
      or (@terms.value.longest(@held) is some((size, _)) and size > @held.size - least)
  }

  claim carries_on(old self, result, self)

  if run.is_empty() { return "" }  // This saves time where one command follows another.
  if @typesetter.is_spelling() {
    return @typesetter.write_spelled(spelling.pieces(words_in(run)))
  }

  found = items_in(run)
  open = late_units.open_count(found)
  (text, count) = substitution.write(edit @typesetter, @terms.value, found, open)
  @held = found[count..]
  text
}
