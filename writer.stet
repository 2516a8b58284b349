// Turns tokens into text, with the right spaces and capitals.
part proofs/writer

import unicode
import ./items { Item, said_for }
import ./late_units
import ./proofs/english
import ./runs { items_in }
import ./spelling
import ./terms { TermTable }
import ./tokens {
  Case, Effect, Mark, Spacing, Token, as_word, as_words, plain_words, word_at, words_in,
}

// These can stand between the digits of one number, as in 1,000, 1.5 and 1:30.
const separators = ascii_set(",.:")

// What the text ends with, apart from any separators.
type Ending = digit | digit_before_pause | other

type Mode = words | spelling | spelling_in_capitals

// What earlier text means for the text that follows. A space is only written together with what
// comes after it, and a run's last number only once it's known whether a unit follows. So nothing
// that was written ever has to be taken back.
pub type Writer {
  // Shared, since each look at the tail copies the writer.
  terms: Frozen<TermTable>,
  joins_next: Bool = true,
  starts_sentence: Bool = true,
  next_case: Case? = none,
  // The last command that set a case was a "no caps" in spelling mode, and so ends with that mode.
  case_ends_with_spelling: Bool = false,
  ending: Ending = :other,
  mode: Mode = :words,
  // The last thing written was spelled, so the next letter joins it.
  follows_letter: Bool = false,
  // The last thing written was a term such as "Inc.", whose period can end the sentence too.
  follows_abbreviation: Bool = false,
  // The last items, which aren't written yet since a unit could change them.
  held: List<Item> = [],
}
  claim every method { identical(@terms, old @terms) }

pub fn Writer.new(take terms: TermTable) -> Writer { Writer { terms: Frozen.of(terms) } }

// Returns the text that the phrase adds. It begins by ending the phrase before, and may hold back a
// number of its own.
pub fn Writer.write_phrase(edit self, phrase: [Token]) -> Text {
  // proofs/writer.stet follows this function step by step, so change the two together.
  spec written = (old self).phrase(phrase)
  claim result == written.text and identical(self, written.writer)
  claim carries_on(old self, result, self) by { phrase_continues(old self, phrase) }

  size = @unit_size(phrase)
  ending = @end_phrase(phrase[..size], phrase[size..@heeded_size(phrase)])
  rest = @write_tokens(phrase[size..])
  if ending.is_empty() { rest } else { ending + rest }
}

// How many of the phrase's first tokens are a unit for the number that's held.
fn Writer.unit_size(self, phrase: [Token]) -> Size {
  claim result == @unit_tokens(phrase)

  if @held.is_empty() { 0 } else { late_units.unit_size(word_at(phrase, 0), word_at(phrase, 1)) }
}

// How many of the phrase's first tokens have a say in how that number is written. After "between",
// the plain words that follow its unit do too.
fn Writer.heeded_size(self, phrase: [Token]) -> Size {
  claim result == @heeded_tokens(phrase)

  size = @unit_size(phrase)
  if size == 0 or not @held.any(late_units.follows_between) { return size }
  phrase.find_where(token => token is not :word(_)) else phrase.size
}

// Whether the phrase begins with a unit for the number that's held, or still could.
pub fn Writer.waits_for(self, phrase: [Token], may_grow: Bool) -> Bool {
  claim if not result { @unit_tokens(phrase) == 0 }
  claim if not result and may_grow and not phrase.is_empty() {
    not english.may_become_unit(as_words(phrase))
  }

  @unit_size(phrase) > 0
    or (may_grow and phrase.size == 1 and late_units.is_half_said(word_at(phrase, 0)))
}

// Writes what's held, along with any unit, and leaves the words that follow that. Its digits count
// as being before the pause.
pub fn Writer.end_phrase(edit self, unit: [Token], following: [Token] = []) -> Text {
  spec written = (old self).ended(unit, following)
  claim result == written.text and identical(self, written.writer)
  claim @is_between_phrases()
  claim carries_on(old self, result, self)

  words = words_in(unit)
  text = if words.is_empty() { @write_held() } else { @write_with_unit(words, words_in(following)) }
  if @ending == :digit { @ending = :digit_before_pause }
  text
}

fn Writer.write_held(edit self) -> Text {
  claim shows_items(result, old @held, old @terms.value) and @held.is_empty()
  claim if (old @held).is_empty() { result == "" and identical(self, old self) }
  claim carries_on(old self, result, self)

  if @held.is_empty() { "" } else { @write_items(replace(edit @held, []), open: 0) }
}

// The last item reaches across the pause, so no term takes it.
fn Writer.write_with_unit(edit self, unit: [Text], following: [Text]) -> Text {
  proved require not unit.is_empty()
  claim shows_joined(result, late_units.join(old @held, unit, following), old @terms.value)
    and @held.is_empty()
  claim carries_on(old self, result, self)

  joined = late_units.join(@held, unit, following)
  last = joined[joined.size - 1]
  text = @write_items(joined[..joined.size - 1], open: 0)
  figure = @write_item(last)
  prove (text.bytes + figure)[..text.size] == text and (text.bytes + figure)[text.size..] == figure
  text + figure
}

fn Writer.write_tokens(edit self, phrase: [Token]) -> Text {
  proved require @held.is_empty()

  spec written = (old self).tokens(phrase).with_run()
  claim result == written.text and identical(self, written.writer)

  // Numbers and terms are only looked for in a run. So none can take in a literal word, or a word
  // from another phrase.
  var text = "", start = 0
  for at, token in phrase {
    invariant text == (old self).tokens(phrase[..at]).text
    invariant identical(self, (old self).tokens(phrase[..at]).writer) and @held.is_empty()
    invariant 0 <= start <= at and phrase[start..at] == (old self).tokens(phrase[..at]).run

    if @joins_run(token) { continue }

    spec before = (old self).tokens(phrase[..at])
    text.add(@write_run(phrase[start..at]))
    prove text == before.with_run().text and identical(self, before.with_run().writer)
    text.add(@write_held())
    prove text == before.flushed().text and identical(self, before.flushed().writer)
    text.add(@write_token(token))
    start = at + 1
  }

  spec all = (old self).tokens(phrase)
  prove identical(self, all.writer) and phrase[start..] == all.run and text == all.text
  text.add(@write_run(phrase[start..]))
  prove all.writer.preview_run(phrase[start..]) returns _
  text
}

// Whether the token is a plain word, or a command that a term may take.
fn Writer.joins_run(self, token: Token) -> Bool {
  // What's outside the last run is settled, so this limits what a later word can change.
  claim if result {
    token is :word(_) or (token is :command(command) and @terms.value.mentions(command.said))
  }

  token is :word(_)
    or (token is :command(command) and @mode == :words and @terms.value.could_take(command.said))
}

fn Writer.write_token(edit self, token: Token) -> Text {
  claim if token is :literal(word) { shows_word(result, word) }
  claim identical(@held, old @held)
  claim carries_on(old self, result, self)

  match token {
    :word(word) | :literal(word) => return @write_word(word, needs_capital: false)
    :command(command) => return @obey(command.effect)
    :start_spelling => @set_mode(:spelling)
    :stop_spelling => @set_mode(:words)
  }

  ""
}

fn Writer.write_run(edit self, run: [Token]) -> Text {
  proved require @held.is_empty()
  claim if run.is_empty() { result == "" and @held.is_empty() }
  claim if old @mode == :words { @shows_or_holds(result, items_in(run)) } else { @held.is_empty() }
  claim carries_on(old self, result, self)

  if @mode == :words {
    found = items_in(run)
    return @write_items(found, open: late_units.open_count(found))
  }

  var text = ""
  for piece in spelling.pieces(words_in(run)) {
    match piece {
      :letters(letters) => text.add(@write_letters(letters))
      :symbol(symbol) => text.add(@place(symbol, :joining))
      :word(word) => text.add(@write_word(word, needs_capital: false))
    }
  }

  text
}

// Writes each term in place of the items that it takes. Holds back the last `open` items, and the
// rest of a term that takes one of them.
fn Writer.write_items(edit self, items: [Item], open: Size) -> Text {
  proved require open <= items.size
  claim @shows_or_holds(result, items)
  claim if open == 0 { @held.is_empty() }
  claim @held.size == open
    or (@terms.value.longest(@held) is some((size, _)) and size > @held.size - open)
  claim carries_on(old self, result, self)

  var text = "", at = 0
  while at < items.size - open {
    invariant identical(@terms, old @terms) and carries_on(old self, text, self)

    spec before = text
    spec start = at
    if @terms.value.longest(items[at..]) is some((size, written)) {
      if at + size > items.size - open { break }
      text.add(@write_word(written, needs_capital: false))
      @follows_abbreviation = written.ends_with(".")
      at += size
    } else {
      text.add(@write_item(items[at]))
      at += 1
    }

    prove text.bytes[..before.size] == before
    prove shows_item_or_term(text.bytes[before.size..], items[start..at], old @terms.value)
  }

  @held = items[at..]
  text
}

fn Writer.write_item(edit self, item: Item) -> Text {
  claim shows_item(result, item)
  claim carries_on(old self, result, self)

  match item {
    :word(word) => @write_word(word, is_pronoun_i(word))
    :number(number) => @write_words(number.written)
    :command(command) => @obey(command.effect)
  }
}

fn Writer.write_words(edit self, words: [Text]) -> Text {
  claim shows_words(result, words)
  claim carries_on(old self, result, self)

  var text = ""
  for word in words {
    spec before = text
    text.add(@write_word(word, needs_capital: false))
    prove text.bytes[..before.size] == before and shows_word(text.bytes[before.size..], word)
  }

  text
}

fn Writer.obey(edit self, effect: Effect) -> Text {
  claim shows_effect(result, effect)
  claim carries_on(old self, result, self)

  match effect {
    :mark(mark) => return @write_mark(mark)
    :next_case(case) => @set_case(case)
    :no_space => @joins_next = true
  }

  ""
}

fn Writer.set_mode(edit self, mode: Mode) {
  if mode == :words and @case_ends_with_spelling { @next_case = none }
  @mode = if mode == :spelling and @next_case == :upper { :spelling_in_capitals } else { mode }
  @follows_letter = false
}

// In spelling mode, capitals last until they're turned off.
fn Writer.set_case(edit self, case: Case) {
  @next_case = case
  @case_ends_with_spelling = case == :lower and @mode != :words
  if @mode == :words { return }
  if case == :upper { @mode = :spelling_in_capitals }
  if case == :lower { @mode = :spelling }
}

// Spelling is for getting text exactly right, so a sentence's first letter is only a capital if the
// speaker asks for one.
fn Writer.write_letters(edit self, letters: Str) -> Text {
  claim carries_on(old self, result, self)

  is_capital = @next_case == :capitalized or @mode == :spelling_in_capitals
  @next_case = none
  @starts_sentence = false

  spacing: Spacing = if @follows_letter { :closing } else { :apart }
  text = @place(if is_capital { unicode.upper(letters) } else { letters }, spacing)
  @follows_letter = true
  text
}

fn Writer.write_word(edit self, word: Str, needs_capital: Bool) -> Text {
  claim shows_word(result, word)
  claim carries_on(old self, result, self)

  // A word that came with capitals of its own, such as "iPhone", keeps them as they are.
  gets_capital = (needs_capital or @starts_sentence) and word == unicode.lower(word)
  var case = @next_case else if gets_capital { some(Case.capitalized) } else { none }
  if @mode == :spelling_in_capitals { case = :upper }
  @next_case = none
  @starts_sentence = false
  @place(if case is some(chosen) { in_case(word, chosen) } else { word }, :apart)
}

fn Writer.write_mark(edit self, mark: Mark) -> Text {
  if mark.ends_sentence { @starts_sentence = true }
  if @follows_abbreviation and mark.text == "." {
    return @place("", if mark.spacing.joins_next { :joining } else { :closing })
  }

  @place(mark.text, mark.spacing)
}

// Returns the text, after a space if it needs one.
fn Writer.place(edit self, text: Str, spacing: Spacing) -> Text {
  claim result == text or result == " " + text
  claim carries_on(old self, result, self)

  core = text.trim_chars(separators).bytes
  proof trimming_keeps_ends(text)

  // Digits are kept apart across a long pause, even if a command asks to join them.
  would_merge = @ending == :digit_before_pause and core.first() is some(first) and first.is_digit()
  is_joined = (@joins_next or spacing.joins_previous) and not would_merge

  @joins_next = spacing.joins_next
  @follows_letter = false
  @follows_abbreviation = false
  if core.last() is some(last) {
    @ending = if last.is_digit() { :digit } else { :other }
  }

  if is_joined { text } else { " " + text }
}

fn is_pronoun_i(word: Str) -> Bool {
  word == "i" or word.starts_with("i'") or word.starts_with("i’")
}

fn in_case(word: Str, case: Case) -> Text {
  claim is_in_some_case(result, word)

  match case {
    :capitalized => capitalized(word)
    :upper => unicode.upper(word)
    :lower => unicode.lower(word)
  }
}

fn capitalized(word: Str) -> Text {
  claim if word.is_empty() { result == "" } else { is_capitalized(result, word) }

  var rest = word
  first = rest.next_char() else return ""
  "{unicode.title_char(first)}{rest}"
}
