// Sets the spaces and capitals of the text.
part proofs/typesetter

import unicode
import ./items { Item }
import ./spelling { Piece }
import ./tokens { Case, Effect, Mark, Spacing, Token }

// These can stand between the digits of one number, as in 1,000, 1.5 and 1:30.
const separators = ascii_set(",.:")

// What the text ends with, apart from any separators.
type Ending = digit | digit_before_pause | other

type Mode = words | spelling | spelling_in_capitals

// The case that a command has asked for, and that no word or letter has taken yet.
type NextCase =
  | usual
  | asked(Case)
  // A "no caps" in spelling mode may only be there to end its capitals, so it ends with that mode.
  | lower_while_spelling

// What earlier text means for the text that follows. A space is only written together with what
// comes after it, so nothing that was written ever has to be taken back.
pub type Typesetter {
  joins_next: Bool = true,
  starts_sentence: Bool = true,
  next_case: NextCase = :usual,
  ending: Ending = :other,
  mode: Mode = :words,
  // The last thing written was spelled, so the next letter joins it.
  follows_letter: Bool = false,
  // The last thing written was a term such as "Inc.", whose period can end the sentence too.
  follows_abbreviation: Bool = false,
}

pub fn Typesetter.new() -> Typesetter { Typesetter {} }

pub fn Typesetter.is_spelling(self) -> Bool { @mode != :words }

// Takes a long pause, after which no digit joins those before it.
pub fn Typesetter.pause(edit self) {
  claim identical(self, (old self).paused())

  if @ending == :digit { @ending = :digit_before_pause }
}

pub fn Typesetter.write_token(edit self, token: Token) -> Text {
  claim if token is :literal(word) { shows_word(result, word) }
  claim carries_on(old self, result, self)

  match token {
    :word(word) | :literal(word) => return @write_word(word, needs_capital: false)
    :command(command) => return @obey(command.effect)
    :start_spelling => @set_mode(:spelling)
    :stop_spelling => @set_mode(:words)
  }

  ""
}

pub fn Typesetter.write_item(edit self, item: Item) -> Text {
  claim shows_item(result, item)
  claim carries_on(old self, result, self)

  match item {
    :word(word) => @write_word(word, is_pronoun_i(word))
    :number(number) => @write_words(number.written)
    :command(command) => @obey(command.effect)
  }
}

pub fn Typesetter.write_term(edit self, written: Str) -> Text {
  claim shows_word(result, written)
  claim carries_on(old self, result, self)

  text = @write_word(written, needs_capital: false)
  @follows_abbreviation = written.ends_with(".")
  text
}

pub fn Typesetter.write_spelled(edit self, pieces: [Piece]) -> Text {
  claim if pieces.is_empty() { result == "" }
  claim carries_on(old self, result, self)

  var text = ""
  for piece in pieces {
    match piece {
      :letters(letters) => text.add(@write_letters(letters))
      :symbol(symbol) => text.add(@place(symbol, :joining))
      :word(word) => text.add(@write_word(word, needs_capital: false))
    }
  }

  text
}

fn Typesetter.write_words(edit self, words: [Text]) -> Text {
  claim shows_words(result, words)
  claim carries_on(old self, result, self)

  var text = ""
  for word in words {
    spec before = text
    text.add(@write_word(word, needs_capital: false))
    prove text.bytes[..before.size] == before and shows_word(text.bytes[before.size..], word)
  }

  text
}

fn Typesetter.obey(edit self, effect: Effect) -> Text {
  claim shows_effect(result, effect)
  claim carries_on(old self, result, self)

  match effect {
    :mark(mark) => return @write_mark(mark)
    :next_case(case) => @set_case(case)
    :no_space => @joins_next = true
  }

  ""
}

fn Typesetter.set_mode(edit self, mode: Mode) {
  if mode == :words and @next_case == :lower_while_spelling { @next_case = :usual }
  @mode = if mode == :spelling and @next_case == :asked(:upper) {
    :spelling_in_capitals
  } else {
    mode
  }

  @follows_letter = false
}

// In spelling mode, capitals last until they're turned off.
fn Typesetter.set_case(edit self, case: Case) {
  @next_case = if case == :lower and @is_spelling() { :lower_while_spelling } else { :asked(case) }
  if @mode == :words { return }
  if case == :upper { @mode = :spelling_in_capitals }
  if case == :lower { @mode = :spelling }
}

// Spelling is for getting text exactly right, so a sentence's first letter is only a capital if the
// speaker asks for one.
fn Typesetter.write_letters(edit self, letters: Str) -> Text {
  claim carries_on(old self, result, self)

  is_capital = @next_case == :asked(:capitalized) or @mode == :spelling_in_capitals
  @next_case = :usual
  @starts_sentence = false

  spacing: Spacing = if @follows_letter { :closing } else { :apart }
  text = @place(if is_capital { unicode.upper(letters) } else { letters }, spacing)
  @follows_letter = true
  text
}

fn Typesetter.write_word(edit self, word: Str, needs_capital: Bool) -> Text {
  claim shows_word(result, word)
  claim carries_on(old self, result, self)

  // A word that came with capitals of its own, such as "iPhone", keeps them as they are.
  gets_capital = (needs_capital or @starts_sentence) and word == unicode.lower(word)
  var case: Case? = match @next_case {
    :usual => if gets_capital { :capitalized } else { none }
    :asked(asked) => asked
    :lower_while_spelling => :lower
  }

  if @mode == :spelling_in_capitals { case = :upper }
  @next_case = :usual
  @starts_sentence = false
  @place(if case is some(chosen) { in_case(word, chosen) } else { word }, :apart)
}

fn Typesetter.write_mark(edit self, mark: Mark) -> Text {
  if mark.ends_sentence { @starts_sentence = true }
  if @follows_abbreviation and mark.text == "." {
    return @place("", if mark.spacing.joins_next { :joining } else { :closing })
  }

  @place(mark.text, mark.spacing)
}

// Returns the text, after a space if it needs one.
fn Typesetter.place(edit self, text: Str, spacing: Spacing) -> Text {
  claim result == text or result == " " + text
  claim carries_on(old self, result, self)

  core = text.trim_chars(separators).bytes
  proof trimming_keeps_ends(text)

  // Digits are kept apart across a long pause, even if a command asks to join them.
  would_merge = @ending == :digit_before_pause and core.first() is some(first) and first.is_digit()
  is_joined = (@joins_next or spacing.joins_previous) and not would_merge

  @joins_next = spacing.joins_next
  @follows_letter = false
  @follows_abbreviation = false
  if core.last() is some(last) {
    @ending = if last.is_digit() { :digit } else { :other }
  }

  if is_joined { text } else { " " + text }
}

fn is_pronoun_i(word: Str) -> Bool {
  word == "i" or word.starts_with("i'") or word.starts_with("i’")
}

fn in_case(word: Str, case: Case) -> Text {
  claim is_in_some_case(result, word)

  match case {
    :capitalized => capitalized(word)
    :upper => unicode.upper(word)
    :lower => unicode.lower(word)
  }
}

fn capitalized(word: Str) -> Text {
  claim if word.is_empty() { result == "" } else { is_capitalized(result, word) }

  var rest = word
  first = rest.next_char() else return ""
  "{unicode.title_char(first)}{rest}"
}
