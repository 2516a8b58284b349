// Replaces number words with figures.
import ./amounts
import ./cardinals { is_numeral, is_scale, multiplier, word_at }
import ./hyphens { Part }
import ./items { Item }
import ./numbers { Figure, Number, Place }
import ./proofs/english
import ./ranges { Range }
import ./times { After }

// Returns the words, with one item in place of each number. They have to come from one phrase. A
// word with 's is a plain word here, and possessives.stet reads those.
pub fn read_numbers(spoken: [Text]) -> List<Item> {
  claim if spoken.is_empty() { result.is_empty() }

  // No word is lost, added or moved, and each figure has the value that its words say.
  spec all = hyphens.split(spoken, splits_ordinals: true)
  claim english.are_parts_of(all, spoken)
  claim english.accounts_for(result, all, all.map(part => part.text.lower_ascii()), all.size)

  parts = hyphens.split(spoken, splits_ordinals: true)
  words = parts.map(part => part.text.lower_ascii())

  // The words from `kept_from` to `at` stay words, and aren't in `found` yet.
  var found = List<Item>(), kept_from = 0, at = 0, context = Context {}
  found.reserve(spoken.size)
  while at < words.size {
    decreases words.size - at
    invariant english.accounts_for(found, parts, words, kept_from)

    // No number starts in the middle of a word.
    if may_start_number(words[at])
        and not parts[at].follows_hyphen
        and reading_at(words, at, context) is some((figure, place)) {
      end = end_of_word(parts, figure.end)
      if not is_plain_word(at, figure, place) {
        keep_words(edit found, parts, kept_from, at)
        found.push(number(parts, at, end, figure, place))
        kept_from = end
      }

      context = context_after(words, at, figure)
      at = end
    } else {
      at += 1
    }
  }

  keep_words(edit found, parts, kept_from, parts.size)
  found
}

pub spec fn are_read_from(found: [Item], spoken: [Text]) -> Bool {
  if spoken.size > Size.max_items() { return false }
  if read_numbers(spoken) returns read { return found == read }
  false
}

// Most words start no number, and needn't be tried against each reading.
fn may_start_number(word: Str) -> Bool {
  is_numeral(word) or word is "a" | "half" | "oh" or needs_beginning(word)
}

// A lone word that stays a word, as in "no one", is quicker to write as a plain one. After
// "between" it's a number even so, since a late unit has to know its place.
fn is_plain_word(at: Size, figure: Figure, place: Place) -> Bool {
  figure.text is none and figure.end == at + 1 and place == :elsewhere
}

// A number ends with a whole word, as "hundred twenty-first" does.
fn end_of_word(parts: [Part], at: Size) -> Size {
  proved require at <= parts.size
  claim at <= result <= parts.size and english.is_between_words(parts, result)

  var end = at
  while end < parts.size and parts[end].follows_hyphen { end += 1 }
  end
}

// The number whose parts run from `start` to `end`.
fn number(parts: [Part], start: Size, end: Size, figure: Figure, place: Place) -> Item {
  spec words = parts.map(part => part.text.lower_ascii())
  proved require figure.is_said_by(words, start) and figure.end <= end <= parts.size
  proved require english.is_between_words(parts, end)
  claim english.stands_for(result, parts, words, start, end)

  said = as_spoken(parts, start, end)
  written = if figure.text is some(text) {
    [text] + as_spoken(parts, figure.end - figure.kept_words, end)
  } else {
    said
  }

  :number(Number { said, written, kind: figure.kind, place })
}

// Adds the parts from `start` to `end` as plain words.
fn keep_words(edit found: List<Item>, parts: [Part], start: Size, end: Size) {
  proved require start <= end <= parts.size and english.is_between_words(parts, end)

  spec words = parts.map(part => part.text.lower_ascii())
  claim if english.accounts_for(old found, parts, words, start) {
    english.accounts_for(found, parts, words, end)
  }

  var at = start
  while at < end {
    (word, next) = word_from(parts, at)
    found.push(:word(word))
    at = next
  }
}

fn as_spoken(parts: [Part], start: Size, end: Size) -> List<Text> {
  proved require start <= end <= parts.size and english.is_between_words(parts, end)
  claim english.are_words(result, parts, start, end)

  var said = List<Text>(), at = start
  while at < end {
    (word, next) = word_from(parts, at)
    said.push(word)
    at = next
  }

  said
}

// Returns the word that starts at this part as it came, hyphen and all, and where it ends.
fn word_from(parts: [Part], at: Size) -> (Text, Size) {
  proved require at < parts.size

  if at + 1 < parts.size and parts[at + 1].follows_hyphen {
    ("{parts[at].text}-{parts[at + 1].text}", at + 2)
  } else {
    (parts[at].text, at + 1)
  }
}

// What the latest number means for the next: where it ended, if it was joined digits, and the range
// that it opened.
type Context { digits_end: Size? = none, range: Range? = none }

fn context_after(words: [Text], at: Size, figure: Figure) -> Context {
  Context {
    digits_end: if figure.kind.is_joined_digits { figure.end } else { none },
    range: ranges.opened_by(words, at, figure),
  }
}

fn comes_after(at: Size, context: Context) -> After {
  if context.digits_end == at { return :joined_digits }
  is_large_range = context.range is some(open) and open.second_at == at and open.floor > 12
  if is_large_range { :link_from_large_number } else { :other }
}

// Reads the number that starts at `at`, with the say that the words around it have.
fn reading_at(words: [Text], at: Size, context: Context) -> (Figure, Place)? {
  claim if result is some((found, _)) { found.is_said_by(words, at) }

  place: Place = if ranges.follows_between(words, at) { :after_between } else { :elsewhere }
  if (context.range?.second(words, at) else without_beginning(words, at)) is some(figure) {
    return (figure, place)
  }

  after = comes_after(at, context)
  figure = try first_reading(words, at, after)
  if is_pronoun_one(words, at, figure.end) { return (Figure { ..figure, text: none }, place) }
  if fraction_of_scale(words, figure.end) is some(end) { return (Figure.in_words(end), place) }

  // "Between five hundred and one thousand" needs its "and", so it isn't about 501,000.
  if place == :after_between and ranges.find_link(words, at, figure.end) is some(link) {
    if word_at(words, figure.end) != "and" {
      return (try first_reading(words[..link], at, after), :cut_after_between)
    }

    // Either "and" could be the range's, as in "and then" or "and about a million".
    if not starts_number(words, figure.end + 1) { return (Figure.in_words(figure.end), place) }
  }

  (figure, place)
}

// A figure for the rest of "point five", "hundred and fifty" or "half a million" would pass for the
// whole number. A "point" or a scale word on its own is a plain word.
fn without_beginning(words: [Text], at: Size) -> Figure? {
  claim if result is some(found) { found.is_said_by(words, at) }

  if word_at(words, at) == "half"
      and word_at(words, at + 1) == "a"
      and multiplier(word_at(words, at + 2)) is not none {
    return Figure.in_words(end_of_number_words(words, at + 2))
  }

  if not needs_beginning(word_at(words, at)) { return none }
  end = end_of_number_words(words, at)
  if end > at + 1 { Figure.in_words(end) } else { none }
}

fn starts_number(words: [Text], at: Size) -> Bool {
  first_reading(words, at, :other) is some(figure) and not is_pronoun_one(words, at, figure.end)
}

// An amount comes last, since it would take just the first part of any of the others. A year
// would do the same to digits, as in "nineteen oh five oh two".
fn first_reading(words: [Text], at: Size, after: After) -> Figure? {
  claim if result is some(found) { found.is_said_by(words, at) }

  times.time(words, at, after)
    else digit_string(words, at)
    else times.year(words, at)
    else times.decade(words, at)
    else amounts.amount(words, at)
}

// Reads digits that are said one by one, and marks those that say a year too.
fn digit_string(words: [Text], at: Size) -> Figure? {
  claim if result is some(found) { found.is_said_by(words, at) }

  figure = try amounts.digit_string(words, at)
  is_year = figure.kind == :joined_digits and times.year(words, at)?.end == figure.end
  if is_year { Figure { ..figure, kind: :year_in_digits } } else { figure }
}

// Whether this word carries a number on, and can't begin one. It's inline since every word is
// asked.
inline fn needs_beginning(word: Str) -> Bool { word == "point" or multiplier(word) is not none }

// Finds the end of the number words that come straight after the word at `at`.
fn end_of_number_words(words: [Text], at: Size) -> Size {
  require at < words.size
  claim at < result <= words.size

  for end in at + 1..words.size {
    word = words[end]
    is_link = word == "and" and multiplier(words[end - 1]) is not none
    if not (is_numeral(word) or needs_beginning(word) or word == "oh" or is_link) { return end }
  }

  words.size
}

// Finds the end of a fraction such as that in "a million and a half", which isn't 1,000,000 and a
// half. The figure that ends at `end` may have taken its first words, as in "and three quarters".
fn fraction_of_scale(words: [Text], end: Size) -> Size? {
  claim if result is some(found) { end < found <= words.size }

  at = if word_at(words, end) == "and" { end } else { end - 2 }
  follows_scale = word_at(words, at) == "and" and is_scale(word_at(words, at - 1))
  has_fraction = is_fraction(word_at(words, at + 1), word_at(words, at + 2))
  if follows_scale and has_fraction { at + 3 } else { none }
}

table is_fraction(count: Str, share: Str) -> Bool {
  "a" or "one" | "half" or "third" or "quarter" => true
  "two"        | "thirds"                       => true
  "three"      | "quarters"                     => true
  _            | _                              => false
}

// "One" is more often a pronoun than an amount, as in "no one", unless another number is near.
fn is_pronoun_one(words: [Text], at: Size, end: Size) -> Bool {
  end == at + 1 and word_at(words, at) == "one" and not [-1, 1].any(step => {
    neighbor = word_at(words, at + step)
    is_numeral(
      if neighbor is "or" | "to" | "and" { word_at(words, at + 2 * step) } else { neighbor }
    )
  })
}
