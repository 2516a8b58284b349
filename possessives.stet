// Reads numbers whose last word has 's, as in "twenty twenty six's".
import ./amounts
import ./cardinals { is_numeral, multiplier }
import ./figures { are_read_from }
import ./items { Item }
import ./numbers { Number }
import ./times

// Adds to `figures.read_numbers`, which would leave "twenty six's" as "20 six's". Use this for any
// words that may have 's.
pub fn read_with_endings(spoken: [Text]) -> List<Item> {
  claim accounts_for(result, spoken)
  claim if spoken.is_empty() { result.is_empty() }

  // An ending closes its number, so the words after it are read on their own.
  var found = List<Item>(), start = 0
  while start < spoken.size {
    decreases spoken.size - start
    invariant 0 <= start <= spoken.size and accounts_for(found, spoken[..start])
    invariant start == 0 or start == spoken.size or is_possessive(spoken[start - 1])

    end = end_of_stretch(spoken, start)
    read = with_ending(spoken[start..end]) else figures.read_numbers(spoken[start..end])
    proof more_items(found + read, found.size, spoken[..end], start)

    // Most speech has no 's, and adding its items to an empty list would copy them.
    if found.is_empty() { found = read } else { found.append(read) }
    start = end
  }

  found
}

// Returns the position after the next word that has 's, or else after the last word.
fn end_of_stretch(spoken: [Text], start: Size) -> Size {
  proved require start < spoken.size
  claim start < result <= spoken.size
  claim result == spoken.size or is_possessive(spoken[result - 1])

  for end in start + 1..spoken.size {
    if split(spoken[end - 1]) is not none { return end }
  }

  spoken.size
}

// Returns the word without its 's, and the 's as it came.
pub fn split(word: Str) -> (Str, Str)? {
  claim if result is some((stem, ending)) {
    is_ending(ending) and word == stem.bytes + ending.bytes
  }

  before_s = try (word.strip_suffix("s") else word.strip_suffix("S"))
  stem = try (before_s.strip_suffix("'") else before_s.strip_suffix("’"))
  (stem, word[stem.size..])
}

// Whether a number can end with this word. A unit doesn't count, as in "one dollar's worth".
fn is_number_word(word: Str) -> Bool {
  last = word.cut('-').1 else word
  is_numeral(last)
    or multiplier(last) is not none
    or amounts.is_ordinal(last)
    or times.is_decade(last)
    or last is "oh" | "half" | "quarter" | "quarters" | "thirds"
}

// Reads words whose last has 's. Returns none unless that word ends a number of several words, or
// is one such as "twenty-six's".
fn with_ending(spoken: [Text]) -> List<Item>? {
  claim if result is some(found) { has_ending(found, spoken) }

  (stem, ending) = try split(try spoken.last())
  if not is_number_word(stem.lower_ascii()) { return none }

  words = spoken[..spoken.size - 1] + [stem]
  var found = figures.read_numbers(words)
  some(:number(Number { said, written, .. })) = found.pop() else return none
  if said is [word] and not word.has('-') { return none }

  // A word that stays a word is written as it came.
  ends_with_figure = written.size == 1 and written != said
  shown = if ends_with_figure { ending.lower_ascii() } else { ending }
  found.push(:number(Number { said: on_last(said, ending), written: on_last(written, shown) }))
  found
}

fn on_last(take words: List<Text>, ending: Str) -> List<Text> {
  claim if is_ending(ending) and not (old words).is_empty() { gains_ending(old words, result) }

  if edit words.last() is some(last) { last.add(ending) }
  words
}

// Whether the items stand for these words in their order. Words are only read apart after a 's.
spec fn accounts_for(found: [Item], spoken: [Text]) -> Bool {
  decreases spoken.size

  if spoken.is_empty() { return found.is_empty() }
  any start in 0..spoken.size {
    any cut in 0..found.size + 1 {
      (are_read_from(found[cut..], spoken[start..]) or has_ending(found[cut..], spoken[start..]))
        and (start == 0 or is_possessive(spoken[start - 1]))
        and accounts_for(found[..cut], spoken[..start])
    }
  }
}

proof fn more_items(found: [Item], cut: Int, spoken: [Text], start: Int) {
  require 0 <= cut <= found.size, 0 <= start < spoken.size
  require are_read_from(found[cut..], spoken[start..]) or has_ending(found[cut..], spoken[start..])
  require start == 0 or is_possessive(spoken[start - 1])
  require accounts_for(found[..cut], spoken[..start])
  claim accounts_for(found, spoken)
}

spec fn is_ending(text: [u8]) -> Bool {
  text == "'s" or text == "’s" or text == "'S" or text == "’S"
}

spec fn is_possessive(word: [u8]) -> Bool {
  any cut in 0..word.size { is_ending(word[cut..]) }
}

// Whether these are the items that the words have without their last 's, but with it back on the
// end of the last number.
spec fn has_ending(found: [Item], spoken: [Text]) -> Bool {
  opaque

  some(:number(number)) = found.last() else return false
  any words: List<Text> {
    any plain: List<Item> {
      gains_ending(words, spoken)
        and are_read_from(plain, words)
        and plain.last() is some(:number(bare))
        and plain[..plain.size - 1] == found[..found.size - 1]
        and gains_ending(bare.said, number.said)
        and gains_ending(bare.written, number.written)
    }
  }
}

// Whether the words are the same, but for a 's on the last.
spec fn gains_ending(before: [Text], after: [Text]) -> Bool {
  stem = before.last() else return false
  word = after.last() else return false
  after[..after.size - 1] == before[..before.size - 1]
    and word.starts_with(stem)
    and is_ending(word.bytes[stem.size..])
}
