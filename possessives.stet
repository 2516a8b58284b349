// Reads numbers whose last word has 's, as in "twenty twenty six's".
import ./amounts
import ./cardinals { is_numeral, multiplier }
import ./figures { are_read_from }
import ./items { Item, Number }
import ./times

// Returns the words, with one item in place of each number. They have to come from one phrase.
pub fn rewrite(spoken: [Text]) -> List<Item> {
  claim accounts_for(result, spoken)
  claim if spoken.is_empty() { result.is_empty() }

  // An ending closes its number, so the words after it are read on their own.
  var found = List<Item>(), start = 0
  for at, word in spoken {
    (stem, ending) = split(word) else continue
    if not is_number_word(stem.lower_ascii()) { continue }
    found.append(
      with_ending(spoken[start..at] + [stem], ending) else figures.rewrite(spoken[start..at + 1])
    )
    start = at + 1
  }

  last = figures.rewrite(spoken[start..])
  if found.is_empty() { last } else { found + last }
}

// Returns the word without its 's, and the 's as it came.
fn split(word: Str) -> (Str, Str)? {
  for ending in ["'s", "’s", "'S", "’S"] {
    if word.strip_suffix(ending) is some(stem) { return (stem, ending) }
  }

  none
}

// Whether a number can end with this word. A unit doesn't count, as in "one dollar's worth".
fn is_number_word(word: Str) -> Bool {
  last = word.cut('-').1 else word
  is_numeral(last)
    or multiplier(last) is not none
    or amounts.is_ordinal(last)
    or times.is_decade(last)
    or last is "oh" | "half" | "quarter" | "quarters" | "thirds"
}

// Reads the words, and puts the ending on their last number. Returns none unless they end with a
// number of several words, or with one such as "twenty-six".
fn with_ending(words: [Text], ending: Str) -> List<Item>? {
  var found = figures.rewrite(words)
  some(:number(Number { said, written, .. })) = found.pop() else return none
  if said is [word] and not word.has('-') { return none }

  // A word that stays a word is written as it came.
  ends_with_figure = written.size == 1 and written != said
  shown = if ends_with_figure { ending.lower_ascii() } else { ending }
  found.push(:number(Number { said: on_last(said, ending), written: on_last(written, shown) }))
  found
}

fn on_last(take words: List<Text>, ending: Str) -> List<Text> {
  if edit words.last() is some(last) { last.add(ending) }
  words
}

// Whether the items stand for these words in their order. Words are only read apart after a 's.
spec fn accounts_for(found: [Item], spoken: [Text]) -> Bool {
  decreases spoken.size

  if spoken.is_empty() { return found.is_empty() }
  any start in 0..spoken.size {
    any cut in 0..found.size + 1 {
      (are_read_from(found[cut..], spoken[start..]) or has_ending(found[cut..], spoken[start..]))
        and (start == 0 or is_possessive(spoken[start - 1]))
        and accounts_for(found[..cut], spoken[..start])
    }
  }
}

spec fn is_possessive(word: [u8]) -> Bool {
  word.ends_with("'s") or word.ends_with("’s") or word.ends_with("'S") or word.ends_with("’S")
}

// Whether these are the items that the words have without their last 's, but with it back on the
// end of the last number.
spec fn has_ending(found: [Item], spoken: [Text]) -> Bool {
  opaque

  some(:number(number)) = found.last() else return false
  any words: List<Text> {
    any plain: List<Item> {
      gains_ending(words, spoken)
        and are_read_from(plain, words)
        and plain.last() is some(:number(bare))
        and plain[..plain.size - 1] == found[..found.size - 1]
        and gains_ending(bare.said, number.said)
        and gains_ending(bare.written, number.written)
    }
  }
}

// Whether the words are the same, but for a 's on the last.
spec fn gains_ending(before: [Text], after: [Text]) -> Bool {
  stem = before.last() else return false
  word = after.last() else return false
  after[..after.size - 1] == before[..before.size - 1]
    and (word == stem.bytes + "'s"
      or word == stem.bytes + "’s"
      or word == stem.bytes + "'S"
      or word == stem.bytes + "’S")
}
