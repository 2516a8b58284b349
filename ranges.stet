// Reads ranges such as "five to ten thousand". The words can't settle whether the first number
// shares the scale, so the scale stays in words and leaves that open.
import ./amounts
import ./cardinals { Cardinal, is_scale, word_at }
import ./numbers { Figure }
import ./proofs/english
import ./units

// A range that has been read as far as its link. `floor` is its first number, rounded down.
pub data Range { floor: Int, second_at: Size }

// Returns the range that would begin with this figure, which starts at `at`.
pub fn opened_by(words: [Text], at: Size, first: Figure) -> Range? {
  link = word_at(words, first.end)
  is_link = link is "to" | "or" or (link == "and" and follows_between(words, at))
  if is_link { Range { floor: try first.floor, second_at: first.end + 1 } } else { none }
}

// Whether "between" is just before `at`, with or without a word such as "about" after it.
pub fn follows_between(words: [Text], at: Size) -> Bool {
  is_hedged = word_at(words, at - 1) is "about" | "around" | "roughly" | "approximately"
  word_at(words, if is_hedged { at - 2 } else { at - 1 }) == "between"
}

// Finds the "and" of a range after "between", whose words from `at` to `end` were read as one
// figure. Either number may have an "and" of its own, so this prefers one where the range rises.
pub fn find_link(words: [Text], at: Size, end: Size) -> Size? {
  require at <= end <= words.size
  claim if result is some(link) { at <= link < words.size and words[link] == "and" }

  for link in reverse at..end {
    if words[link] == "and" and rises_at(words, at, link) { return link }
  }

  at + try words[at..end].find_last_where(word => word == "and")
}

// Whether the words from `at` to `link` are one whole number, and a larger one follows the link.
fn rises_at(words: [Text], at: Size, link: Size) -> Bool {
  require link < words.size

  first = cardinals.whole(words[..link], at) else return false
  first.end == link and amounts.floor_at(words, link + 1) is some(second) and second > first.value
}

// Reads the range's second number, if it starts at `at` and any of its scale words can stay. A unit
// after them stays a word too.
pub fn Range.second(self, words: [Text], at: Size) -> Figure? {
  claim if result is some(found) { found.is_said_by(words, at) }

  if at != @second_at { return none }
  number = try cardinals.whole(words, at)
  if cardinals.decimals(words, number.end) is not none { return none }

  // Each scale word that's taken off the end leaves a smaller figure.
  var lead = number, shown: Cardinal? = none
  while cardinals.multiplier(word_at(words, lead.end - 1)) is some(multiplier) {
    invariant at < lead.end <= number.end and lead.value >= 0
    invariant lead == number
      or english.group_or_a(words[at..lead.end]) == lead.value
      or english.has_inner_scale(words[at..lead.end])
    invariant if shown is some(figure) {
      lead.end <= figure.end < number.end
        and figure.value >= 0
        and english.is_multiplier(words[figure.end])
        and (english.group_or_a(words[at..figure.end]) == figure.value
          or english.has_inner_scale(words[at..lead.end]))
    }

    proof english.without_multiplier(words[at..lead.end], lead.value)
    lead = Cardinal { value: lead.value / multiplier, end: lead.end - 1 }
    if lead.value > @floor { shown = lead }
  }

  if lead.value >= 1_000 or any i in at..lead.end { is_scale(words[i]) } { return none }
  prove not english.has_inner_scale(words[at..lead.end])
  figure = try shown
  text = "{figure.value}"
  end = units.skip(words, number.end)
  kept_words = end - figure.end
  if end > number.end { return Figure { text, end, kept_words } }
  Figure { text, end, kept_words, floor: number.value, kind: :bare }
}
