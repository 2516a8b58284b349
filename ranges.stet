// Reads ranges such as "five to ten thousand". The words can't settle whether the first number
// shares the scale, so the scale stays in words and leaves that open.
import ./amounts { Figure }
import ./cardinals { Number, is_scale, word_at }

// A range that has been read as far as its link. `floor` is its first number, rounded down.
pub data Range { floor: Int, second_at: Size }

// Returns the range that would begin with this figure, which starts at `at`.
pub fn opened_by(words: [Text], at: Size, first: Figure) -> Range? {
  link = word_at(words, first.end)
  is_link = link is "to" | "or" or (link == "and" and word_at(words, at - 1) == "between")
  if is_link { Range { floor: try first.floor, second_at: first.end + 1 } } else { none }
}

// Reads the range's second number, if it starts at `at` and any of its scale words can stay. A unit
// isn't read, so it stays a word too.
pub fn Range.second(self, words: [Text], at: Size) -> Figure? {
  claim if result is some(found) { at < found.end <= words.size }

  if at != @second_at { return none }
  number = try cardinals.whole(words, at)
  if cardinals.decimals(words, number.end) is not none { return none }

  // Each scale word that's taken off the end leaves a smaller figure.
  var lead = number, shown: Number? = none
  while cardinals.multiplier(word_at(words, lead.end - 1)) is some(multiplier) {
    lead = Number { value: lead.value / multiplier, end: lead.end - 1 }
    if lead.value > @floor { shown = lead }
  }

  if lead.value >= 1_000 or any i in at..lead.end { is_scale(words[i]) } { return none }
  figure = try shown
  Figure {
    text: "{figure.value}",
    end: number.end,
    kept_words: number.end - figure.end,
    floor: number.value,
  }
}
