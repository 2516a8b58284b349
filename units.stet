// The units that are read as part of a number, and the words for them. Words are in lower case.

// `size` counts its words, and `may_be_late` is whether it joins a number across a long pause.
pub table Unit | size: Size | may_be_late: Bool {
  dollars      | 1          | true
  euros        | 1          | true
  percent      | 1          | true
  per_cent     | 2          | true
  cents        | 1          | false
  // In "euro cents", the first word only says what kind of cents they are.
  named_cents  | 2          | false
}

// The unit that two words begin with. Pounds aren't here, since they may be a weight.
pub table starting(word: Str, next: Str) -> Unit? {
  "dollar" or "euro"    | "cent" or "cents" => :named_cents
  "dollar" or "dollars" | _                 => :dollars
  "euro" or "euros"     | _                 => :euros
  "percent"             | _                 => :percent
  "per"                 | "cent"            => :per_cent
  "cent" or "cents"     | _                 => :cents
  _                     | _                 => none
}

// Whether this is no unit, but one more word could make it one.
pub fn is_half_said(word: Str) -> Bool { word == "per" }

pub fn unit_at(words: [Text], at: Size) -> Unit? {
  if at >= words.size { return none }
  starting(words[at], if at + 1 < words.size { words[at + 1] } else { "" })
}

// Returns the position after the unit that's at `at`, or `at` if there's none.
pub fn skip(words: [Text], at: Size) -> Size {
  claim if at <= words.size { at <= result <= words.size }

  if unit_at(words, at) is some(unit) { at + unit.size } else { at }
}
