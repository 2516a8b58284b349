// Gives a number the unit that's said after a long pause.
import ./figures
import ./items { Item, Number }

// How many of a phrase's first two words are a unit that can join the phrase before.
pub fn unit_size(first: Str, second: Str) -> Size {
  match (first.lower_ascii(), second.lower_ascii()) {
    ("dollar" | "dollars" | "euro" | "euros" | "percent", _) => 1
    ("per", "cent") => 2
    else => 0
  }
}

// Whether one more word could make this a unit.
pub fn is_half_said(word: Str) -> Bool { word.equals_no_case_ascii("per") }

// How many of the last items a unit could change. That's two if the last may turn out to be more
// decimals, as in "six point eight seventy five percent".
pub fn open_count(items: [Item]) -> Size {
  claim result <= items.size

  last = items.last() else return 0
  if last is :word(word) and word.equals_no_case_ascii("one") { return 1 }
  if last is not :number(Number { takes_unit: true, .. }) { return 0 }
  if items.get(items.size - 2) is some(:number(before)) and has_decimals(before) { 2 } else { 1 }
}

fn has_decimals(number: Number) -> Bool {
  number.takes_unit and number.written.any(text => text.has('.'))
}

// Returns the items with the unit as part of the last, which has to be one that takes a unit.
pub fn join(items: [Item], unit: [Text]) -> List<Item> {
  // Where a range leaves the scale in words, the unit stays a word too.
  if items.last() is some(:number(number)) and number.written.size > 1 {
    longer = Number { said: number.said + unit, written: number.written + unit }
    return items[..items.size - 1] + [:number(longer)]
  }

  kept = items.size - open_count(items)
  items[..kept] + figures.rewrite(items[kept..].flat_map(item => item.said()) + unit)
}
