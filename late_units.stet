// Gives a number the unit that's said after a long pause.
import ./figures { are_read_from }
import ./items { Item, said_for }
import ./numbers { Number }
import ./possessives
import ./proofs/english
import ./units

// How many of a phrase's first two words are a unit that can join the phrase before.
pub fn unit_size(first: Str, second: Str) -> Size {
  claim result == english.joining_unit([first, second])

  unit = units.starting(first.lower_ascii(), second.lower_ascii()) else return 0
  if unit.may_be_late { unit.size } else { 0 }
}

// Whether one more word could make this a unit.
pub fn is_half_said(word: Str) -> Bool { units.is_half_said(word.lower_ascii()) }

// How many of the last items a unit could change.
pub fn open_count(items: [Item]) -> Size {
  claim result <= min(items.size, 4)
  claim every item in items[items.size - result..] { is_piece_of_number(item) }

  max(last_number_count(items), between_count(items))
}

// How many items the last number has, if it takes a unit. That's two if the last may turn out to be
// more decimals, as in "six point eight seventy five percent".
fn last_number_count(items: [Item]) -> Size {
  claim result <= min(items.size, 2)
  claim every item in items[items.size - result..] {
    item is :number(_) or (item is :word(word) and word.equals_no_case_ascii("one"))
  }

  last = items.last() else return 0
  if last is :word(word) and word.equals_no_case_ascii("one") { return 1 }
  :number(number) = last else return 0
  if not number.kind.takes_unit { return 0 }
  if items.get(items.size - 2) is some(:number(before)) and has_decimals(before) { 2 } else { 1 }
}

fn has_decimals(number: Number) -> Bool {
  number.kind.takes_unit and number.written.any(text => text.has('.'))
}

// How many items the number after "between" has, if they end with it and it takes a unit. The most
// is four: it may have been cut at an "and", and its second half may have two.
fn between_count(items: [Item]) -> Size {
  claim result <= min(items.size, 4)
  claim every item in items[items.size - result..] { is_piece_of_number(item) }

  count = last_number_count(items)
  if count == 0 or follows_between(items[items.size - count]) { return count }

  is_second_half = items[..items.size - count].last_items(2) is [:number(first), :word(link)]
    and first.place == :cut_after_between
    and link.equals_no_case_ascii("and")
  if is_second_half { count + 2 } else { 0 }
}

pub fn follows_between(item: Item) -> Bool {
  item is :number(number) and number.place != :elsewhere
}

spec fn is_piece_of_number(item: Item) -> Bool {
  item is :number(_)
    or (item is :word(word)
      and (word.equals_no_case_ascii("one") or word.equals_no_case_ascii("and")))
}

// Returns the items with the unit as part of the last, which has to be one that takes a unit. The
// words that follow the unit aren't added. They only settle how a number after "between" is read.
pub fn join(items: [Item], unit: [Text], following: [Text]) -> List<Item> {
  claim is_joined(result, items, unit)
  claim if not unit.is_empty() { not result.is_empty() }

  start = items.size - between_count(items)
  if start < items.size and uncut(said_with(items[start..], unit), following) is some(amount) {
    return items[..start] + amount
  }

  // Where a range leaves the scale in words, the unit stays a word too.
  if items.last() is some(:number(number)) and number.written.size > 1 {
    longer = Number { said: number.said + unit, written: number.written + unit }
    return items[..items.size - 1] + [:number(longer)]
  }

  kept = items.size - last_number_count(items)
  items[..kept] + figures.read_numbers(said_with(items[kept..], unit))
}

// Reads a number and its unit as they'd be read after "between" with no pause, but takes in no
// cents from the words that follow. Returns none if the number is cut in two.
fn uncut(said: [Text], following: [Text]) -> List<Item>? {
  // A number that follows has a say even with 's, as in "and twenty-six's".
  some(:number(unpaused)) =
    possessives.read_with_endings(["between"] + said + following).get(1) else return none
  if unpaused.said.size < said.size { return none }
  if unpaused.written == unpaused.said { return [:number(Number { said, written: said })] }
  figures.read_numbers(said)  // No word of a number that takes a unit has 's.
}

fn said_with(items: [Item], unit: [Text]) -> List<Text> {
  claim result == said_for(items) + unit

  var said = List<Text>()
  for item in items { said.append(item.said()) }

  said + unit
}

// Whether the unit's words were added to the last number as words, or else the last few items were
// put together with just those words after them, and read again or left as they were said.
pub spec fn is_joined(joined: [Item], items: [Item], unit: [Text]) -> Bool {
  opaque

  if items.last() is some(:number(number))
      and joined.last() is some(:number(longer))
      and joined[..joined.size - 1] == items[..items.size - 1]
      and longer.said == number.said + unit
      and longer.written == number.written + unit {
    return true
  }

  any kept in max(items.size - 4, 0)..items.size + 1 {
    kept <= joined.size and joined[..kept] == items[..kept] and any spoken: List<Text> {
      spoken == said_for(items[kept..]) + unit
        and (are_read_from(joined[kept..], spoken) or stay_in_words(joined[kept..], spoken))
    }
  }
}

spec fn stay_in_words(found: [Item], spoken: [Text]) -> Bool {
  found is [:number(number)] and number.said == spoken and number.written == spoken
}
