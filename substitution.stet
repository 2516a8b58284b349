// Writes items, with each term in place of those that it takes.
import ./items { Item, said_for }
import ./terms { TermTable }
import ./typesetter { Typesetter, carries_on, shows_item, shows_word }

// Returns the text, and how many items it's for. That leaves out the last `open` items, and the
// rest of a term that takes one of them.
pub fn write(edit setter: Typesetter, list: TermTable, items: [Item], open: Size) -> (Text, Size) {
  proved require open <= items.size

  spec count = result.1
  claim count <= items.size - open and shows_items(result.0, items[..count], list)
  claim if open == 0 { count == items.size }
  claim count == items.size - open
    or (list.longest(items[count..]) is some((size, _)) and count + size > items.size - open)
  claim carries_on(old setter, result.0, setter)

  var text = "", at = 0
  while at < items.size - open {
    invariant carries_on(old setter, text, setter)

    spec before = text
    spec start = at
    if list.longest(items[at..]) is some((size, written)) {
      if at + size > items.size - open { break }
      text.add(setter.write_term(written))
      at += size
    } else {
      text.add(setter.write_item(items[at]))
      at += 1
    }

    prove text.bytes[..before.size] == before
    prove shows_item_or_term(text.bytes[before.size..], items[start..at], list)
  }

  (text, at)
}

// Whether the text is just these items in their order, except that a term's written form may stand
// for whole ones that were said as its words.
pub spec fn shows_items(text: [u8], items: [Item], terms: TermTable) -> Bool {
  decreases items.size

  if items.is_empty() { return text.is_empty() }
  any at in 0..items.size {
    any cut in 0..text.size + 1 {
      shows_item_or_term(text[cut..], items[at..], terms)
        and shows_items(text[..cut], items[..at], terms)
    }
  }
}

spec fn shows_item_or_term(text: [u8], items: [Item], terms: TermTable) -> Bool {
  (items is [item] and shows_item(text, item)) or any written: Text {
    terms.gives(written, said_for(items)) and shows_word(text, written)
  }
}
