// Turns a run of tokens into items, by reading its numbers. A run is the tokens that depend on
// their neighbors: plain words, and commands that a term may take.
import ./items { Item }
import ./possessives
import ./tokens { Token, words_in }

// A command ends a number even if a term takes it, so the figures are the same with any list.
pub fn items_in(run: [Token]) -> List<Item> {
  claim if run.is_empty() { result.is_empty() }
  claim are_items_of(result, run)

  var items = List<Item>(), start = 0
  for at, token in run {
    :command(command) = token else continue
    spec before = items
    items.append(read_words(run[start..at]))
    proof more_items(items, before.size, run[..at], start)
    items.push(:command(command))
    start = at + 1
  }

  last = read_words(run[start..])
  proof more_items(items + last, items.size, run, start)

  // Most runs have no command, and adding their items to an empty list would copy them.
  if items.is_empty() { last } else { items + last }
}

fn read_words(run: [Token]) -> List<Item> { possessives.read_with_endings(words_in(run)) }

// Whether the items are the run's commands, and between them the plain words with their numbers
// read. No list of terms has a say in this.
pub spec fn are_items_of(items: [Item], run: [Token]) -> Bool {
  decreases (run.size, 1)

  any start in 0..run.size + 1 {
    any cut in 0..items.size + 1 {
      is_read(items[cut..], run[start..])
        and if start == 0 { cut == 0 } else { ends_with_command(items[..cut], run[..start]) }
    }
  }
}

spec fn ends_with_command(items: [Item], run: [Token]) -> Bool {
  decreases (run.size, 0)

  run.last() is some(:command(command))
    and items.last() is some(:command(last))
    and last == command
    and are_items_of(items[..items.size - 1], run[..run.size - 1])
}

spec fn is_read(items: [Item], run: [Token]) -> Bool {
  if run.size > Size.max_items() or any token in run { token is :command(_) } { return false }
  if read_words(run) returns found { return items == found }
  false
}

proof fn more_items(items: [Item], cut: Int, run: [Token], start: Int) {
  require 0 <= cut <= items.size, 0 <= start <= run.size, is_read(items[cut..], run[start..])
  require if start == 0 { cut == 0 } else { ends_with_command(items[..cut], run[..start]) }
  claim are_items_of(items, run)
}
