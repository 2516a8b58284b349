// Tells commands apart from words, as the words arrive one at a time.
part proofs/listener

import ./commands { Action, CommandTable }
import ./draft { Edit }
import ./tokens { SpokenCommand }

pub type Listener {
  // Words that may be the start of a command, such as "question".
  pub readonly waiting: List<Text> = [],
  // The literal command has been heard, and its word hasn't.
  pub readonly expects_literal: Bool = false,
}
  claim if @expects_literal { @waiting.is_empty() }

pub fn Listener.new() -> Listener { Listener {} }

// Returns the edits that this word settles, which may include earlier words.
pub fn Listener.hear(edit self, commands: CommandTable, word: Str) -> List<Edit> {
  claim if old @expects_literal { result is [:add(:literal(heard))] and heard == word }
  claim if old @expects_literal { not @expects_literal and @waiting.is_empty() }
  claim if not old @expects_literal { @settles(commands, old @waiting + [word], true, result) }
  claim @has_begun(old self, [word], draft.words_of(result)) by {
    if not old @expects_literal {
      begins_in_order(commands, old self, [word], true, result, self)
    }
  }

  if @expects_literal {
    @expects_literal = false
    return [:add(:literal(word))]
  }

  @waiting.push(word)
  @settle(commands, more_may_come: true)
}

// Settles the waiting words, so that no command can span this point. A literal command still
// applies to the next word.
pub fn Listener.flush(edit self, commands: CommandTable) -> List<Edit> {
  claim @waiting.is_empty()
  claim if (old @waiting).is_empty() {
    result.is_empty() and @expects_literal == old @expects_literal
  }

  claim if old @expects_literal { @expects_literal }
  claim if not old @expects_literal { @settles(commands, old @waiting, false, result) }
  claim @has_begun(old self, [], draft.words_of(result)) by {
    if not old @expects_literal { begins_in_order(commands, old self, [], false, result, self) }
  }

  @settle(commands, more_may_come: false)
}

fn Listener.settle(edit self, commands: CommandTable, more_may_come: Bool) -> List<Edit> {
  spec words = old @waiting
  claim if words.is_empty() { result.is_empty() and identical(self, old self) }
  claim if not more_may_come { @waiting.is_empty() }
  claim if not old @expects_literal { @settles(commands, words, more_may_come, result) }

  var edits = List<Edit>()
  while not @waiting.is_empty() {
    invariant @waiting.size <= words.size and @waiting == words[words.size - @waiting.size..]
    invariant if @waiting.size == words.size {
      edits.is_empty() and identical(self, old self)
    } else {
      not words.is_empty() and @settles(commands, words, more_may_come, edits)
    }

    spec at = words.size - @waiting.size
    prove every end in at..words.size + 1 { words[at..end] == @waiting[..end - at] }
    if more_may_come and commands.could_continue(@waiting) {
      break
    } else if longest_command(commands, @waiting) is some((size, action)) {
      prove is_longest(commands, words, at, at + size, action)
      said = copy @waiting[..size]
      @waiting.remove_range(0, size)
      match action {
        :write(mark) => edits.push(:add(:command(SpokenCommand { said, effect: :mark(mark) })))
        :next_case(case) =>
          edits.push(:add(:command(SpokenCommand { said, effect: :next_case(case) })))
        :no_space => edits.push(:add(:command(SpokenCommand { said, effect: :no_space })))
        :start_spelling => edits.push(:add(:start_spelling))
        :stop_spelling => edits.push(:add(:stop_spelling))
        :delete_phrase => edits.push(:delete_phrase)
        :literal if @waiting.is_empty() => @expects_literal = true
        :literal => edits.push(:add(:literal(@waiting.remove(0))))
      }
    } else {
      prove has_no_longer(commands, words, at, at)
      edits.push(:add(:word(@waiting.remove(0))))
    }

    proof if not @expects_literal {
      one_more_edit(commands, words, at, words.size - @waiting.size, edits)
    }
  }

  edits
}

// Finds the longest command that the words start with, and how many words it has.
fn longest_command(commands: CommandTable, words: [Text]) -> (Int, Action)? {
  claim if result is some((size, _)) { 1 <= size <= words.size }
  claim if result is some((size, action)) { commands.meaning(words[..size]) == action }
  claim every longer in (result?.0 else 0) + 1..words.size + 1 {
    commands.meaning(words[..longer]) is none
  }

  for size in reverse 1..words.size + 1 {
    if commands.action(words[..size]) is some(action) { return (size, action) }
  }

  none
}
