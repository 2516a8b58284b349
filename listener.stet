// Tells commands apart from words, as the words arrive one at a time.
import ./commands { Action, CommandTable }
import ./draft { Edit }

pub type Listener {
  // Words that may be the start of a command, such as "question".
  pub readonly waiting: List<Text> = [],
  // The literal command has been heard, and its word hasn't.
  pub readonly expects_literal: Bool = false,
}
  claim if @expects_literal { @waiting.is_empty() }

pub fn Listener.new() -> Listener { Listener {} }

// Returns the edits that this word settles, which may include earlier words.
pub fn Listener.hear(edit self, commands: CommandTable, word: Str) -> List<Edit> {
  claim if old @expects_literal { result is [:add(:literal(heard))] and heard == word }

  if @expects_literal {
    @expects_literal = false
    return [:add(:literal(word))]
  }

  @waiting.push(word)
  @settle(commands, more_may_come: true)
}

// Settles the waiting words, so that no command can span this point. A literal command still
// applies to the next word.
pub fn Listener.flush(edit self, commands: CommandTable) -> List<Edit> {
  claim @waiting.is_empty()
  claim if (old @waiting).is_empty() { result.is_empty() }
  claim if old @expects_literal { @expects_literal }

  @settle(commands, more_may_come: false)
}

fn Listener.settle(edit self, commands: CommandTable, more_may_come: Bool) -> List<Edit> {
  var edits = List<Edit>()
  while not @waiting.is_empty() {
    if more_may_come and commands.could_continue(@waiting) {
      break
    } else if longest_command(commands, @waiting) is some((size, action)) {
      @waiting.remove_range(0, size)
      match action {
        :write(mark) => edits.push(:add(:mark(mark)))
        :next_case(case) => edits.push(:add(:next_case(case)))
        :no_space => edits.push(:add(:no_space))
        :start_spelling => edits.push(:add(:start_spelling))
        :stop_spelling => edits.push(:add(:stop_spelling))
        :delete_phrase => edits.push(:delete_phrase)
        :literal if @waiting.is_empty() => @expects_literal = true
        :literal => edits.push(:add(:literal(@waiting.remove(0))))
      }
    } else {
      edits.push(:add(:word(@waiting.remove(0))))
    }
  }

  edits
}

// Finds the longest command that the words start with, and how many words it has.
fn longest_command(commands: CommandTable, words: [Text]) -> (Int, Action)? {
  claim if result is some((size, _)) { 1 <= size <= words.size }

  for size in reverse 1..words.size + 1 {
    if commands.action(words[..size]) is some(action) { return (size, action) }
  }

  none
}
