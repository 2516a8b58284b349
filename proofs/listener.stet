// What the listener has to make of the words that it hears.
part of listener

// Whether these edits, and this listener, are a right outcome for the words that were waiting.
pub spec fn Listener.settles(
  self,
  commands: CommandTable,
  words: [[u8]],
  more_may_come: Bool,
  edits: [Edit],
) -> Bool {
  // Only the latest words go on waiting, and only a delete command deletes.
  if @waiting.size > words.size or @waiting != words[words.size - @waiting.size..] { return false }
  if edits.has(:delete_phrase) and not commands.finds_delete(words) { return false }
  if not @has_read(commands, words, edits) { return false }

  if words.is_empty() or (more_may_come and commands.begins(words)) {
    return edits.is_empty() and @waiting == words and not @expects_literal
  }

  match commands.meaning(words) {
    some(:delete_phrase) =>
      edits is [:delete_phrase] and @waiting.is_empty() and not @expects_literal
    some(:literal) => edits.is_empty() and @waiting.is_empty() and @expects_literal
    else => true
  }
}

// Whether the first two tokens that were added are the first words that were heard, as far as
// they're plain words. `added` has an empty word for any other token.
pub spec fn Listener.has_begun(self, before: Listener, said: [[u8]], added: [[u8]]) -> Bool {
  words = before.waiting + said
  if added.is_empty() {
    return @expects_literal or (not before.expects_literal and @waiting == words)
  }

  if added[0].is_empty() { return true }
  if before.expects_literal or words.is_empty() or words[0] != added[0] { return false }
  if added.size == 1 { return @expects_literal or @waiting == words[1..] }
  added[1].is_empty() or (words.size > 1 and words[1] == added[1])
}

proof fn begins_in_order(
  commands: CommandTable,
  before: Listener,
  said: [[u8]],
  more_may_come: Bool,
  edits: [Edit],
  after: Listener,
) {
  spec words = before.waiting + said

  require not before.expects_literal, after.settles(commands, words, more_may_come, edits)

  claim after.has_begun(before, said, draft.words_of(edits))

  prove every end in 0..words.size + 1 {
    if accounts_for(commands, words, end, edits) { starts_like(words, end, edits) }
  } by {
    first_words(commands, words, end, edits)
  }
}

spec fn starts_like(words: [[u8]], end: Int, edits: [Edit]) -> Bool {
  if edits.is_empty() { return end == 0 }
  :add(:word(first)) = edits[0] else return true
  if words.is_empty() or words[0] != first { return false }
  if edits.size == 1 { return end == 1 }
  :add(:word(second)) = edits[1] else return true
  words.size > 1 and words[1] == second
}

proof fn first_words(commands: CommandTable, words: [[u8]], end: Int, edits: [Edit]) {
  require accounts_for(commands, words, end, edits)
  claim starts_like(words, end, edits)
  decreases edits.size

  if edits.size > 0 {
    earlier = edits[..edits.size - 1]
    prove every at in 0..end {
      if accounts_for(commands, words, at, earlier) { starts_like(words, at, earlier) }
    } by {
      first_words(commands, words, at, earlier)
    }
  }
}

// Whether each word is in the edits, or in a literal command that has no word yet, or is waiting.
spec fn Listener.has_read(self, commands: CommandTable, words: [[u8]], edits: [Edit]) -> Bool {
  end = words.size - @waiting.size
  if not @expects_literal { return accounts_for(commands, words, end, edits) }
  any at in 0..end {
    is_longest(commands, words, at, end, :literal) and accounts_for(commands, words, at, edits)
  }
}

// Whether the edits stand for the first `end` words, in their order.
spec fn accounts_for(commands: CommandTable, words: [[u8]], end: Int, edits: [Edit]) -> Bool {
  decreases edits.size

  last = edits.last() else return end == 0
  any at in 0..end {
    stands_for(commands, words, at, end, last)
      and accounts_for(commands, words, at, edits[..edits.size - 1])
  }
}

spec fn stands_for(commands: CommandTable, words: [[u8]], at: Int, end: Int, change: Edit) -> Bool {
  opaque

  if not 0 <= at < end <= words.size { return false }
  :add(token) = change else return is_longest(commands, words, at, end, :delete_phrase)
  match token {
    :word(word) => end == at + 1 and word == words[at] and has_no_longer(commands, words, at, at)
    :literal(word) => word == words[end - 1] and is_longest(commands, words, at, end - 1, :literal)
    :command(command) => command.said == words[at..end] and match command.effect {
      :mark(mark) => is_longest(commands, words, at, end, :write(mark))
      :next_case(case) => is_longest(commands, words, at, end, :next_case(case))
      :no_space => is_longest(commands, words, at, end, :no_space)
    }
    :start_spelling => is_longest(commands, words, at, end, :start_spelling)
    :stop_spelling => is_longest(commands, words, at, end, :stop_spelling)
  }
}

// Whether the words from `at` to `end` are the longest command that starts there, and do this.
spec fn is_longest(
  commands: CommandTable,
  words: [[u8]],
  at: Int,
  end: Int,
  action: Action,
) -> Bool {
  0 <= at < end <= words.size
    and commands.meaning(words[at..end]) == action
    and has_no_longer(commands, words, at, end)
}

spec fn has_no_longer(commands: CommandTable, words: [[u8]], at: Int, end: Int) -> Bool {
  require 0 <= at <= end

  every longer in end + 1..words.size + 1 { commands.meaning(words[at..longer]) is none }
}

proof fn one_more_edit(commands: CommandTable, words: [[u8]], at: Int, end: Int, edits: [Edit]) {
  require edits.size > 0, accounts_for(commands, words, at, edits[..edits.size - 1])
  require stands_for(commands, words, at, end, edits[edits.size - 1])
  claim accounts_for(commands, words, end, edits)
}
