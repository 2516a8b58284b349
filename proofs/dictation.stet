// The rules of SPEC.md that take several calls. Each is a function that makes those calls on any
// session, and claims what comes of them. They're proved, and nothing runs them.
part of dictation

// Saying a delete command takes back the last provisional phrase and nothing else.
internal fn say_delete(edit session: Dictation, command: Str) {
  proved require session.is_ready()
    and session.commands.knows(unicode.words(command), :delete_phrase)
  claim session.has_deleted(old session)

  session.hear(command)
  session.pause(session.long_pause)
}

// Only a delete, or a unit straight after it, changes the text before a long pause. So no number
// there takes in any other word. And no digit is written straight after one from before the pause.
// Returns the text at the pause, and after the calls.
internal fn go_on_after_long_pause(edit session: Dictation, calls: [Call]) -> (Text, Text) {
  spec before = result.0
  spec after = result.1.bytes
  spec words = words_in(calls)
  claim if not session.commands.finds_delete(words) and english.late_unit(words) == 0 {
    after.starts_with(before)
      and not (ends_with_digit(before) and starts_with_digit(after[before.size..]))
  }

  session.pause(session.long_pause)
  spec paused = session
  first = session.text()
  second = text_after(edit session, calls)
  proof draft.ends_at_pause(paused.committed, paused.draft)
  proof draft.ends_at_pause(session.committed, session.draft)
  prove paused.progress().opening + words == words and paused.listener.waiting + words == words
  prove first == paused.progress().unjoined.text and second == session.progress().unjoined.text

  (first, second)
}

// The word after the literal command adds just that word to the text, however long the speaker
// waits, and only a delete changes it afterward. Returns the text before the command, after the
// word, and after the later calls.
internal fn say_literal(
  edit session: Dictation,
  command: Str,
  wait: Duration,
  commits: Bool,
  word: Str,
  later: [Call],
) -> (Text, Text, Text) {
  spec commands = (old session).commands
  proved require session.is_ready() and session.commands.knows(unicode.words(command), :literal)
  proved require not session.commands.begins(unicode.words(command))
  proved require unicode.words(word) == [word]
  claim adds_word(result.0, result.1, word)
  claim if not commands.finds_delete(words_in(later)) { result.2.starts_with(result.1) }

  before = session.text()
  session.hear(command)
  session.pause(wait)
  prove before == session.committed + session.draft.text()
  if commits { session.commit() }
  prove before == session.committed + session.draft.text() and session.listener.expects_literal
  session.hear(word)
  with_word = session.text()
  prove with_word == session.progress().settled.text
  prove session.listener.waiting + words_in(later) == words_in(later)
  (before, with_word, text_after(edit session, later))
}

internal type Call = hear(Text) | pause(Duration) | commit

// Makes any calls, and returns the text that they lead to.
fn text_after(edit session: Dictation, calls: [Call]) -> Text {
  claim session.goes_on_from(old session, words_in(calls))
  claim result == session.progress().settled.text and result == session.committed
  claim not session.draft.is_open and session.draft.text().is_empty()

  proof progress.stays(session.progress())
  for at, call in calls {
    invariant session.goes_on_from(old session, words_in(calls[..at]))

    spec before = session
    match call {
      :hear(words) => session.hear(words)
      :pause(length) => session.pause(length)
      :commit => session.commit()
    }

    spec said = if call is :hear(words) { unicode.words(words) } else { [] }
    proof goes_on_again(old session, words_in(calls[..at]), before, said, session)
  }

  text = session.text()
  spec last = session
  session.commit()
  proof goes_on_again(old session, words_in(calls), last, [], session)
  text
}

// No command is half said, and no literal command is waiting for its word.
spec fn Dictation.is_ready(self) -> Bool {
  @listener.waiting.is_empty() and not @listener.expects_literal
}

spec fn Dictation.has_same_phrases(self, before: Dictation) -> Bool {
  @committed == before.committed
    and @draft.phrases == before.draft.phrases
    and @draft.has_same_writer(before.draft)
}

spec fn Dictation.is_waiting_on(self, words: [[u8]], before: Dictation) -> Bool {
  @listener.waiting == words and not @listener.expects_literal and @has_same_phrases(before)
}

spec fn Dictation.has_deleted(self, before: Dictation) -> Bool {
  @is_ready() and @committed == before.committed and @draft.is_without_last_phrase(before.draft)
}

spec fn Dictation.has_armed_literal(self, before: Dictation) -> Bool {
  @listener.expects_literal and @has_same_phrases(before)
}

spec fn Dictation.has_written(self, word: Str, before: Dictation) -> Bool {
  text = @committed + @draft.text()
  @is_ready()
    and adds_word(before.committed + before.draft.text(), text, word)
    and @progress().settled.text == text
}

// Whether these words had their effect, if they're a delete command or the literal command.
spec fn Dictation.obeys(self, words: [[u8]], before: Dictation) -> Bool {
  match @commands.meaning(words) {
    some(:delete_phrase) => @has_deleted(before)
    some(:literal) => @has_armed_literal(before)
    else => true
  }
}

// How much of the whole text only a delete can change.
spec fn Dictation.progress(self) -> Progress {
  with_listener(@draft.progress().after(@committed), @listener)
}

spec fn with_listener(drafted: Progress, listener: Listener) -> Progress {
  opening = drafted.opening + listener.waiting
  Progress { ..drafted, opening, expects_literal: listener.expects_literal }
}

// What the edits do to a draft, the words that led to them do to the session.
proof fn edits_go_on(a: Dictation, said: [[u8]], edits: [Edit], committed: [u8], b: Dictation) {
  require b.committed == a.committed + committed
  require b.draft.only_adds(committed, a.draft, draft.words_of(edits))
  require b.listener.has_begun(a.listener, said, draft.words_of(edits))

  claim b.progress().goes_on_from(a.progress(), said)

  draft.still_adds(a.committed, a.draft, committed, draft.words_of(edits), b.draft)
  words_go_on(
    a.draft.progress().after(a.committed),
    a.listener,
    said,
    draft.words_of(edits),
    b.draft.progress().after(b.committed),
    b.listener,
  )
}

proof fn words_go_on(
  a: Progress,
  before: Listener,
  said: [[u8]],
  added: [[u8]],
  b: Progress,
  after: Listener,
) {
  require b.goes_on_from(a, added), after.has_begun(before, said, added)
  require not a.expects_literal, not b.expects_literal
  require a.awaits_unit == english.may_become_unit(a.opening)
  require b.awaits_unit == english.may_become_unit(b.opening)
  claim with_listener(b, after).goes_on_from(with_listener(a, before), said)
}

// Whether this session could follow the earlier one once these words have been heard. It has all
// the text that was settled, unless a delete command was said.
spec fn Dictation.goes_on_from(self, before: Dictation, said: [[u8]]) -> Bool {
  opaque

  words = before.listener.waiting + said
  waiting = @listener.waiting
  identical(@commands, before.commands)
    and waiting.size <= words.size
    and waiting == words[words.size - waiting.size..]
    and (@commands.finds_delete(words) or @progress().goes_on_from(before.progress(), said))
}

proof fn goes_on_again(a: Dictation, first: [[u8]], b: Dictation, second: [[u8]], c: Dictation) {
  require b.goes_on_from(a, first), c.goes_on_from(b, second)
  claim c.goes_on_from(a, first + second)

  words = a.listener.waiting + (first + second)
  middle = a.listener.waiting.size + first.size
  prove words[middle - b.listener.waiting.size..words.size] == b.listener.waiting + second
  commands.delete_is_still_found(a.commands, words, middle - b.listener.waiting.size, words.size)
  if not a.commands.finds_delete(words) {
    // A delete among the first words would be among all of them. These steps keep the proof quick.
    prove words[0..middle] == a.listener.waiting + first
    commands.delete_is_still_found(a.commands, words, 0, middle)
    prove b.progress().goes_on_from(a.progress(), first) by { unfold b.goes_on_from(a, first) }
    prove c.progress().goes_on_from(b.progress(), second) by { unfold c.goes_on_from(b, second) }
    progress.goes_on_twice(a.progress(), first, b.progress(), second, c.progress())
  }
}

spec fn words_in(calls: [Call]) -> [[u8]] {
  last = calls.last() else return []
  words_in(calls[..calls.size - 1]) + if last is :hear(words) { unicode.words(words) } else { [] }
}
