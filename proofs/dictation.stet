// Rules that take several calls. Each is a function that makes those calls, and that nothing runs.
part of dictation

// No command is half said, and no literal command is waiting for its word.
spec fn Dictation.is_ready(self) -> Bool {
  @listener.waiting.is_empty() and not @listener.expects_literal
}

spec fn Dictation.has_same_phrases(self, before: Dictation) -> Bool {
  @committed == before.committed
    and @draft.phrases == before.draft.phrases
    and @draft.has_same_writer(before.draft)
}

spec fn Dictation.is_waiting_on(self, words: [[u8]], before: Dictation) -> Bool {
  @listener.waiting == words and not @listener.expects_literal and @has_same_phrases(before)
}

spec fn Dictation.has_deleted(self, before: Dictation) -> Bool {
  @is_ready() and @committed == before.committed and @draft.is_without_last_phrase(before.draft)
}

spec fn Dictation.has_armed_literal(self, before: Dictation) -> Bool {
  @listener.expects_literal and @has_same_phrases(before)
}

spec fn Dictation.obeys(self, words: [[u8]], before: Dictation) -> Bool {
  match @commands.meaning(words) {
    some(:delete_phrase) => @has_deleted(before)
    some(:literal) => @has_armed_literal(before)
    else => true
  }
}

// Saying a delete command takes back the last provisional phrase and nothing else.
internal fn say_delete(edit session: Dictation, command: Str) {
  proved require session.is_ready()
    and session.commands.knows(unicode.words(command), :delete_phrase)
  claim session.has_deleted(old session)

  session.hear(command)
  session.pause(session.long_pause)
}
