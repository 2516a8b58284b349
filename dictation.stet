// Turns a stream of dictated words into written text.
//
// Give a Dictation each word with `hear`, and each silence with `pause`. Its text is in two parts:
// `committed`, which only grows, and `provisional()`, which follows it and may still change.

pub module

part proofs/dictation

// Speech is outside input, so no words may cause an overflow or a bad index.
must only panic explicitly

import unicode
import ./commands { CommandTable }
import ./draft { Draft, Edit }
import ./listener { Listener }
import ./proofs/english
import ./proofs/progress { Progress }
import ./terms { TermTable }
import ./tokens
import ./typesetter { ends_with_digit, starts_with_digit }
import ./writer { adds_word }

pub type Command = commands.Command
pub type Action = commands.Action
pub type BadCommand = commands.BadCommand
pub type Term = terms.Term
pub type BadTerm = terms.BadTerm
pub type TermProblem = terms.TermProblem
pub type Mark = tokens.Mark
pub type Spacing = tokens.Spacing
pub type Case = tokens.Case

pub type LongPause = Duration where it > 0s
pub type PhraseCount = draft.PhraseCount

pub data Settings {
  // A silence this long ends a phrase. No command or number spans one.
  long_pause: LongPause = 700ms,
  // How many of the latest phrases stay provisional.
  provisional_phrases: PhraseCount = 3,
}

type Silence = Duration where it >= 0s

pub type Dictation {
  // The text that will never change. The space before the next word isn't in it, since a mark may
  // come instead.
  pub readonly committed: Text = "",
  commands: CommandTable,
  long_pause: LongPause,
  // How long it has been since the last word.
  silence: Silence = 0s,
  listener: Listener,
  draft: Draft,
}
  // Committed text never changes.
  claim every method { @committed.starts_with(old @committed) }
  claim every method {
    identical(@commands, old @commands) and @long_pause == old @long_pause
  }
  claim every method { identical(@draft.term_table(), (old @draft).term_table()) }
  claim @draft.follows(@committed)

// The usual English commands. Use them as they are, or as the start of your own table.
pub fn standard_commands() -> List<Command> { commands.standard() }

// The weekdays and their plurals, the months other than March and May, "Mr." and "Mrs.". Use them
// as they are, or as the start of your own list.
pub fn standard_terms() -> List<Term> { terms.standard() }

pub fn Dictation.new(spoken_commands: [Command], settings: Settings = Settings {}) -> Dictation
    fails BadCommand {
  claim if succeeds {
    result.is_ready() and result.committed == "" and result.draft.phrases.is_empty()
  }

  claim if succeeds { result.long_pause == settings.long_pause }

  claim if succeeds { result.draft.term_table().is_made_of([]) }

  // It knows each of the commands.
  claim if succeeds {
    every command in spoken_commands {
      result.commands.knows(unicode.words(command.spoken), command.action)
    }
  }

  start(CommandTable.new(spoken_commands), TermTable.empty(), settings)
}

// Starts a session that writes each of these terms in place of its spoken words.
pub fn Dictation.with_terms(
  spoken_commands: [Command],
  spoken_terms: [Term],
  settings: Settings = Settings {},
) -> Dictation fails BadCommand | BadTerm {
  claim if succeeds {
    result.is_ready() and result.committed == "" and result.draft.phrases.is_empty()
  }

  claim if succeeds { result.long_pause == settings.long_pause }
  claim if succeeds {
    every command in spoken_commands {
      result.commands.knows(unicode.words(command.spoken), command.action)
    }
  }

  // It has each of the terms, and no others.
  claim if succeeds { result.draft.term_table().is_made_of(spoken_terms) }

  command_table = CommandTable.new(spoken_commands)
  term_table = TermTable.new(spoken_terms, command_table)
  start(command_table, term_table, settings)
}

fn start(
  take command_table: CommandTable,
  take term_table: TermTable,
  settings: Settings,
) -> Dictation {
  Dictation {
    commands: command_table,
    long_pause: settings.long_pause,
    listener: Listener.new(),
    draft: Draft.new(settings.provisional_phrases, term_table),
  }
}

// Takes the next word, or several that have spaces and no pauses between them.
pub fn Dictation.hear(edit self, words: Str) {
  claim terminates

  // A delete command or the literal command is obeyed. If a longer command starts with the same
  // words, that waits for the next word or a long pause.
  spec said = unicode.words(words)
  claim if (old self).is_ready() and @commands.knows(said, :delete_phrase) {
    if @commands.begins(said) { @is_waiting_on(said, old self) } else { @has_deleted(old self) }
  }

  claim if (old self).is_ready() and @commands.knows(said, :literal) {
    if @commands.begins(said) {
      @is_waiting_on(said, old self)
    } else {
      @has_armed_literal(old self)
    }
  }

  // The word after the literal command is written as that word.
  claim if old @listener.expects_literal and said is [word] { @has_written(word, old self) }

  // Only a delete command takes back what's settled.
  claim @goes_on_from(old self, said)

  // Silences only add up while no word comes between them.
  claim @silence == if said.is_empty() { old @silence } else { 0s }

  proof progress.stays(@progress())
  for at, word in unicode.words(words) {
    invariant @goes_on_from(old self, said[..at])
    invariant if at == 0 { identical(self, old self) }
    invariant if (old self).is_ready() and @commands.knows(said, :delete_phrase) {
      if at < said.size or @commands.begins(said) {
        @is_waiting_on(said[..at], old self)
      } else {
        @has_deleted(old self)
      }
    }

    invariant if (old self).is_ready() and @commands.knows(said, :literal) {
      if at < said.size or @commands.begins(said) {
        @is_waiting_on(said[..at], old self)
      } else {
        @has_armed_literal(old self)
      }
    }

    spec before = self
    @hear_word(word)
    proof goes_on_again(old self, said[..at], before, [word], self)
  }
}

fn Dictation.hear_word(edit self, word: Str) {
  // The word after the literal command goes into the tail as a literal, whatever it is.
  claim if old @listener.expects_literal { @draft.ends_with_literal(word) }
  claim if old @listener.expects_literal { @has_written(word, old self) }

  spec words = old @listener.waiting + [word]
  claim if not old @listener.expects_literal {
    if @commands.begins(words) { @is_waiting_on(words, old self) } else { @obeys(words, old self) }
  }

  claim @goes_on_from(old self, [word])
  claim @silence == 0s

  @silence = 0s
  edits = @listener.hear(@commands, word)
  spec made = edits
  pushed_out = @draft.apply(edits)
  @committed.add(pushed_out)
  proof if not made.has(:delete_phrase) { edits_go_on(old self, [word], made, pushed_out, self) }
}

// Takes a silence. Those with no word between them add up, so a timer can report one bit by bit. A
// negative length, which comes from words whose times overlap, is no silence.
pub fn Dictation.pause(edit self, length: Duration) {
  claim terminates
  claim @silence == if length > 0s { old @silence + length } else { old @silence }

  // Silence changes nothing that the speaker sees.
  claim @text() == (old self).text()
  claim if old @listener.waiting.is_empty() {
    @listener.waiting.is_empty() and @has_same_phrases(old self)
  }

  // A short pause ends nothing, so a command or a number can go on after it.
  claim if @silence < @long_pause { identical(self, Dictation { ..old self, silence: @silence }) }

  // A long pause ends the phrase, and leaves no word waiting to join the next one.
  claim if @silence >= @long_pause { not @draft.is_open and @listener.waiting.is_empty() }
  claim if old @listener.expects_literal { @listener.expects_literal }
  claim if @silence >= @long_pause and not old @listener.waiting.is_empty() {
    @obeys(old @listener.waiting, old self)
  }

  claim @goes_on_from(old self, [])

  proof progress.stays(@progress())
  if length > 0s { @silence += length }
  if @silence >= @long_pause { @end_phrase() }
}

// Ends the phrase and commits all of the provisional tail. Dictation can go on afterward.
pub fn Dictation.commit(edit self) {
  claim terminates

  // A commit adds exactly the provisional tail, and leaves none.
  claim @committed == old @committed + (old self).provisional()
  claim @provisional() == ""
  claim if old @listener.waiting.is_empty() { @committed == old @committed + (old @draft).text() }
  claim @draft.phrases.is_empty() and @listener.waiting.is_empty()
  claim if old @listener.expects_literal { @listener.expects_literal }

  claim @goes_on_from(old self, [])

  @end_phrase()
  spec ended = self
  rest = @draft.commit()
  proof draft.still_follows(@committed, ended.draft, rest, @draft)
  @committed.add(rest)
  proof edits_go_on(ended, [], [], rest, self)
  proof goes_on_again(old self, [], ended, [], self)
}

// The text that follows `committed`, as it would be if it were committed now. This takes time in
// proportion to the tail's length.
pub fn Dictation.provisional(self) -> Text {
  claim terminates
  claim if @listener.waiting.is_empty() { result == @draft.text() }

  // Most looks have no words to settle, and needn't copy the tail.
  if @listener.waiting.is_empty() { return @draft.preview() }

  var listener_copy = copy @listener, draft_copy = copy @draft
  pushed_out = draft_copy.apply(listener_copy.flush(@commands))
  pushed_out + draft_copy.commit()
}

// The committed text and then the provisional tail.
pub fn Dictation.text(self) -> Text { @committed + @provisional() }

fn Dictation.end_phrase(edit self) {
  claim @listener.waiting.is_empty() and not @draft.is_open
  claim if old @listener.expects_literal { @listener.expects_literal }
  claim if not old @listener.waiting.is_empty() { @obeys(old @listener.waiting, old self) }
  claim if old @listener.waiting.is_empty() { @has_same_phrases(old self) }
  claim @silence == old @silence
  claim @goes_on_from(old self, [])
  claim @committed + @draft.text() == old @committed + (old self).provisional()

  edits = @listener.flush(@commands)
  spec made = edits
  pushed_out = @draft.apply(edits)
  proof draft.still_follows(@committed, old @draft, pushed_out, @draft)
  @committed.add(pushed_out)
  proof if not made.has(:delete_phrase) { edits_go_on(old self, [], made, pushed_out, self) }
  spec flushed = self
  @draft.end_phrase()
  proof edits_go_on(flushed, [], [], [], self)
  proof goes_on_again(old self, [], flushed, [], self)
}
