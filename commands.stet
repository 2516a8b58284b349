// The table of spoken commands.
import unicode
import ./tokens { Case, Mark, Spacing }

pub type Action =
  | write(Mark)
  | next_case(Case)  // Sets the case of the next word.
  | no_space         // Joins the next word to what's before it.
  | start_spelling
  | stop_spelling
  | delete_phrase  // Takes back the last phrase, unless it's committed.
  | literal        // Writes the next word as a word, even if it's a command or a number.

// `spoken` is one word or several, and matches them in any case.
pub data Command { spoken: Text, action: Action }

// Why a table was refused. A case holds the command's words.
pub type BadCommand = blank | repeated(Text) | starts_with_literal(Text)

pub BadCommand is Shown {
  fn text(self) -> Text {
    match self {
      :blank => "a command has no words"
      :repeated(spoken) => "the command \"{spoken}\" is in the table twice"
      :starts_with_literal(spoken) => "the command \"{spoken}\" starts with the literal command"
    }
  }
}

pub fn standard() -> List<Command> {
  [
    sentence_end("period", "."),
    sentence_end("full stop", "."),
    sentence_end("question mark", "?"),
    sentence_end("exclamation mark", "!"),
    sentence_end("exclamation point", "!"),
    sentence_end("new line", "\n", :joining),
    sentence_end("new paragraph", "\n\n", :joining),
    mark("comma", ",", :closing),
    mark("colon", ":", :closing),
    mark("semicolon", ";", :closing),
    mark("ellipsis", "...", :closing),
    mark("open quote", "\"", :opening),
    mark("close quote", "\"", :closing),
    mark("open paren", "(", :opening),
    mark("close paren", ")", :closing),
    mark("hyphen", "-", :joining),
    mark("dash", "—", :joining),
    mark("slash", "/", :joining),
    mark("apostrophe", "'", :joining),
    mark("at sign", "@", :joining),
    mark("ampersand", "&", :apart),
    Command { spoken: "cap", action: :next_case(:capitalized) },
    Command { spoken: "all caps", action: :next_case(:upper) },
    Command { spoken: "no caps", action: :next_case(:lower) },
    Command { spoken: "no space", action: :no_space },
    Command { spoken: "start spelling", action: :start_spelling },
    Command { spoken: "stop spelling", action: :stop_spelling },
    Command { spoken: "scratch that", action: :delete_phrase },
    Command { spoken: "delete that", action: :delete_phrase },
    Command { spoken: "literal", action: :literal },
  ]
}

fn mark(spoken: Str, text: Str, spacing: Spacing) -> Command {
  Command { spoken, action: :write(Mark { text, spacing }) }
}

fn sentence_end(spoken: Str, text: Str, spacing: Spacing = :closing) -> Command {
  Command { spoken, action: :write(Mark { text, spacing, ends_sentence: true }) }
}

// Commands that have been checked, indexed by their words.
pub type CommandTable {
  actions: Map<Text, Action>,
  // The first words of each command, such as "question", for every place that it could be cut.
  beginnings: Set<Text>,
}

pub fn CommandTable.new(commands: [Command]) -> CommandTable fails BadCommand {
  // The table has each of the commands, and no others.
  claim if succeeds {
    every command in commands { result.knows(unicode.words(command.spoken), command.action) }
  }

  claim if succeeds {
    every known, action in result.actions {
      any command in commands {
        known == key_of(unicode.words(command.spoken)) and action == command.action
      }
    }
  }

  var actions = Map<Text, Action>(), beginnings = Set<Text>()
  for at, command in commands {
    invariant every earlier in commands[..at] {
      every size in 1..unicode.words(earlier.spoken).size {
        has_key(beginnings, key_of(unicode.words(earlier.spoken)[..size]))
      }
    }

    words: List<Text> = unicode.words(command.spoken).map(word => copy word)
    if words.is_empty() { fail :blank }
    if actions.has(key(words)) { fail :repeated(command.spoken) }
    actions[key(words)] = command.action
    spec known = beginnings
    for size in 1..words.size {
      invariant every other in known { beginnings.has(other) }
      invariant every shorter in 1..size { has_key(beginnings, key_of(words[..shorter])) }

      beginnings.add(key(words[..size]))
    }
  }

  // Such a command would swallow a word that follows the literal command.
  for literal, action in actions {
    if action is not :literal { continue }
    for longer, _ in actions {
      if longer.starts_with("{literal} ") { fail :starts_with_literal(longer) }
    }
  }

  CommandTable { actions, beginnings }
}

// Returns the action of the command that has exactly these words.
pub fn CommandTable.action(self, words: [Text]) -> Action? {
  claim result == @meaning(words)

  try @actions.get(key(words))
}

// Whether more words could turn these into a command.
pub fn CommandTable.could_continue(self, words: [Text]) -> Bool {
  claim result == @begins(words)

  @beginnings.has(key(words))
}

pub fn key(words: [Text]) -> Text {
  claim result == key_of(words)

  unicode.fold_simple(words.join(" "))
}

pub spec fn key_of(words: [[u8]]) -> [u8] {
  opaque
  unicode.folded(words.join(" "))
}

pub spec fn CommandTable.meaning(self, words: [[u8]]) -> Action? {
  if fits_in_text(key_of(words)) { @actions.get(key_of(words)) } else { none }
}

pub spec fn CommandTable.begins(self, words: [[u8]]) -> Bool { has_key(@beginnings, key_of(words)) }

// Whether these words are a command for this action, and each of its first words is waited on.
pub spec fn CommandTable.knows(self, words: [[u8]], action: Action) -> Bool {
  words.size > 0
    and @meaning(words) == action
    and every size in 1..words.size { @begins(words[..size]) }
}

spec fn has_key(keys: Set<Text>, key: [u8]) -> Bool { fits_in_text(key) and keys.has(key) }

spec fn fits_in_text(bytes: [u8]) -> Bool { bytes.size <= Size.max_items() and is_utf8(bytes) }

// Whether some of these words, in a row, are a delete command.
pub spec fn CommandTable.finds_delete(self, words: [[u8]]) -> Bool {
  any start in 0..words.size {
    any end in start + 1..words.size + 1 { @meaning(words[start..end]) == :delete_phrase }
  }
}

pub proof fn delete_is_still_found(commands: CommandTable, words: [[u8]], start: Int, end: Int) {
  require 0 <= start <= end <= words.size
  claim if commands.finds_delete(words[start..end]) { commands.finds_delete(words) }
}
