// Helpers for the tests in this folder, which see only what the package's users do.
import dictation { Dictation, Settings }

// Says each word in turn, with a short pause after it. A "|" is a long pause.
pub fn say(edit session: Dictation, speech: Str) {
  for word in speech.words() {
    if word == "|" { session.pause(2s) } else { session.hear(word) }
    session.pause(100ms)
  }
}

pub fn after(speech: Str, settings: Settings = Settings {}) -> Dictation {
  var session = Dictation.new(dictation.standard_commands(), settings)
  say(edit session, speech)
  session
}

pub fn written(speech: Str) -> Text { after(speech).text() }
