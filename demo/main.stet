// Feeds a recognizer's words to a Dictation, and shows the text after each one. What's in brackets
// is provisional.
import dictation { Command, Dictation, Mark, Settings }

// Each word, and the milliseconds of silence that follow it.
const speech: List<(Text, Int)> = [
  ("meet", 40),
  ("at", 30),
  ("five", 50),
  ("thirty", 90),
  ("period", 900),
  ("bring", 40),
  ("twenty", 30),
  ("dollars", 1200),
  ("scratch", 20),
  ("that", 800),
  ("lunch", 40),
  ("is", 30),
  ("on", 30),
  ("me", 80),
  ("smiley", 20),
  ("face", 1500),
]

fn main() {
  var commands = dictation.standard_commands()
  commands.push(Command {
    spoken: "smiley face",
    action: :write(Mark { text: ":-)", spacing: :apart }),
  })

  var session = Dictation.new(commands, Settings { provisional_phrases: 1 })
  for (word, silence_ms) in speech {
    session.hear(word)
    session.pause(Duration.from_ms(silence_ms))
    Console.print("{word.pad_end(9)}{session.committed}[{session.provisional()}]")
  }

  session.commit()
  Console.print("\n{session.committed}")
}
