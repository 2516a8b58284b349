# dictation

A Stet package that turns a speech recognizer's bare words into written text. It obeys spoken
punctuation and editing commands, and writes amounts and times in figures.

Add it to your program with `stet add PATH_TO_THIS_FOLDER speech/dictation`, and then:

```stet
import speech/dictation { Dictation }

fn main() {
  var session = Dictation.new(dictation.standard_commands())
  session.hear("meet at five thirty comma okay question mark")
  session.pause(1s)
  session.hear("bring twenty dollars scratch that")
  Console.print(session.provisional())  // Meet at 5:30, okay?

  session.commit()
  Console.print(session.committed)  // Meet at 5:30, okay?
}
```

demo/main.stet adds a command of its own, and shows the text after each word. Build it with
`stet build demo/main.stet -o tmp/demo`, and run `tmp/demo`.

| Call | What it does |
|-|-|
| `Dictation.new(commands, settings)` | Starts a session. `settings` is optional. It fails if a command is blank, is repeated or starts with the literal command. |
| `hear(words)` | Takes a word, or several with no pauses between them. |
| `pause(length)` | Takes a silence. Those in a row add up, so a timer can call it. |
| `committed` | The text that will never change. It only grows. |
| `provisional()` | The text that follows it, which may still change. |
| `text()` | Both together. |
| `commit()` | Ends the phrase and commits everything. Call it when the speaker stops. The session can go on. |

A *phrase* is what's said between long pauses. `Settings` has `long_pause` (700 ms) and
`provisional_phrases` (3), which is how many of the latest phrases stay provisional.

A word takes about 4 µs, with a call of `provisional()` after it. That call's cost grows with the
tail, so do report pauses: without them, nothing is committed until you call `commit()`.

## Commands
A `Command` is some words and an `Action`. Change the list from `standard_commands()`, or make your
own. Case is ignored, the longest command wins, and none spans a long pause.

| Say | To |
|-|-|
| period, full stop, question mark, exclamation mark, exclamation point, new line, new paragraph | End a sentence |
| comma, colon, semicolon, ellipsis, hyphen, dash, slash, apostrophe, at sign, ampersand, open quote, close quote, open paren, close paren | Write that mark |
| cap, all caps, no caps | Set the case of the next word |
| no space | Join the next word to the last |
| start spelling, stop spelling | Turn spelling mode on or off |
| scratch that, delete that | Take back the last phrase, unless it's committed. Say it again for the one before |
| literal | Write the next word as a word, even if it's a command or a number |

Spelling mode takes letters, the NATO alphabet, numbers, and the words at, dot, point, plus,
underscore and space. So "start spelling j oscar two at example dot com" is `jo2@example.com`.

## Numbers
| Say | To get |
|-|-|
| two million three hundred thousand and twelve | 2,300,012 |
| three point one four | 3.14 |
| nine dollars and five cents | $9.05 |
| one point five billion euros | €1.5 billion |
| ninety nine percent | 99% |
| twenty first | 21st |
| seven fifteen pm | 7:15 PM |
| nineteen eighty four | 1984 |
| nineteen eighties | 1980s |
| five five five one two one two | 5551212 |
| one oh one point five | 101.5 |
| twelve oh five | 1205 |
| eight hundred five five five one two one two | 800 5551212 |
| five to ten thousand dollars | 5 to 10 thousand dollars |

The words of a range can't settle whether its first number shares the scale, so that's left open:
- A range is two numbers with just "to" or "or" between them, or "and" after "between". The first is
  a whole or decimal number above zero, with no unit.
- If the second is a whole number below 1,000 and then only scale words (hundred, thousand, million,
  billion, trillion), the last of those stay words: as many as leave a figure that's larger than the
  first number. So "two to three hundred thousand" is "2 to 3 hundred thousand", and "fifty to a
  hundred thousand" is "50 to 100 thousand". A unit after them stays a word too.
- If no scale word can stay, each number is written as usual, as in "500 to $2,000".

A number from 13 to 20 and then "tens", "twenties" and so on up to "nineties", or "hundreds", is a
decade. So "fifteen twenties" is taken for "1520s" unless the literal command is used: "fifteen
literal twenties" is "15 twenties".

NOTES.md says how words with two readings are settled.

## What's proved
- Committed text never changes, whatever is called.
- A delete removes the last provisional phrase and no other, and nothing if there is none.
  Recognizing the command is only tested.
- Once the literal command has been recognized, the next word is stored as a literal, even after
  pauses and commits. That a literal is then written as that word is only tested.
- A long pause ends the phrase, and a phrase that has ended never gets another word. That numbers in
  different phrases stay apart in the text is only tested.
- No words or pauses can cause an overflow, an index out of range or an endless loop.

The rest is only tested: spacing, capitals, spelling, the values of numbers, ranges and decades, and
that the tail is what a commit would add. The tests use examples, generated speech, generated ranges
and rows of digits, a plain model of phrases and deletes, every decade, and every whole number up to
20,000.
