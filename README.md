# dictation

A Stet package that turns a speech recognizer's bare words into written text. It obeys spoken
punctuation and editing commands, writes amounts and times in figures, and can take a list of your
names and terms.

Add it to your program with `stet add PATH_TO_THIS_FOLDER speech/dictation`, and then:

```stet
import speech/dictation { Dictation }

fn main() {
  var session = Dictation.new(dictation.standard_commands())
  session.hear("meet at five thirty comma okay question mark")
  session.pause(1s)
  session.hear("bring twenty dollars scratch that")
  Console.print(session.provisional())  // Meet at 5:30, okay?

  session.commit()
  Console.print(session.committed)  // Meet at 5:30, okay?
}
```

demo/main.stet adds a command of its own, and shows the text after each word. Build it with
`stet build demo/main.stet -o tmp/demo`, and run `tmp/demo`.

| Call | What it does |
|-|-|
| `Dictation.new(commands, settings)` | Starts a session. `settings` is optional. It fails if a command is blank, is repeated or starts with the literal command. |
| `Dictation.with_terms(commands, terms, settings)` | Starts a session with a list of names and terms. It also fails if one of those is refused. |
| `hear(words)` | Takes a word, or several with no pauses between them. |
| `pause(length)` | Takes a silence. Those in a row add up, so a timer can call it. |
| `committed` | The text that will never change. It only grows. |
| `provisional()` | The text that follows it, which may still change. |
| `text()` | Both together. |
| `commit()` | Ends the phrase and commits everything. Call it when the speaker stops. The session can go on. |

A *phrase* is what's said between long pauses. `Settings` has `long_pause` (700 ms) and
`provisional_phrases` (3), which is how many of the latest phrases stay provisional. A number from
the phrase before those stays too, if a unit has joined it.

A word takes about 4 µs, with a call of `provisional()` after it. That call's cost grows with the
tail, so do report pauses: without them, nothing is committed until you call `commit()`. With a list
of terms it takes up to twice as long, whether the list has 50 or 50,000.

## Commands
A `Command` is some words and an `Action`. Change the list from `standard_commands()`, or make your
own. Case is ignored, the longest command wins, and none spans a long pause.

| Say | To |
|-|-|
| period, full stop, question mark, exclamation mark, exclamation point, new line, new paragraph | End a sentence |
| comma, colon, semicolon, ellipsis, hyphen, dash, slash, apostrophe, at sign, ampersand, open quote, close quote, open paren, close paren | Write that mark |
| cap, all caps, no caps | Set the case of the next word |
| no space | Join the next word to the last |
| start spelling, stop spelling | Turn spelling mode on or off |
| scratch that, delete that | Take back the last phrase, unless it's committed. Say it again for the one before |
| literal | Write the next word as a word, even if it's a command or a number |

Spelling mode takes letters, the NATO alphabet, numbers, and the words at, dot, point, plus,
underscore and space. So "start spelling j oscar two at example dot com" is `jo2@example.com`.

## Numbers
| Say | To get |
|-|-|
| two million three hundred thousand and twelve | 2,300,012 |
| three point one four | 3.14 |
| nine dollars and five cents | $9.05 |
| fifty euro cents | 50 euro cents |
| one point five billion euros | €1.5 billion |
| ninety nine percent | 99% |
| twenty first | 21st |
| twenty-five thousand | 25,000 |
| seven fifteen pm | 7:15 PM |
| nineteen eighty four | 1984 |
| twenty twenty six's | 2026's |
| nineteen eighties | 1980s |
| five five five one two one two | 5551212 |
| one oh one point five | 101.5 |
| twelve oh five | 1205 |
| eight hundred five five five one two one two | 800 5551212 |
| five to ten thousand dollars | 5 to 10 thousand dollars |

You can stop between a number and its unit. With "|" for a long pause, "two thousand | euros" is
"€2,000", and deleting the second phrase makes it "2000" again. That goes for "dollar", "dollars",
"euro", "euros", "percent" and "per cent", after a whole or decimal number or joined digits. It doesn't
happen after a time or a year, across a command or a commit, or in spelling mode. A number after
"between" is read as with no pause, so "between two hundred and fifty | dollars and three hundred |
dollars" is "between $250 and $300".

A number with no beginning, such as "point five percent" or "hundred and fifty dollars", stays in
words. If the word before the number isn't part of it, say "at that point comma five percent" or "at
that literal point five percent".

The words of a range can't settle whether its first number shares the scale, so that's left open:
- A range is two numbers with just "to" or "or" between them, or "and" after "between" or the likes
  of "between about". The first is a whole or decimal number above zero, with no unit.
- If the second is a whole number below 1,000 and then only scale words (hundred, thousand, million,
  billion, trillion), the last of those stay words: as many as leave a figure that's larger than the
  first number. So "two to three hundred thousand" is "2 to 3 hundred thousand", and "fifty to a
  hundred thousand" is "50 to 100 thousand". A unit after them stays a word too.
- If no scale word can stay, each number is written as usual, as in "500 to $2,000".

A number from 13 to 20 and then "tens", "twenties" and so on up to "nineties", or "hundreds", is a
decade. So "fifteen twenties" is taken for "1520s" unless the literal command is used: "fifteen
literal twenties" is "15 twenties".

NOTES.md says how words with two readings are settled.

## Names and terms
A `Term` is some spoken words and their written form. `standard_terms()` gives a capital to the
weekdays, their plurals and the months other than March and May, and has "Mr." for "mister" and "Mrs."
for "missus". Extend it, or make your own list:

```stet
import speech/dictation { Dictation, Term }

fn main() {
  terms = dictation.standard_terms() + [
    Term { spoken: "jones", written: "Jones" },
    Term { spoken: "covid nineteen", written: "COVID-19" },
    Term { spoken: "colon cancer", written: "colon cancer" },
  ]

  var session = Dictation.with_terms(dictation.standard_commands(), terms)
  session.hear("mister jones's tests on tuesday colon covid nineteen and colon cancer")
  Console.print(session.text())  // Mr. Jones's tests on Tuesday: COVID-19 and colon cancer
}
```

- A term matches whole words in any case, with or without 's on the last. The earliest wins, and then
  the longest. None is used across a long pause or a commit, on the word after the literal command, or
  in spelling mode.
- It may take whole commands and numbers, but never part of one. So "b twelve" can be "B12", and "plan
  b twelve thousand dollars" is still "plan b $12,000". A command that it takes isn't obeyed.
- It's written exactly as given, unless a command sets its case, or it has no capitals and starts a
  sentence. Its periods end no sentence, and "period" after "Inc." adds no second one.
- A list is refused with a `BadTerm`, which has the term and the problem, if a term's spoken words or
  written form are blank, or its words are another term's or exactly a command. So is one with a term
  that contains a command that deletes, is the literal command, or starts or stops spelling.

## Limits
Where there's another reading, a comma or the literal command usually gets it.
- **Some words are always read one way.** "Ten fifteen people" has a time, "at one point five people
  left" has a decimal, and "from fourteen thirty" has a year. "Ten comma fifteen people" is "10, 15
  people", and "at one literal point five people left" is "at one point 5 people left". A 24-hour
  time needs "at".
- **A number word with 's ends the number before it, if it can.** So "at twenty one's habits are set" is
  "at 21's habits are set". "At twenty literal one's habits" is "at 20 one's habits".
- **Only some measures keep two numbers from being a time or a year.** "Fourteen twenty milligram
  tablets" is "14 20 milligram tablets", but "two twenty unit doses" is "2:20 unit doses". Before any
  word that isn't listed here, a comma parts the two: "two comma twenty unit doses" is "2, 20 unit
  doses". The measures are:
  - minute, hour, day, week, month, year, inch, foot, yard, mile, acre, ounce, pound, ton, teaspoon,
    tablespoon, pint, quart, gallon, degree, calorie and page
  - gram, liter, litre, meter, metre, volt and watt, each alone or with micro, milli, centi or kilo at
    its front
  - the plurals of all those, and seconds, mg, mcg, kg, ml and cc.
- **Shortened prices, fractions and ordinals other than the likes of "twenty first" aren't read.** So
  "five dollars fifty" is "$5 50", "a hundred and two thirds" is "102 thirds", and "two hundredth" is
  "2 hundredth". "Literal two hundredth" keeps both words.
- **No mark is added for a long pause before a scale word.** "One point five", a long pause and
  "million" is "1.5 million", just as it is without the pause. Say "comma" to part them.
- **A unit after a long pause joins the number before it,** even if it starts a new thought. So "see
  chapter five | dollar stores" is "See chapter $5 stores". A mark or the literal command gets the
  other reading: "five period | dollar stores" is "5. Dollar stores", and "five | literal dollar
  stores" is "5 dollar stores".
- **Only the unit joins.** So "five | dollars and ten cents" is "$5 and 10 cents". "Euro cents" and
  "dollar cents" join nothing.
- **A long pause anywhere in a range but before a unit ends the range.** So "between | five hundred and
  one thousand dollars" is "between $501,000", "between five | and ten million" is "between 5 and
  10,000,000", and "between two hundred and fifty dollars | and three hundred dollars" is "between 200
  and $50 and $300".
- **The cut between two numbers at an "and" doesn't look for years, times or joined digits.** So "two
  thousand and nineteen eighty four" is "2019 84". "Two thousand literal and nineteen eighty four" is
  "2000 and 1984".
- **A number with no beginning doesn't begin a range,** since its size isn't known. So "point five to
  ten million" is "point five to 10,000,000". "Oh point five to ten million" is "0.5 to 10 million",
  and "point five to ten literal million" is "point five to 10 million".
- **A term wins wherever it matches.** So "at seven eleven" can't be both a shop and a time: with
  "7-Eleven" in the list, it's the shop. "At seven eleven pm" is still "at 7:11 PM".
- **A number that stays in words is safe from terms,** as a figure is. So with "West Point" in the
  list, "west point two days later" stays as it is, since "point two" is such a number. "West point
  comma two days later" is "West Point, 2 days later".
- **"March" and "may" need "cap",** since the standard list leaves them out: "in cap may" is "in May".

## What's proved
These hold for any words, pauses, settings, table of commands and list of terms. Finding commands,
reading numbers, matching terms and writing are proved one by one. That those stages fit together is
only tested.

**The text**
- Committed text never changes, whatever is called.
- A commit adds exactly the provisional tail, and a pause leaves the text as it is.
- A pause ends the phrase only once the silence since the last word adds up to a long one.

**Deletes**
- Hearing a delete command removes the last provisional phrase and no other, and nothing if there is
  none. If a longer command starts with the same words, it does so at a long pause that follows. A
  number that stayed provisional for its unit's sake doesn't count as a phrase.
- That the phrase has all the words since the last long pause, commit or delete is only tested.
- Unless the words of a delete command are said, only the end of the current phrase can change, as
  "200 and" becomes "206". That end is all that follows its last whole command or literal word. With a
  list, it also reaches back over commands whose words are all in terms, as "The:" becomes "The colon
  cancer".
- The end of the phrase before can change too, but only until it's known whether the current one
  begins with a unit. For "euro" or "dollar" that takes one more word, which may be "cents". If the
  unit's number follows "between", it can change until the phrase has a command or a literal word, or
  ends.

**The literal command**
- The next word adds just that word to the text, even after a pause or a commit. Its case may change,
  and it may get a space before it. Only a delete changes it afterward.
- This assumes that no other command starts with the literal command. A table that has one is
  refused, which is only tested.

Both commands are proved from a point where no other is half said. One that comes straight after
the start of another, as in "question scratch that", is only tested.

**Long pauses**
- Unless the very next words are one of the six units, the text before a long pause stays as it is
  until a delete command is said. No later digit is joined to it either, even across periods, commas
  or colons. A scale word can still follow a number there, as in "1.5 million".
- If a unit joins, the figure has the value of the words that it replaces. Or else the unit is added
  as words, as in a range, or it and its number stay in words.
- Which numbers take a unit, and that later digits stay apart from them, is only tested: code that
  never joined a unit would meet the claims.
- That the amount is the one that you'd get with no pause is only tested. So is that "euro cents" leaves
  the text before the pause as it was.
- A phrase that has ended never gets another word, even after a delete. That digits stay apart in
  the text after a delete is only tested.

**Numbers and words,** outside spelling mode
- Each figure has the value of the words that it replaces. That covers whole numbers, rows of digits,
  decimals, money with cents, percentages, ordinals, times, years, decades and the ends of a range.
  proofs/english.stet says what the words mean, and calls none of the code.
- No figure takes "euro" or "dollar" for its unit if "cent" or "cents" comes straight after, in the same
  phrase.
- A number that's read with 's is the one that its words give without it, and ends with 's too. Which
  words are read that way is only tested: code that wrote "twenty six's" as "20 six's" would meet the
  claims.
- Reading numbers loses, adds and moves no word: each comes out as it was said, or as part of one
  figure. Only a word such as "twenty-five" may count as two, and it keeps its hyphen unless its first
  half is in a figure. The words and figures that no term takes are then written in that order, with
  at most their case changed.
- Before that, each word is taken as a plain word, a literal or part of the longest command that
  starts there among the words heard so far.
- Which words make up a figure, what kind it is, and the space between two figures in a phrase are
  only tested. Code that wrote "twenty five" as "20 5", or "two three" as "23", would meet the claims.
  So it isn't proved that a figure is the number that the speaker meant. The limits above, NOTES.md
  and REVIEWS.md give the known cases where it may not be.

**Terms**
- A session has the terms of its list and no others, whatever is called.
- A term's written form replaces only whole words, numbers and commands that were said as that term,
  with or without 's. At most its case changes.
- The list makes no difference to which commands are found. That it makes none to the figures outside
  its terms is only tested.
- So is that a term is used wherever it matches, and which one wins: code that never used a term would
  meet the claims.

**Safety**
- No words or pauses can cause an overflow, an index out of range or an endless loop.

The proofs leave out a call that runs out of memory, and take the `unicode` library on trust. The
rules that take several calls are at the top of proofs/dictation.stet.

## What's only tested
Besides what's named above: spacing, capitals, marks, spelling mode, where commas go, how much of a
range stays in words, when a phrase is committed, and that a command matches in any case. So too that
a number with no beginning stays in words, where two numbers are cut, that a hyphenated number is
read, that no figure takes just half of a hyphenated ordinal, when digits are a time, and which
words are measures. For terms, it's also their capitals and periods, that spelling mode has none, the
standard list, which lists are refused, and the time that a word takes.

The tests use:
- examples, generated speech, and generated ranges, percentages, rows of digits and spelling
- generated amounts with their beginnings cut off, and the same speech with and without hyphens
- generated amounts and speech with and without a pause before the unit, and with deletes and early
  commits. After "between", they go on past the unit
- generated numbers with and without 's, and before euro cents and plain cents
- every whole number up to 20,000, every time with minutes, year and decade, each ordinal ending, each
  count of cents and each measure
- a reader that says the text aloud again, and has to get the very words that were dictated
- a plain model of phrases and deletes, one of commands with generated tables, and one of terms with
  generated lists
- the same speech with and without a list
- a timed run with 50 terms and with 50,000, which is test/large_list.sh. It takes `stet test --scripts`
- a new program outside this folder, which adds the package as this page says and runs its two
  examples. That takes over a minute, so run `sh slow/new_program.sh` by hand before a change lands
