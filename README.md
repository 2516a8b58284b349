# dictation

A speech recognizer hands over bare words, such as "meet at five thirty comma okay question mark".
This Stet package turns them into written text: "Meet at 5:30, okay?". It obeys spoken punctuation
and editing commands, writes amounts and times in figures, and can take a list of your names and
terms. It doesn't listen to audio itself.

## Getting started
Your program gives a session each word and each pause as they come. What's said between two long
pauses is a *phrase*. The text comes back in two parts: the *committed* text, which will never
change, and the *provisional* tail after it, which later words can change or delete.

1. Make a program with `stet new memo tool empty`, and go into it with `cd memo`.
2. Add this package with `stet add PATH_TO_THIS_FOLDER speech/dictation`. That takes a minute or
   two, since Stet checks its proofs.
3. Put this in src/main.stet, and run `stet run`. It prints "Meet at 5:30, okay?" twice.

```stet
import speech/dictation { Dictation }

fn main() {
  var session = Dictation.new(dictation.standard_commands())
  session.hear("meet at five thirty comma okay question mark")
  session.pause(1s)
  session.hear("bring twenty dollars scratch that")
  Console.print(session.provisional())  // Meet at 5:30, okay?

  session.commit()
  Console.print(session.committed)  // Meet at 5:30, okay?
}
```

demo/main.stet adds a command of its own, and shows the text after each word. Build it with
`stet build demo/main.stet -o tmp/demo`, and run `tmp/demo`.

| Call | What it does |
|-|-|
| `Dictation.new(commands, settings)` | Starts a session. `settings` is optional. It fails if a command is blank, is repeated or starts with the literal command. |
| `Dictation.with_terms(commands, terms, settings)` | Starts a session with a list of names and terms. It also fails if one of those is refused. |
| `hear(words)` | Takes a word, or several with no pauses between them. |
| `pause(length)` | Takes a silence. Those in a row add up, so a timer can call it. |
| `committed` | The text that will never change. It only grows. |
| `provisional()` | The text that follows it, which may still change. |
| `text()` | Both together. |
| `commit()` | Ends the phrase and commits everything. Call it when the speaker stops. The session can go on. |

`Settings` has two fields. `long_pause` is the silence that ends a phrase, and is 700 ms unless you set
it. `provisional_phrases` is how many of the latest phrases stay provisional, and is 3. A number from
the phrase before those stays too, if a unit such as "dollars" has joined it.

A word takes about 4 µs, with a call of `provisional()` after it. That call's cost grows with the
tail, so do report pauses: without them, nothing is committed until you call `commit()`. With a list
of terms it takes up to twice as long, whether the list has 50 or 50,000.

## Commands
A `Command` is some words and an `Action`. Change the list from `standard_commands()`, or make your
own. Case is ignored, the longest command wins, and none spans a long pause.

| Say | To |
|-|-|
| period, full stop, question mark, exclamation mark, exclamation point, new line, new paragraph | End a sentence |
| comma, colon, semicolon, ellipsis, hyphen, dash, slash, apostrophe, at sign, ampersand, open quote, close quote, open paren, close paren | Write that mark |
| cap, all caps, no caps | Set the case of the next word |
| no space | Join the next word to the last |
| start spelling, stop spelling | Turn spelling mode on or off |
| scratch that, delete that | Take back the last phrase, unless it's committed. Say it again for the one before |
| literal | Write the next word as a word, even if it's a command or a number |

Spelling mode takes letters, the NATO alphabet, numbers, and the words at, dot, point, plus,
underscore and space. So "start spelling j oscar two at example dot com" is `jo2@example.com`.

## Numbers
| Say | To get |
|-|-|
| two million three hundred thousand and twelve | 2,300,012 |
| three point one four | 3.14 |
| nine dollars and five cents | $9.05 |
| fifty euro cents | 50 euro cents |
| one point five billion euros | €1.5 billion |
| ninety nine percent | 99% |
| twenty first | 21st |
| twenty-five thousand | 25,000 |
| seven fifteen pm | 7:15 PM |
| nineteen eighty four | 1984 |
| twenty twenty six's | 2026's |
| nineteen eighties | 1980s |
| five five five one two one two | 5551212 |
| one oh one point five | 101.5 |
| twelve oh five | 1205 |
| eight hundred five five five one two one two | 800 5551212 |
| five to ten thousand dollars | 5 to 10 thousand dollars |

You can stop between a number and its unit. With "|" for a long pause, "two thousand | euros" is
"€2,000", and deleting the second phrase makes it "2000" again. That goes for "dollar", "dollars",
"euro", "euros", "percent" and "per cent", after a whole or decimal number or joined digits. It doesn't
happen after a time or a year such as "twenty twenty", across a command or a commit, or in spelling
mode. A number after "between" is read as with no pause, so "between two hundred and fifty | dollars
and three hundred | dollars" is "between $250 and $300".

A number with no beginning, such as "point five percent" or "hundred and fifty dollars", stays in
words. If the word before the number isn't part of it, say "at that point comma five percent" or "at
that literal point five percent".

The words of a range can't settle whether its first number shares the scale, so that's left open:
- A range is two numbers with just "to" or "or" between them, or "and" after "between" or the likes
  of "between about". The first is a whole or decimal number above zero, with no unit.
- If the second is a whole number below 1,000 and then only scale words (hundred, thousand, million,
  billion, trillion), the last of those stay words: as many as leave a figure that's larger than the
  first number. So "two to three hundred thousand" is "2 to 3 hundred thousand", and "fifty to a
  hundred thousand" is "50 to 100 thousand". A unit after them stays a word too.
- If no scale word can stay, each number is written as usual, as in "500 to $2,000".

A number from 13 to 20 and then "tens", "twenties" and so on up to "nineties", or "hundreds", is a
decade. So "fifteen twenties" is taken for "1520s" unless the literal command is used: "fifteen
literal twenties" is "15 twenties".

NOTES.md says how words with two readings are settled.

## Names and terms
A `Term` is some spoken words and their written form. `standard_terms()` gives a capital to the
weekdays, their plurals and the months other than March and May, and has "Mr." for "mister" and "Mrs."
for "missus". Extend it, or make your own list:

```stet
import speech/dictation { Dictation, Term }

fn main() {
  terms = dictation.standard_terms() + [
    Term { spoken: "jones", written: "Jones" },
    Term { spoken: "covid nineteen", written: "COVID-19" },
    Term { spoken: "colon cancer", written: "colon cancer" },
  ]

  var session = Dictation.with_terms(dictation.standard_commands(), terms)
  session.hear("mister jones's tests on tuesday colon covid nineteen and colon cancer")
  Console.print(session.text())  // Mr. Jones's tests on Tuesday: COVID-19 and colon cancer
}
```

- A term matches whole words in any case, with or without 's on the last. The earliest wins, and then
  the longest. None is used across a long pause or a commit, on the word after the literal command, or
  in spelling mode.
- It may take whole commands and numbers, but never part of one. So "b twelve" can be "B12", and "plan
  b twelve thousand dollars" is still "plan b $12,000". A command that it takes isn't obeyed.
- It's written exactly as given, unless a command sets its case, or it has no capitals and starts a
  sentence. Its periods end no sentence, and "period" after "Inc." adds no second one.
- A list is refused with a `BadTerm`, which has the term and the problem, if a term's spoken words or
  written form are blank, or its words are another term's or exactly a command. So is one with a term
  that contains a command that deletes, is the literal command, or starts or stops spelling.

## Limits
The package goes by the words alone, so it can write what the speaker didn't mean. This list doesn't
have every such case, so read over any figure that matters. A comma or the literal command usually
gets the other reading. A "|" is a long pause.
- **A command is obeyed even if its words were meant as words.** So "please check the ledger and delete
  that file" is "File". Say "literal delete that file" to keep them.
- **Some words are always read one way.** "Ten fifteen people" has a time, "at one point five people
  left" has a decimal, and "from fourteen thirty" has a year. "Ten comma fifteen people" is "10, 15
  people", and "at one literal point five people left" is "at one point 5 people left". A 24-hour
  time needs "at".
- **A day and a year run together if they can be one number.** So "june thirty two thousand twenty" is
  "June 32,020". "June thirty comma two thousand twenty" is "June 30, 2020".
- **A row of digits can't begin with "oh".** So "zip code oh two one three nine" is "Zip code oh 2139".
  "Zip code zero two one three nine" is "Zip code 02139".
- **Three or more decimals have to be said one by one,** except in a percentage. So "zero point one
  twenty five milligrams" is "0.1 25 milligrams". "Zero point one two five milligrams" is "0.125
  milligrams".
- **Spelling mode doesn't read decimals with a scale word.** So "start spelling one point five million"
  is "1.5000000". Say "stop spelling" before "million" to get "1.5 million".
- **A number word that has a hyphen and a unit isn't read.** So "a two hundred fifty-dollar fee" is "A
  200 fifty-dollar fee". "A literal two hundred fifty-dollar fee" keeps it all in words. If your program
  hands over "fifty dollar" as two words, it's "A $250 fee".
- **A number word with 's ends the number before it, if it can.** So "at twenty one's habits are set" is
  "at 21's habits are set". "At twenty literal one's habits" is "at 20 one's habits".
- **Only some measures keep two numbers from being a time or a year.** "Fourteen twenty milligram
  tablets" is "14 20 milligram tablets", but "two twenty unit doses" is "2:20 unit doses". Before any
  word that isn't listed here, a comma parts the two: "two comma twenty unit doses" is "2, 20 unit
  doses". The measures are:
  - minute, hour, day, week, month, year, inch, foot, yard, mile, acre, ounce, pound, ton, teaspoon,
    tablespoon, pint, quart, gallon, degree, calorie and page
  - gram, liter, litre, meter, metre, volt and watt, each alone or with micro, milli, centi or kilo at
    its front
  - the plurals of all those, and seconds, mg, mcg, kg, ml and cc.
- **Shortened prices, fractions and ordinals other than the likes of "twenty first" aren't read.** So
  "five dollars fifty" is "$5 50", "a hundred and two thirds" is "102 thirds", and "two hundredth" is
  "2 hundredth". "Literal two hundredth" keeps both words.
- **No mark is added for a long pause before a scale word.** "One point five", a long pause and
  "million" is "1.5 million", just as it is without the pause. Say "comma" to part them.
- **A unit after a long pause joins the number before it,** even if it starts a new thought. So "see
  chapter five | dollar stores" is "See chapter $5 stores". A mark or the literal command gets the
  other reading: "five period | dollar stores" is "5. Dollar stores", and "five | literal dollar
  stores" is "5 dollar stores".
- **A year that's said as a whole number takes such a unit too.** So "in two thousand eight | dollars
  were scarce" is "In $2,008 were scarce". With "literal dollars", it's "In 2008 dollars were scarce".
- **Only the unit joins.** So "five | dollars and ten cents" is "$5 and 10 cents". "Euro cents" and
  "dollar cents" join nothing.
- **An "and" in the number after "between" is taken for a range's.** So "split it between two hundred
  and fifty people" is "Split it between 200 and 50 people". Leave out the "and" to get "Split it
  between 250 people".
- **A long pause anywhere in a range but before a unit ends the range.** So "between | five hundred and
  one thousand dollars" is "between $501,000", "between five | and ten million" is "between 5 and
  10,000,000", and "between two hundred and fifty dollars | and three hundred dollars" is "between 200
  and $50 and $300".
- **The cut between two numbers at an "and" doesn't look for years, times or joined digits.** So "two
  thousand and nineteen eighty four" is "2019 84". "Two thousand literal and nineteen eighty four" is
  "2000 and 1984".
- **A number with no beginning doesn't begin a range,** since its size isn't known. So "point five to
  ten million" is "point five to 10,000,000". "Oh point five to ten million" is "0.5 to 10 million",
  and "point five to ten literal million" is "point five to 10 million".
- **A term wins wherever it matches.** So "at seven eleven" can't be both a shop and a time: with
  "7-Eleven" in the list, it's the shop. "At seven eleven pm" is still "at 7:11 PM".
- **A number that stays in words is safe from terms,** as a figure is. So with "West Point" in the
  list, "west point two days later" stays as it is, since "point two" is such a number. "West point
  comma two days later" is "West Point, 2 days later".
- **"March" and "may" need "cap",** since the standard list leaves them out: "in cap may" is "in May".

## What's proved
Stet's prover has checked the rules in this section for any words, pauses, settings, commands and
terms. The proofs leave out a call that runs out of memory, and take Stet's `unicode` library on
trust.

These rules are proved of a session:
- **Committed text never changes.** A commit adds exactly the provisional tail to it.
- **A pause never changes the text.** It ends the phrase only once the silence since the last word adds
  up to a long one. A phrase that has ended never gets another word, even after a delete.
- **A delete command takes back the last provisional phrase and no other,** provided that no other
  command is half said. It does nothing if there's no such phrase, and a number that only waits for
  its unit isn't one. If a longer command starts with the same words, the delete happens at a long
  pause that follows.
- **The word after the literal command adds just that word,** even after a pause or a commit. It may
  get another case and a space before it, and after that only a delete changes it. This holds provided
  that no other command is half said, and none starts with the literal command.
- **The text before a long pause stays as it is until a delete command is said,** unless the very next
  words are "dollar", "dollars", "euro", "euros", "percent" or "per cent". For as long as it stays, no
  later digit is joined to its digits, even across periods, commas or colons. A scale word can still
  follow them, as in "1.5 million".
- **Without a delete command, only the end of the text can change,** as "200 and" becomes "206".
  - In the current phrase, that's all that follows the last whole command or literal word. It also
    reaches back over commands whose words are all in terms, as "The:" becomes "The colon cancer".
  - The end of the phrase before can change only until it's known whether a unit follows. For "euro"
    or "dollar" that takes one more word, which may be "cents". If the unit's number follows
    "between", it can change until the unit's phrase has a command or a literal word, or ends.
- **A session has the terms of its list and no others.** They make no difference to which commands are
  found.
- **No words or pauses can cause an overflow, an index out of range or an endless loop.**

The package makes its text in four steps, and these rules are proved of each step by itself. The last
three don't cover spelling mode.
1. **Finding commands.** Each word is taken as a plain word, a literal word or part of the longest
   command that starts there among the words heard so far.
2. **Reading numbers.**
   - Each figure has the value of the words that it replaces. That covers whole numbers, rows of
     digits, decimals, money with cents, percentages, ordinals, times, years, decades and the ends of a
     range.
   - No word is lost, added or moved. Each comes out as it was said, or as part of one figure. Only a
     word such as "twenty-five" may count as two, and it keeps its hyphen unless its first half is in a
     figure.
   - No figure takes "euro" or "dollar" for its unit if "cent" or "cents" comes straight after it in
     the same phrase.
   - A number that's read with 's is the one that its words give without it, and ends with 's too.
   - When a unit joins a number across a long pause, the figure has the value of the words that it
     replaces. Or else the unit is added as words, as in a range, or both stay in words.
3. **Using terms.** A term's written form replaces only whole words, numbers and commands that were
   said as that term, with or without 's. At most its case changes.
4. **Writing.** The words and figures that no term takes are written in their order, with at most their
   case changed.

## What's only tested
Everything else on this page is only tested, including that the four steps fit together.
- **It isn't proved that a figure is the number that the speaker meant.** The proofs would allow "20 5"
  for "twenty five", "23" for "two three" and "20 six's" for "twenty six's". Only tests check which
  words make up a figure, what kind of figure it is, where its commas go, and that a space parts it
  from the next. That includes the rules for hyphens, 's, ranges, times, measures and numbers with no
  beginning.
- **It isn't proved that a unit after a long pause ever joins.** Tests check which numbers take one,
  that the amount is the one that you'd get with no pause, and that later digits stay apart from it.
  They also check that "euro cents" leaves the text before the pause as it was.
- **It isn't proved that a term is ever used.** Tests check that it's used wherever it matches, which
  one wins, its capitals and periods, that spelling mode has none, and that the figures outside it are
  as they'd be with no list. They also check the standard list, and which lists are refused.
- **Some of what commands do is only tested.** Tests check that a command matches in any case, and that
  a delete or the literal command works after the start of another, as in "question scratch that". They
  check that a deleted phrase has all the words since the last long pause, commit or delete, and that
  digits stay apart after a delete. They also check that a table is refused if a command starts with
  the literal command.
- **So is the look of the text,** which is its spaces, capitals and marks, and all of spelling mode.
- **So is timing,** which is when a phrase is committed, and how long a word takes with 50 terms and
  with 50,000.

The tests say every whole number up to 20,000, every time with minutes, every year and decade, each
ordinal ending, each count of cents and each measure. They generate speech, and compare its text with
and without hyphens, 's, euro cents, a pause before a unit, early commits and a list of terms. They
also compare the package with plain models of phrases, deletes, commands and terms, and one of them
reads the text aloud again and has to get the very words that were dictated.

## Working on the package
A change has to pass `stet prove --thorough` and `stet test --thorough --scripts`. The second adds the
package to a new program and runs this page's two examples, but skips the proofs that `stet add` makes.
Those take over a minute, so run `sh slow/new_program.sh` by hand before a change lands.

| To change | Start in |
|-|-|
| The calls that a user makes | dictation.stet |
| How commands are found | listener.stet and commands.stet |
| Which phrases are provisional | draft.stet |
| How a phrase becomes text | writer.stet, which leads to all the files below |
| How numbers are read | figures.stet, with the lists in units.stet and measures.stet |
| How a unit joins across a long pause | late_units.stet |
| Terms | terms.stet and substitution.stet |
| Spaces and capitals | typesetter.stet |

The proved rules that take several calls are at the top of proofs/dictation.stet. proofs/english.stet
says what number words mean, and calls none of the code that reads them.
