# Notes

## Rules that must always hold
1. Text that was committed never changes. More is only added after it.
2. A delete command takes back my last phrase and nothing else. If that's committed, it does nothing.
3. The word that I say after the literal command is written as that word, however long I wait.
4. Number words with a long pause between them never become one number. No word after a long pause
   changes the text before it, but for a delete command, a unit that joins a number, and the words of
   that unit's own phrase when its number follows "between".
5. A number is written with the value that I said, even if its unit joins it across a long pause.
6. No word is lost, moved or written twice. Each is written, or is part of a number, a command or a
   term.
7. What I see in the provisional tail is what I get if it's committed now.
8. A separate program can add the package and use it, just as README.md shows.
9. A term replaces only its own words. It never takes part of a number or a command, and every figure
   outside it is just as it would be with no list.
10. A list's size makes little difference to the time that a word takes, even with 50,000 terms.

## Other rules that a user would notice
These are the ones that neither SPEC.md nor README.md gives. A "|" is a long pause.

Phrases and commands
- Silence alone commits nothing, so a speaker can read the text over and still delete. The oldest
  provisional phrase is committed when a new one needs its room. A negative pause counts as no silence.
- Until its last word arrives, the tail shows the start of a command as plain words, the start of a term
  as it would without that term, and the "euro" of "euro cents" as a sign.
- A delete that's said in the middle of a phrase takes back that phrase so far, and what follows is a
  new phrase. A delete also undoes the phrase's commands, such as "start spelling", and a phrase that
  had only such a command counts as a phrase.
- A literal word gets a capital at the start of a sentence. With no word after it, the literal command
  writes nothing.
- "I" and its contractions get a capital. A word that came with capitals of its own keeps them.
- Numbers and spelling are in American English. Commands can be in any language, but case is ignored
  one letter at a time, so a command with ß doesn't match "SS".

Numbers
- No number, range or decade reaches across a command or a literal word.
- Numbers get commas from 10,000, and money from 1,000. Dollars and euros get a sign, and pounds don't.
  "Minus" and "negative" stay words, and make no difference to a range: "minus 2 to 3 hundred".
- "Euro" or "dollar" straight before "cent" or "cents" gives no sign. Both stay words as they came, and
  the number is written as before plain "cents", but never joins an amount before it: "€2 and 50 euro
  cents". A long pause or a command between the two words leaves the sign.
- A part that's too large for the number before it starts a new one, as in "2000 3000". So do decimals
  with a scale word, if the number has one already: "five million and two point five million" is
  "5,000,000 and 2.5 million", and "one thousand two hundred point five million" is "1000 200.5
  million". If that would leave two numbers with nothing between them, and a cut at an "and" leaves one
  on each side, they're cut there: "one thousand five hundred and two thousand" is "1500 and 2000".
- "Oh" is zero before decimals, as in "oh point five". In a percentage, the last two of three or more
  decimals can be said together: "six point eight seventy five percent" is "6.875%".

Numbers that stay in words
- "One" stays a word unless it has a unit or another number is near, as in "1 or 2".
- A number with no beginning starts at a "point", or a scale word from "hundred" up, that isn't part of
  a number before it. It takes in the number words straight after that, with any "oh" or "point" among
  them, and any "and" after a scale word. It doesn't take in "a", so "point a hundred" is "point 100".
- "Half a million" stays in words. So does a number that ends with a scale word from "thousand" up and
  then halves, thirds or quarters, as in "a million and a half".
- An ordinal is in figures only if it completes a word for tens. "Thirty second" and the like stay in
  words, since they could be 30 or 32.

Ranges
- A time, a decade or an ordinal doesn't begin a range.
- After "between", an "and" inside a number separates two numbers, unless another "and" follows the
  number. It's the last "and" where the range rises, or else the last of all: "between five hundred
  and one thousand and fifty" is "between 500 and 1050".
- If another "and" does follow, with no number straight after it, the number stays in words with its
  unit: "between five hundred and one thousand dollars and then". A number with no beginning, or a
  "one" that stays a word, doesn't count as a number there.
- "About", "around", "roughly" or "approximately" straight after "between" makes no difference to the
  range. So "around" doesn't make a time there: "between around 101 and 105".

Times and years
- An hour from 1 to 12 and then 10 to 59 is a time, so "room five thirty" is "room 5:30". With "oh",
  it takes am, pm or a word such as "at" or "by", and is otherwise digits, as in "404". "To" is such a
  word, so a fever that "went to one oh two" is "1:02", unless it links a range whose first number is
  13 or more: "99 to 102".
- Straight after joined digits, a time needs am, pm or o'clock, so "five five five twelve thirty four"
  is "555 12 34". That doesn't hold once the digits have taken decimals or a unit.
- A number from 13 to 20 and then two digits is a year. After "at", an hour from 13 to 23 and then
  minutes is a time.
- Two numbers aren't a time or a year if they're part of a count, if the second is followed by a unit
  or a third number, or if it has to be an hour: "March 15 10 AM", "June 5 10:00". "Hours" isn't a
  measure after a word such as "at", as in "at 14:30 hours".
- If a number could end a time or a year, or begin joined digits or a decade, a year keeps it, and so
  does a time after a word such as "at": "2020 hundreds marched", "at 5:30 oh 5". Any other time gives
  it up: "May 7 1905", "top 10 1990s movies".

Joined digits
- Three or more single digits are joined, and two aren't. A number from 10 to 99, "oh" and one or more
  single digits are joined too, unless they're a time.
- A number takes none of the joined digits that come straight after its scale word, so "eight hundred
  five five five" is "800 555". With fewer digits, or "and" before them, it takes the first.
- Joined digits take decimals and a unit, and never get commas, even as money. A last digit from 1 to
  9 that's followed by a scale word starts a new number, as in "123 400".

Hyphens and 's
- A word that's just a word for tens, "-", and "one" to "nine" or "first" to "ninth", in any case, is
  read as those two words would be. Where they'd stay words, or after the literal command, it's
  written as it came, hyphen and all.
- Straight after "point", a hyphenated ordinal is written as it came, and the number before "point"
  has no decimals: "item 2 point forty-fifth floor". A long pause or a command between the two, or
  the literal command before "point", gets "45th".
- The last number word of a number of several words may have 's or ’s, and so may a word such as
  "twenty-six", and a term's last word. The ending follows the figure or the written form in lower
  case, and a word that stays a word keeps it as it came.
- Later words have no say in a number with 's, no unit joins it, and it has no say in later numbers.
- Any other word with 's is a plain word, and the words before it are read that way. That goes for a
  word that would be a number by itself, as in "1984 one's options", and for a unit, am, pm or o'clock,
  as in "5 dollar's worth".

A unit after a long pause
- The unit can be in any case, and it and its number are written as they'd be with no pause. A "one"
  that was a word takes one, and so do the last decimals of a percentage. Only that number changes.
- Nothing joins a decade, an ordinal, or a number that has a unit or stays in words. "Nineteen oh five"
  counts as a year, so it's "1905 dollars", while "twelve oh five" gives "$1205".
- The number after "between" is cut, left whole or kept in words by the words after the unit in its own
  phrase. Cents have their say, though they don't join: "between five | dollars and ten cents and then"
  is "between five dollars and 10 cents and then".
- If the unit's phrase is deleted, the number can take another unit.
- When a number's phrase is due to be committed and the next begins with a unit, or so far is just
  "per", the number stays provisional and the rest is committed. So does a decimal straight before it,
  the first half of a number that was cut after "between", and a term that has taken any of those.
  They're committed with the next phrase, or once that turns out to begin with no unit.
- No term takes the joined number or its unit. So "b twelve" is "B12" only until "dollars" follows, and
  then it's "b $12", as it is with no pause.

Spelling
- Letters are in lower case, even at the start of a sentence. "Cap" covers one letter, and "all caps"
  covers letters and whole words until "no caps" or the end of spelling.
- A "no caps" that's said in spelling mode has no effect once spelling stops. A "cap" or "all caps" with
  no letter or word after it covers the next word outside.
- Numbers are grouped as they are outside spelling mode, so "eight hundred five five five" is "800555"
  and "twenty-five" is "25". But "oh" is the letter and doesn't count as a digit, and "twenty-first" is
  a word, as is any word with 's.
- Each "space" writes one space, wherever it's said. Without one, a spelled symbol joins even the words
  outside spelling mode, as in "call+1555".
- Commands are obeyed. Any other word that spells nothing is written as a word.
- Spelling mode and a spelled word both go on over long pauses and commits.

Terms
- A term that takes a figure has to take its scale words, dollars, euros, cents, percent, am and pm,
  even where a range leaves them as words. A number with no beginning doesn't include its unit.
- A term that lists a word with 's, with the same apostrophe, comes before one that needs the 's added.
- "Twenty-two" and "twenty two" are different words to a term, so list both if both are heard.
- The written form is spaced as a word is, and "cap", "all caps" and "no caps" treat all of it as the
  next word. Only its first character can get a sentence's capital, so "401(k)" stays as it is.
- If it ends with a period, that stands for a command's mark that's just a period and is written next,
  even after a long pause or a commit. The mark still ends the sentence, if it's one that does. A
  second such mark is written.
- A list is refused at its first bad term.
