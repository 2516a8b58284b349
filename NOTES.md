# Notes

## Rules that must always hold
1. Text that was committed never changes. More is only added after it.
2. A delete command takes back my last phrase and nothing else. If that's committed, it does nothing.
3. The word that I say after the literal command is written as that word, however long I wait.
4. Number words with a long pause between them never become one number.
5. A number is written with the value that I said.
6. No word is lost or moved. Each is written, or is part of a number, a command or a term.
7. What I see in the provisional tail is what I get if it's committed now.
8. A separate program can add the package and use it, just as README.md shows.
9. A term replaces only its own words. It never takes part of a number or a command, and every figure
   outside it is just as it would be with no list.
10. A list's size makes little difference to the time that a word takes, even with 50,000 terms.
11. A unit that joins a number across a long pause leaves it with the value that I said, and no word is
    lost or written twice. No other word after a long pause changes the text before it, but for a
    delete command, and the words of the unit's own phrase when its number follows "between".

## Other rules that a user would notice
Phrases
- Silence alone commits nothing, so a speaker can read the text over and still delete. The oldest
  provisional phrase is committed when a new one needs its room.
- Numbers and spelling are in American English. Commands can be in any language.

Commands
- A command's first words show as plain words in the tail until the rest arrives.
- A delete that's said in the middle of a phrase takes back that phrase so far. What follows is a new
  phrase.
- A delete also undoes the phrase's commands, such as "start spelling". A phrase that had only such a
  command counts as a phrase.
- The literal command covers one word, which still gets a capital at the start of a sentence. With no
  word after it, it writes nothing.
- "I" and its contractions get a capital. A word that came with capitals of its own keeps them.
- Case is ignored one letter at a time, so a command with ß doesn't match "SS".
- A negative pause counts as no silence.

Numbers
- Digits on two sides of a long pause always get a space between them, even after "no space" or in
  spelling mode, and even if a period, a comma or a colon is there too.
- No number, range or decade reaches across a command or a literal word. Only a unit reaches across a
  long pause.
- "One" stays a word unless it has a unit or another number is near, as in "1 or 2".
- A number with no beginning stays in words, as in "point five percent" and "hundred and fifty
  dollars". It starts at a "point", or a scale word from "hundred" up, that isn't part of a number
  before it. It takes in the number words straight after that, with any "oh" or "point" among them,
  and any "and" after a scale word. It doesn't take in "a", so "point a hundred" is "point 100".
- "Half a million" stays in words. So does a number that ends with a scale word from "thousand" up and
  then halves, thirds or quarters, as in "a million and a half".
- A part that's too large for the number before it starts a new one, as in "2000 3000". So do
  decimals with a scale word, if the number has one already: "five million and two point five
  million" is "5,000,000 and 2.5 million", and "one thousand two hundred point five million" is "1000
  200.5 million".
- If that would leave two numbers with nothing between them, and a cut at an "and" leaves one on each
  side, they're cut there: "one thousand five hundred and two thousand" is "1500 and 2000".
- Numbers get commas from 10,000, and money from 1,000. Dollars and euros get a sign, and pounds
  don't. "Minus" and "negative" stay words.
- "Euro" or "dollar" straight before "cent" or "cents" gives no sign. Both stay words as they came, and
  the number is written as before plain "cents", but never joins an amount before it: "€2 and 50 euro
  cents". A long pause or a command between the two words leaves the sign.
- After "between", an "and" inside a number separates two numbers, unless another "and" follows the
  number. It's the last "and" where the range rises, or else the last of all: "between five hundred
  and one thousand and fifty" is "between 500 and 1050".
- If another "and" does follow, with no number straight after it, the number stays in words with its
  unit: "between five hundred and one thousand dollars and then". A number with no beginning, or a
  "one" that stays a word, doesn't count as a number there.
- "About", "around", "roughly" or "approximately" straight after "between" makes no difference to the
  range. So "around" doesn't make a time there: "between around 101 and 105".
- A time, a decade or an ordinal doesn't begin a range. "Minus" before the first number makes no
  difference, so "minus two to three hundred" is "minus 2 to 3 hundred".
- An hour from 1 to 12 and then 10 to 59 is a time, so "room five thirty" is "room 5:30". With "oh",
  it takes am, pm or a word such as "at" or "by", and is otherwise digits, as in "404".
- "To" isn't such a word if it links a range whose first number is 13 or more: "99 to 102". Any other
  "to" is, so a fever that "went to one oh two" is "1:02".
- Straight after joined digits, a time needs am, pm or o'clock, so "five five five twelve thirty four"
  is "555 12 34". That doesn't hold once the digits have taken decimals or a unit.
- A number from 13 to 20 and then two digits is a year. After "at", an hour from 13 to 23 and then
  minutes is a time.
- Two numbers aren't a time or a year if they're part of a count, or if the second is followed by a
  unit, one of the measures that README.md lists, or a third number. "Hours" doesn't count after a word
  such as "at", as in "at 14:30 hours".
- Nor are they if the second has to be an hour: "March 15 10 AM", "June 5 10:00".
- If a number could end a time or a year, or begin joined digits or a decade, a year keeps it, and so
  does a time after a word such as "at": "2020 hundreds marched", "at 5:30 oh 5". Any other time gives
  it up: "May 7 1905", "top 10 1990s movies".
- Three or more single digits are joined, and two aren't. A number takes none of the joined digits
  that come straight after its scale word, so "eight hundred five five five" is "800 555". With
  fewer digits, or "and" before them, it takes the first.
- A number from 10 to 99, "oh" and one or more single digits are joined too, unless they're a time.
- Joined digits take decimals and a unit, and never get commas, even as money. A last digit from 1 to
  9 that's followed by a scale word starts a new number, as in "123 400".
- "Oh" is zero before decimals, as in "oh point five". The last two of three or more decimals can be
  said together only in a percentage: "six point eight seventy five percent" is "6.875%".
- An ordinal is in figures only if it completes a word for tens. "Thirty second" and the like stay in
  words, since they could be 30 or 32.
- A word that's just a word for tens, "-", and "one" to "nine" or "first" to "ninth", in any case, is
  read as those two words would be. Where they'd stay words, or after the literal command, it's
  written as it came, hyphen and all.
- The last number word of a number of several words may have 's or ’s, and so may a word such as
  "twenty-six". The number is read as it would be without the ending, which follows its figure in lower
  case. A word that stays a word keeps it as it came. Later words have no say in that number, no unit
  joins it, and it has no say in later numbers.
- Any other word with 's is a plain word, and the words before it are read that way. That goes for a
  word that would be a number by itself, as in "1984 one's options", and for a unit, am, pm or o'clock,
  as in "one dollar's worth".
- Straight after "point", a hyphenated ordinal is written as it came, and the number before "point"
  has no decimals: "item 2 point forty-fifth floor". A long pause or a command between the two, or
  the literal command before "point", gets "45th".

A unit after a long pause
- If a phrase ends with a whole or decimal number or joined digits, and the next begins with "dollar",
  "dollars", "euro", "euros", "percent" or "per cent", in any case, the two are written as they'd be
  with no pause. A "one" that was a word counts, and so do the last decimals of a percentage.
- Nothing joins a time, a year, a decade, an ordinal, a number that has a unit or stays in words, or a
  number in spelling mode. "Nineteen oh five" is a year, so it's "1905 dollars", while "twelve oh five"
  gives "$1205". A command on either side of the pause keeps the two apart.
- "Euro cents" and "dollar cents" join nothing. The tail shows the sign until the second word arrives.
- Only the unit joins, and only that number changes. So "five", a pause and "dollars and ten cents" is
  "$5 and 10 cents".
- If that's the number after "between", it's cut, left whole or kept in words as with no pause, so the
  words after the unit in its own phrase have a say. Cents have theirs, and still don't join: "between
  five | dollars and ten cents and then" is "between five dollars and 10 cents and then".
- The unit belongs to its own phrase. If that's deleted, the number is as it was, and can take another.
- A number that's committed takes no unit. When its phrase is due to be committed and the next begins
  with a unit, or so far is just "per", the number stays provisional and the rest is committed. So does
  a decimal straight before it, the first half of a number that was cut after "between", and a term
  that has taken any of those. They're committed with the next phrase, or once that turns out to begin
  with no unit. A delete treats their phrase as committed.
- No term takes the joined number or its unit. So "b twelve" is "B12" only until "dollars" follows, and
  then it's "b $12", as it is with no pause.

Spelling
- Letters are in lower case, even at the start of a sentence. "Cap" covers one letter, and "all caps"
  covers letters and whole words until "no caps" or the end of spelling.
- A "no caps" that's said in spelling mode has no effect once spelling stops. A "cap" or "all caps" with
  no letter or word after it still covers the next word outside.
- Numbers are grouped as they are outside spelling mode, so "eight hundred five five five" is
  "800555". But "oh" is the letter, and doesn't count as a digit.
- "Twenty-five" is a number here too, but "twenty-first" is a word, and so is any word with 's.
- Each "space" writes one space, wherever it's said.
- A spelled symbol joins the words outside spelling mode too, as in "call+1555", unless "space" is
  spelled.
- Commands still work. Any other word that spells nothing is written as a word.
- Spelling mode and a spelled word both go on over long pauses and commits.

Terms
- A term matches whole words in a row, in any case. It never reaches across a long pause or a commit,
  never takes the word after the literal command, and isn't used in spelling mode.
- Commands and numbers are found as they are with no list. A term may take whole ones, and a command
  that it takes isn't obeyed.
- A figure's words include its scale words, dollars, euros, cents, percent, am and pm, even where a
  range leaves them as words. A number with no beginning doesn't include its unit.
- The earliest term that matches wins, and then the longest. Terms don't overlap.
- A term's last word may have 's or ’s added, which follows the written form in lower case. A term
  that lists that very word, with the same apostrophe, comes first.
- "Twenty-two" and "twenty two" are different words to a term, so list both if both are heard.
- Until a term's last word arrives, the tail shows its first words as it would without that term.
- The written form is spaced as a word is, and written exactly as given. But "cap", "all caps" and "no
  caps" treat all of it as the next word, and one with no capitals gets one at the start of a
  sentence. Only its first character can get that, so "401(k)" stays as it is.
- A period in it ends no sentence. If it ends with one, that stands for a command's mark that's just
  a period and is written next, even after a long pause or a commit. The mark still ends the sentence,
  if it's one that does. A second such mark is written.
- A list is refused at its first term whose spoken words or written form are blank, whose spoken words
  are an earlier term's or exactly a command, or that contains a command that deletes, is the literal
  command, or starts or stops spelling.
