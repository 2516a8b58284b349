# Reviews
The first review's bug 1 and the second's bugs 1 to 4 have been fixed. The owner chose to leave the
other findings as they are.

## 2027-01-07, at d0ebc4e
Each input is a new session with the standard commands and settings. A "|" is a long pause.

### Bugs
**1. A pause before the unit splits an amount in two after "between".**
- Input: "the fee is between two hundred and fifty | dollars and three hundred | dollars"
- Right: "The fee is between $250 and $300", which is what it gives with no pauses. TICKET.md asks for
  the number and its unit "as they'd be written with no pause between them", and both it and rule 11 of
  NOTES.md say that the number keeps the value that was said.
- Got: "The fee is between 200 and $50 and $300". The first pause alone is enough.
- Likewise, "between one hundred and five | percent and one hundred and ten | percent" is "Between 100
  and 5% and 110%", and should be "Between 105% and 110%".
- NOTES.md has a line that allows this ("the words after the unit have no say in how a range before it
  is read"), but the ticket makes no such exception, and README.md's limits don't give it.

**2. In spelling mode, a decimal with a scale word gets the wrong value.** This one is minor.
- Input: "start spelling one point five million"
- Right: a text worth 1,500,000, such as "1.5 million". NOTES.md says that a number is written with the
  value that was said (rule 5), and that in spelling mode numbers are grouped as they are outside it.
- Got: "1.5000000". Likewise, "start spelling two point five thousand" is "2.5000".

### For the owner to decide
These follow a rule or a limit in README.md or NOTES.md, or have a second fair reading. Each could
still hurt a user, most often with a wrong figure that looks right.

| Said | Written | Why it could hurt |
|-|-|-|
| between \| five hundred and one thousand dollars | Between $501,000 | A pause after "between" turns a range into one amount |
| between five \| and ten million dollars | Between 5 and $10,000,000 | With a pause inside a range, the first number no longer seems to share the scale |
| two and a half to three million dollars | 2 and a half to $3,000,000 | The same, with no pause. So too "five through ten thousand dollars" |
| split it between two hundred and fifty people | Split it between 200 and 50 people | It's 250 people |
| between two hundred and fifty to three hundred dollars | Between 200 and 50 to $300 | The range's link is "to" |
| in two thousand eight \| dollars were scarce | In $2,008 were scarce | README.md says that no unit joins a year, but one that's said this way isn't known as a year |
| it rose to one oh five \| percent | It rose to 1:05 percent | With no pause it's "105%" |
| point \| five \| percent | Point 5% | It was 0.5% |
| a dose of zero point one twenty five milligrams | A dose of 0.1 25 milligrams | Decimals like these are only read in a percentage |
| two point one twenty five million dollars | 2.1 $25,000,000 | The same, for $2.125 million |
| scores were two point five three point five | Scores were 2.53 point five | Nobody said 2.53 |
| in nineteen eighty four three people died | In 19 84 3 people died | A third number breaks up the year |
| meet at seven thirty first thing | Meet at 7 31st thing | An ordinal wins over a time or a year, as in "20 23rd quarter". NOTES.md doesn't say so |
| please check the ledger and delete that file | File | Ordinary words erase the phrase so far |
| the boys apostrophe toys | The boys'toys | No standard command writes a closing apostrophe |

### What I tried
All of it was through a caller that isn't committed. Nothing else went wrong.
- About 350 sessions by hand, on the edges of numbers, ranges, times, spelling, terms, deletes, the
  literal command and commands that begin with a unit's word.
- 600,000 random rows of number words that end with a unit. With a pause before the unit, each came out
  as with none, or unchanged after what reads as a time or a year. Deleting the unit restored the
  text, and one provisional phrase gave the same text as three.
- 150,000 random sessions with commands, pauses and deletes, half of them with terms. Committed text
  only grew, a commit gave the tail, and deleting a new phrase restored the text. With no deletes, the
  count of provisional phrases made no difference.
- 16 patterns, each repeated 100,000 and 400,000 times. Time grew in proportion, to at most 1.4 s. With
  no pauses and a look at the tail after each word, 8,000 words take 7 s, as README.md warns.

## 2027-01-07, second review, at 331168e
The code hasn't changed since the review above, so its two bugs are still open. Inputs are given in
the same way.

### Bugs
**1. A count and a dose become one year or time, unless the measure is one of a few.**
- Input: "dispense fourteen twenty milligram tablets"
- Right: "Dispense 14 20 milligram tablets". NOTES.md says that two numbers aren't a time or a year if
  the second is followed by a measure, and "fourteen twenty ounce bottles" does give "14 20 ounce
  bottles". No page says that only some measures count.
- Got: "Dispense 1420 milligram tablets", which reads as a dose that nobody said.
- Likewise, "take two twenty milligram tablets" is "Take 2:20 milligram tablets", and "order fifteen
  twenty five kilogram bags" is "Order 1525 kilogram bags". So too with liter, kilometer, millimeter,
  yard, acre, degree and volt. With "B12" as a term, "take b twelve fifty micrograms" is "Take b 12:50
  micrograms".

**2. Euro cents are written as euros.**
- Input: "a fee of fifty euro cents"
- Right: a text worth half a euro, such as "A fee of 50 euro cents" (rule 5 of NOTES.md).
- Got: "A fee of €50 cents", whose figure is 100 times too large.
- Likewise, "two euros and fifty euro cents" is "€2 and €50 cents", and "fifty | euro cents" is "€50
  cents".

**3. A year with 's is written as another year.**
- Input: "twenty twenty six's budget"
- Right: "2026's budget", or else all in words. Rule 5 says that a number has the value that was said,
  and README.md's limits don't give this case. Words with 's are expected input, since terms take them.
- Got: "2020 six's budget".
- Likewise, "nineteen eighty four's best film" is "1980 four's best film", and "two thousand eight's
  crash" is "2000 eight's crash".

**4. The "no caps" that ends spelled capitals also takes the capital from a later word.** This one is
minor.
- Input: "ask start spelling all caps i b m no caps stop spelling period they agreed"
- Right: "Ask IBM. They agreed", which is what it gives without "no caps". NOTES.md offers "no caps"
  and the end of spelling as two ways to end the capitals.
- Got: "Ask IBM. they agreed". It reaches past "new paragraph" too, and makes "I" "i" and "Mr." "mr.".

**5. "One" stays a word beside "a hundred".** This one is minor.
- Input: "on a scale of one to a hundred"
- Right: "On a scale of 1 to 100". NOTES.md says that "one" is a figure when another number is near,
  and "one to ten" gives "1 to 10".
- Got: "On a scale of one to 100". Likewise, "between one and a hundred" is "Between one and 100".

### For the owner to decide
As above, these follow a written rule, or have a second fair reading.

| Said | Written | Why it could hurt |
|-|-|-|
| between five hundred and one thousand dollars and two weeks later | Between $501,000 and 2 weeks later | Any number after the next "and" turns the range into one amount |
| between the years two thousand and twenty ten | Between the years 2020 10 | It's 2000 and 2010. Without "the years", it's right |
| june thirty two thousand twenty | June 32,020 | It's June 30, 2020 |
| may nineteen twenty twenty one | May 19 20 21 | The date is taken for counting. "May eighteen twenty twenty one" is right |
| the twenty twenty five year end report | The 20 25 year end report | "Year" is taken for a measure |
| in twenty twenty dollars | In 20 $20 | It's the dollars of 2020, as it is with a pause before "dollars" |
| zip code oh two one three nine | Zip code oh 2139 | The figure lacks its first digit. NOTES.md doesn't say that digits can't begin with "oh" |
| one hundred oh five dollars | 100 oh $5 | It's $105 |
| two thousand five hundred million dollars | 2000 $500,000,000 | It's $2,500 million |
| a two hundred fifty-dollar fee | A 200 fifty-dollar fee | It's $250. So too "a one point two five-inch pipe", which is "A 1.2 five-inch pipe" |
| five hyphen ten thousand dollars | 5-$10,000 | The first number no longer seems to share the scale |
| pressure one twenty over eighty | Pressure 1:20 over 80 | It's 120 over 80 |
| between nine oh five and nine thirty am | Between 905 and 9:30 AM | "Between" doesn't make a time, though "from" does |
| which nine am flight | Which 9 am flight | After "which", "am" isn't read. NOTES.md doesn't say so |
| vitamin a hundred units | Vitamin 100 units | The vitamin's name is gone. So is the letter in "start spelling b a hundred", which is "b100" |
| there is no space left | There isleft | Ordinary words vanish. So too "a new line of credit" |
| my company is open, with a command "my company" that writes "Acme Ltd" | Acme Ltd Is open | A command's text never counts as a sentence's first word |
| ask o’brien now, with "o'brien" as a term | Ask o’brien now | The two apostrophes don't match inside a term, and nor do the two encodings of "é" |

### What I tried
All of it was through callers that aren't committed. Nothing else went wrong.
- About 300 sessions by hand, on doses, dates, possessives, fractions, phone numbers, capitals around
  spelling, and commands and terms of my own.
- 200,000 random rows of number words among commands and words such as "between", "half" and "at".
  Capitals, hyphens and terms that take no number changed no figure. A unit after a pause either came
  out as with none, or left the text before it alone. Deleting it restored the text, with terms too.
- 200,000 random sessions with spelling, terms, added commands, deletes, commits and 1 to 4 provisional
  phrases. Each gave the same text as saying just the phrases that should have survived.
- A separate program that adds the package: its own table, an empty one, refused tables and lists, odd
  spaces, pauses of 690 and 700 ms in small steps, the largest and smallest pauses, and copies of one
  session in four tasks.
- 200,000 terms, 50,000 commands, 300,000 deletes, 500,000 joined digits and a 20 MB word each took
  under a second. Only unlikely settings were slow: 400,000 phrases with 100,000 provisional took 33 s,
  and 3,000 words that keep almost matching a term of 1,001 words took 5 s.
