# Reviews

## 2027-01-07, at d0ebc4e
Each input is a new session with the standard commands and settings. A "|" is a long pause.

### Bugs
**1. A pause before the unit splits an amount in two after "between".**
- Input: "the fee is between two hundred and fifty | dollars and three hundred | dollars"
- Right: "The fee is between $250 and $300", which is what it gives with no pauses. TICKET.md asks for
  the number and its unit "as they'd be written with no pause between them", and both it and rule 11 of
  NOTES.md say that the number keeps the value that was said.
- Got: "The fee is between 200 and $50 and $300". The first pause alone is enough.
- Likewise, "between one hundred and five | percent and one hundred and ten | percent" is "Between 100
  and 5% and 110%", and should be "Between 105% and 110%".
- NOTES.md has a line that allows this ("the words after the unit have no say in how a range before it
  is read"), but the ticket makes no such exception, and README.md's limits don't give it.

**2. In spelling mode, a decimal with a scale word gets the wrong value.** This one is minor.
- Input: "start spelling one point five million"
- Right: a text worth 1,500,000, such as "1.5 million". NOTES.md says that a number is written with the
  value that was said (rule 5), and that in spelling mode numbers are grouped as they are outside it.
- Got: "1.5000000". Likewise, "start spelling two point five thousand" is "2.5000".

### For the owner to decide
These follow a rule or a limit in README.md or NOTES.md, or have a second fair reading. Each could
still hurt a user, most often with a wrong figure that looks right.

| Said | Written | Why it could hurt |
|-|-|-|
| between \| five hundred and one thousand dollars | Between $501,000 | A pause after "between" turns a range into one amount |
| between five \| and ten million dollars | Between 5 and $10,000,000 | With a pause inside a range, the first number no longer seems to share the scale |
| two and a half to three million dollars | 2 and a half to $3,000,000 | The same, with no pause. So too "five through ten thousand dollars" |
| split it between two hundred and fifty people | Split it between 200 and 50 people | It's 250 people |
| between two hundred and fifty to three hundred dollars | Between 200 and 50 to $300 | The range's link is "to" |
| in two thousand eight \| dollars were scarce | In $2,008 were scarce | README.md says that no unit joins a year, but one that's said this way isn't known as a year |
| it rose to one oh five \| percent | It rose to 1:05 percent | With no pause it's "105%" |
| point \| five \| percent | Point 5% | It was 0.5% |
| a dose of zero point one twenty five milligrams | A dose of 0.1 25 milligrams | Decimals like these are only read in a percentage |
| two point one twenty five million dollars | 2.1 $25,000,000 | The same, for $2.125 million |
| scores were two point five three point five | Scores were 2.53 point five | Nobody said 2.53 |
| in nineteen eighty four three people died | In 19 84 3 people died | A third number breaks up the year |
| meet at seven thirty first thing | Meet at 7 31st thing | An ordinal wins over a time or a year, as in "20 23rd quarter". NOTES.md doesn't say so |
| please check the ledger and delete that file | File | Ordinary words erase the phrase so far |
| the boys apostrophe toys | The boys'toys | No standard command writes a closing apostrophe |

### What I tried
All of it was through a caller that isn't committed. Nothing else went wrong.
- About 350 sessions by hand, on the edges of numbers, ranges, times, spelling, terms, deletes, the
  literal command and commands that begin with a unit's word.
- 600,000 random rows of number words that end with a unit. With a pause before the unit, each came out
  as with none, or unchanged after what reads as a time or a year. Deleting the unit restored the
  text, and one provisional phrase gave the same text as three.
- 150,000 random sessions with commands, pauses and deletes, half of them with terms. Committed text
  only grew, a commit gave the tail, and deleting a new phrase restored the text. With no deletes, the
  count of provisional phrases made no difference.
- 16 patterns, each repeated 100,000 and 400,000 times. Time grew in proportion, to at most 1.4 s. With
  no pauses and a look at the tail after each word, 8,000 words take 7 s, as README.md warns.
