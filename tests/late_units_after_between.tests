// A unit that's said after a long pause, when its number follows "between".
import dictation { Settings }
import ./speaking { written_with_terms }

fn expect_written(speech: Str, expected: Str) {
  expect written_with_terms(speech, Settings { provisional_phrases: each(1, 3) }) == expected
}

test "a pause before the unit doesn't split the amount" {
  expect_written(
    "between two hundred and fifty | dollars and three hundred | dollars",
    "Between $250 and $300",
  )
  expect_written(
    "between one hundred and five | percent and one hundred and ten | percent",
    "Between 105% and 110%",
  )
  expect_written(
    "between two hundred and fifty thousand | dollars and three hundred thousand dollars",
    "Between $250,000 and $300,000",
  )
}

test "what could be a range or one number stays in words" {
  expect_written(
    "between five hundred and one thousand | dollars and then stop",
    "Between five hundred and one thousand dollars and then stop",
  )
}

test "a range is still cut, cents don't join, and only the unit's own phrase has a say" {
  range = "between five hundred and one thousand"
  expect_written("{range} | dollars", "Between 500 and $1,000")
  expect_written("{range} | dollars and fifty cents", "Between 500 and $1,000 and 50 cents")
  expect_written("{range} | dollars and then scratch that", "Between 500 and 1000")
  expect_written("{range} | dollars | and then", "Between 500 and $1,000 and then")
}
