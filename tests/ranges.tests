import ./speaking { written }

test "a range's scale stays in words" {
  expect written("five to ten thousand dollars") == "5 to 10 thousand dollars"
  expect written("two or three hundred people") == "2 or 3 hundred people"
  expect written("between two and three hundred") == "Between 2 and 3 hundred"
  expect written("two to three hundred thousand") == "2 to 3 hundred thousand"
  expect written("fifty to a hundred thousand euros") == "50 to 100 thousand euros"
  expect written("one point five or two million") == "1.5 or 2 million"
}

test "a range is in figures if no scale word can stay" {
  expect written("fifty to a hundred") == "50 to 100"
  expect written("five hundred to two thousand dollars") == "500 to $2,000"
  expect written("five dollars to ten thousand dollars") == "$5 to $10,000"
  expect written("zero to two hundred") == "0 to 200"
  expect written("two to three hundred and five") == "2 to 305"
}

test "a range doesn't span a long pause" { expect written("two | or three hundred") == "2 or 300" }
