// Numbers with no beginning, such as "point five" and "hundred and fifty".
import ./speaking { written }

test "a number with no beginning stays in words" {
  expect written("point five percent") == "Point five percent"
  expect written("give point two five milligrams twice") == "Give point two five milligrams twice"
  expect written("point oh five million dollars") == "Point oh five million dollars"
  expect written("hundred and fifty dollars for two days") == "Hundred and fifty dollars for 2 days"
  expect written("several thousand five hundred dollars") == "Several thousand five hundred dollars"
  expect written("one oh one | point five") == "101 point five"
  expect written("one point five point two") == "1.5 point two"
}

test "a figure is still written if the number has a beginning of its own" {
  expect written("at that point comma five percent left") == "At that point, 5% left"
  expect written("at that literal point five percent left") == "At that point 5% left"
  expect written("point | five percent") == "Point 5%"
  expect written("a hundred and fifty dollars") == "$150"
  expect written("oh point five percent") == "0.5%"
  expect written("start spelling point five") == ".5"
  expect written("point five and six") == "Point five and 6"
  expect written("at that point a hundred left") == "At that point 100 left"
}
