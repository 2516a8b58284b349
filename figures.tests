// Shows each number as [what was said=what's written].
fn grouped(speech: Str) -> Text {
  read_numbers(speech.words().map(word => copy word))
    .map(item => match item {
      :number(number) => "[{number.said.join(" ")}={number.written.join(" ")}]"
      :word(_) | :command(_) => item.said().join(" ")
    })
    .join(" ")
}

test "a figure keeps the words that were said for it" {
  expect grouped("a Twenty-Five dollars fee") == "a [Twenty-Five dollars=$25] fee"
  expect grouped("ten Euro Cents percent") == "[ten Euro Cents=10 Euro Cents] percent"
  expect grouped("five thirty p m or six") == "[five thirty p m=5:30 PM] or [six=6]"
}

test "the scale and the unit that a range leaves as words are part of its second number" {
  unit = each("dollars", "euro", "cents", "percent", "per cent", "euro cents")
  expect grouped("five to ten thousand {unit} each")
    == "[five=5] to [ten thousand {unit}=10 thousand {unit}] each"
  expect grouped("five to ten thousand per day") == "[five=5] to [ten thousand=10 thousand] per day"
}

test "a number that stays in words is one item too" {
  number = each(
    "point five",
    "hundred and fifty",
    "half a million",
    "a million and a half",
    "thirty second",
    "hundred twenty-first",
  )

  expect grouped("say {number} now") == "say [{number}={number}] now"
}

test "other words are items of their own" {
  expect grouped("oh half a point no one") == "oh half a point no one"
}
