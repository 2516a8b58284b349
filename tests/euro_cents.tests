// "Euro" or "dollar" straight before "cent" or "cents", which says what kind of cents they are.
import ./speaking { written_with_terms }

test "euro cents and dollar cents get no sign" {
  (speech, expected) = each(
    ("a fee of fifty euro cents", "A fee of 50 euro cents"),
    (
      "it costs one euro cent or zero point nine dollar cents",
      "It costs 1 euro cent or 0.9 dollar cents",
    ),
    ("two euros and fifty euro cents", "€2 and 50 euro cents"),
    ("a fee of fifty | euro cents", "A fee of 50 euro cents"),
  )

  expect written_with_terms(speech) == expected
}

test "euro before another word still gets its sign, and plain cents still join" {
  expect written_with_terms("a fifty euro note and two euros and fifty cents")
    == "A €50 note and €2.50"
}
