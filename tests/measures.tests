// A count, and then a number with a measure, as in a dose.
import ./speaking { written_with_terms }

test "a count and a dose stay two numbers" {
  (speech, expected) = each(
    ("dispense fourteen twenty milligram tablets", "Dispense 14 20 milligram tablets"),
    ("take two twenty mg tablets", "Take 2 20 mg tablets"),
    ("order fifteen twenty five kilogram bags", "Order 15 25 kilogram bags"),
    ("take b twelve fifty micrograms", "Take B12 50 micrograms"),
    ("the fever went to one oh two degrees", "The fever went to 102 degrees"),
  )

  expect written_with_terms(speech) == expected
}

test "a word that's no measure leaves a time as it is" {
  expect written_with_terms("at five thirty units arrived") == "At 5:30 units arrived"
}
