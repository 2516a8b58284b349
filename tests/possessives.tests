// Numbers whose last word has 's or ’s.
import ./speaking { written_with_terms }

test "a number with 's has the value that was said" {
  (speech, expected) = each(
    ("twenty twenty six's budget", "2026's budget"),
    ("nineteen eighty-four’s three best films", "1984’s 3 best films"),
    ("after two thousand eight's crash", "After 2008's crash"),
    ("chapter twenty five's | dollar figures", "Chapter 25's dollar figures"),
  )

  expect written_with_terms(speech) == expected
}

test "a number of one word, a literal word and a term are as they were" {
  (speech, expected) = each(
    ("in nineteen eighty four one's options were few", "In 1984 one's options were few"),
    ("at twenty literal one's habits are set", "At 20 one's habits are set"),
    ("catch twenty two's author", "Catch-22's author"),
  )

  expect written_with_terms(speech) == expected
}
