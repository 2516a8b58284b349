// A count, and then a number with a measure, as in a dose.
import ./speaking { expect_kept_apart, sample_terms, spoken, written }

test "a count and a dose stay two numbers" {
  (speech, expected) = each(
    ("dispense fourteen twenty milligram tablets", "Dispense 14 20 milligram tablets"),
    ("take two twenty mg tablets", "Take 2 20 mg tablets"),
    ("order fifteen twenty five kilogram bags", "Order 15 25 kilogram bags"),
    ("take b twelve fifty micrograms", "Take B12 50 micrograms"),
    ("the fever went to one oh two degrees", "The fever went to 102 degrees"),
  )

  expect written(speech, sample_terms) == expected
}

test "a number with a measure in the plural doesn't end a time or a year" {
  expect written("it takes ten fifteen minutes") == "It takes 10 15 minutes"
  expect written("for fifteen twenty years") == "For 15 20 years"
  expect written("wait ten twelve hours") == "Wait 10 12 hours"
  expect written("at fourteen thirty hours") == "At 14:30 hours"
  expect written("by fourteen thirty hours") == "By 1430 hours"
}

test "two numbers before a word that's no measure are a time" {
  expect written("at five thirty units arrived", sample_terms) == "At 5:30 units arrived"
}

// Every measure that README.md lists.
fn measures() -> List<Text> {
  metric = "gram liter litre meter metre volt watt".words()
    .list()
    .flat_map(unit => ["", "micro", "milli", "centi", "kilo"].map(prefix => "{prefix}{unit}"))
  others = """
    minute hour day week month year mile yard acre ounce pound ton gallon pint quart teaspoon
    tablespoon degree calorie page
    """.words()
    .map(word => copy word)

  (metric + others).flat_map(measure => ["", "s"].map(ending => "{measure}{ending}"))
    + "seconds inch inches foot feet mg mcg kg ml cc".words().map(word => copy word)
}

test "before any measure, a count and a size each keep their value" {
  measure = each(measures())
  for count in 2..=23 {
    for size in [10, 12, 20, 25, 59, 75] {
      said = "{spoken(count)} {spoken(size)}"
      expect written("take {said} {measure} now") == "Take {count} {size} {measure} now"
    }
  }
}

test "before any measure in any case, a word such as at makes no time" {
  measure = each(measures().filter(measure => measure != "hours")).upper_ascii()
  expect written("at fourteen twenty {measure}") == "At 14 20 {measure}"
  expect written("up to one oh two {measure}") == "Up to 102 {measure}"
}

test "each measure keeps the number before it out of a time or a year" {
  for measure in measures() {
    expect written("two fifteen {measure} things") == "2 15 {measure} things"
    expect written("fifteen twenty {measure} things") == "15 20 {measure} things"
  }
}

test "a count of something is written the same whatever number comes before it" {
  thing = each(measures() + ["dollars", "euros", "cents", "percent", "thousand", "point five"])
  for count in 10..100 { expect_kept_apart("{spoken(count)} {thing}") }
}
