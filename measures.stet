// The words, other than units, that keep two numbers before them from being a time or a year.
// README.md lists them. Words are in lower case.

// As in "two fifteen minute breaks" and "ten fifteen minutes". "Second" may be an ordinal.
pub fn is_measure(word: Str) -> Bool {
  singular = word.trim_suffix("s")
  word is "seconds" | "inch" | "inches" | "foot" | "feet" | "mg" | "mcg" | "kg" | "ml" | "cc"
    or singular is "minute" | "hour" | "day" | "week" | "month" | "year" | "mile" | "yard" | "acre"
      | "ounce" | "pound" | "ton" | "gallon" | "pint" | "quart" | "teaspoon" | "tablespoon"
      | "degree" | "calorie" | "page"
    or is_metric(singular)
}

fn is_metric(word: Str) -> Bool {
  unit = word.strip_prefix("micro")
    else word.strip_prefix("milli")
    else word.strip_prefix("centi")
    else word.strip_prefix("kilo")
    else word
  unit is "gram" | "liter" | "litre" | "meter" | "metre" | "volt" | "watt"
}
