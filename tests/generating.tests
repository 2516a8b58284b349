// Helpers for the tests in this folder that generate their speech.

pub type Digit = Int where 0 <= it <= 9

// The digits after a point, if there are any.
pub type Places = List<Digit> where it.size <= 4

// Three digits of a number.
pub type Group = Int where 0 <= it <= 999

// What can come before a scale word.
pub type Count = Int where 1 <= it <= 999

// The number that has these groups, largest first.
pub fn value_of(groups: [Group]) -> Int {
  var value = 0
  for group in groups { value = value * 1_000 + group }
  value
}

pub fn pick(words: [Text], choice: u8) -> Text { words[Int(choice) % words.size] }

pub fn speech_of(words: [Text], choices: [u8]) -> Text {
  choices.map(choice => pick(words, choice)).join(" ")
}

// The units that join a number across a long pause.
pub const late_units: List<Text> = ["dollar", "dollars", "euro", "euros", "percent", "per cent"]
