// Takes words such as "twenty-five" apart, so that they can be read as two words.
import ./amounts
import ./cardinals { small_value, word_at }
import ./proofs/english

// A word as it was spoken, or one half of it.
pub data Part { text: Str, follows_hyphen: Bool = false }

pub fn split(spoken: [Text], splits_ordinals: Bool) -> List<Part> {
  claim english.are_parts_of(result, spoken)

  var parts = List<Part>()
  parts.reserve(spoken.size)
  for at, word in spoken {
    invariant english.are_parts_of(parts, spoken[..at])

    // An ordinal stays whole after "point", where decimals would take its first half.
    may_be_ordinal = splits_ordinals and not word_at(spoken, at - 1).equals_no_case_ascii("point")
    if word.cut('-') is (tens, some(units))
        and is_number(tens.lower_ascii(), units.lower_ascii(), may_be_ordinal) {
      parts.push(Part { text: tens })
      parts.push(Part { text: units, follows_hyphen: true })
    } else {
      parts.push(Part { text: word })
    }
  }

  parts
}

fn is_number(tens: Str, units: Str, may_be_ordinal: Bool) -> Bool {
  is_tens = small_value(tens) is some(value) and value >= 20
  is_digit = small_value(units) is some(value) and value <= 9
  is_tens and (is_digit or (may_be_ordinal and amounts.is_ordinal(units)))
}
