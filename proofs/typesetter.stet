// What a Typesetter's text has to show, and how it keeps digits apart.
part of typesetter

// Whether the text is just this word, in some case, with or without a space before it.
pub spec fn shows_word(text: [u8], word: Str) -> Bool {
  opaque

  is_in_some_case(text, word) or (text.starts_with(" ") and is_in_some_case(text[1..], word))
}

// Whether the text is just these words, in their order.
spec fn shows_words(text: [u8], words: [Text]) -> Bool {
  decreases words.size

  last = words.last() else return text.is_empty()
  last.size <= Size.max_items() and any cut in 0..text.size + 1 {
    shows_word(text[cut..], last) and shows_words(text[..cut], words[..words.size - 1])
  }
}

pub spec fn shows_item(text: [u8], item: Item) -> Bool {
  match item {
    :word(word) => shows_word(text, word)
    :number(number) => shows_words(text, number.written)
    :command(command) => shows_effect(text, command.effect)
  }
}

spec fn shows_effect(text: [u8], effect: Effect) -> Bool {
  :mark(mark) = effect else return text.is_empty()
  text == mark.text or text == " " + mark.text.bytes or (mark.text == "." and text.is_empty())
}

spec fn is_in_some_case(text: [u8], word: Str) -> Bool {
  if text == word or text == unicode.lowered(word) or is_capitalized(text, word) { return true }
  if unicode.upper(word) returns upper { return text == upper }
  false
}

spec fn is_capitalized(text: [u8], word: Str) -> Bool {
  if word.is_empty() or not utf8_whole(word, 0) { return false }
  any first: Char {
    Int(first) == unicode.title_char_spec(utf8_point(word, 0))
      and text == "{first}".bytes + word.bytes[utf8_width(word[0])..]
  }
}

// A reader takes digits for one number if only these are between them, as in 1,000, 1.5 and 1:30.
spec fn without_separators(text: [u8]) -> [u8] {
  text.filter(byte => byte != ',' and byte != '.' and byte != ':')
}

pub spec fn starts_with_digit(text: [u8]) -> Bool {
  without_separators(text).first() is some(first) and '0' <= first <= '9'
}

pub spec fn ends_with_digit(text: [u8]) -> Bool {
  without_separators(text).last() is some(last) and '0' <= last <= '9'
}

// Whether a typesetter that went from `before` to `after` by this text kept track of digits, and
// joined none to a digit from before a pause.
pub spec fn carries_on(before: Typesetter, text: [u8], after: Typesetter) -> Bool {
  carries_ending(before.ending, text, after.ending)
}

spec fn carries_ending(before: Ending, text: [u8], after: Ending) -> Bool {
  opaque

  if without_separators(text).is_empty() {
    return after == before or (before == :digit and after == :digit_before_pause)
  }

  not (before == :digit_before_pause and starts_with_digit(text))
    and not (after == :other and ends_with_digit(text))
}

pub spec fn Typesetter.paused(self) -> Typesetter {
  Typesetter { ..self, ending: if @ending == :digit { :digit_before_pause } else { @ending } }
}

pub spec fn Typesetter.after_digit(self) -> Typesetter { Typesetter { ..self, ending: :digit } }

pub spec fn Typesetter.is_between_phrases(self) -> Bool { @ending != :digit }

// Whether this would keep a digit apart from the text, if that ends with one.
pub spec fn Typesetter.knows_end_of(self, text: [u8]) -> Bool {
  if ends_with_digit(text) { @ending != :other }
}

proof fn trimming_keeps_ends(text: [u8]) {
  spec core = text.trim_chars(separators)
  claim without_separators(text).first() == core.first()
  claim without_separators(text).last() == core.last()
}
