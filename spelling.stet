// Says what words stand for in spelling mode.
import unicode
import ./cardinals
import ./hyphens

// Letters are in lower case, and may be digits. A word that spells nothing stays a word.
pub type Piece = letters(Text) | symbol(Text) | word(Text)

pub fn pieces(spoken: [Text]) -> List<Piece> {
  claim if spoken.is_empty() { result.is_empty() }

  said = hyphens.split(spoken, splits_ordinals: false).map(part => part.text)

  // Here "oh" is a letter, so the reader of numbers mustn't count it as a digit.
  words = said.map(word => if word.equals_no_case_ascii("oh") { "o" } else { unicode.lower(word) })
  var found = List<Piece>(), at = 0
  while at < words.size {
    decreases words.size - at

    if cardinals.whole(words, at) is some(number) {
      found.push(:letters("{number.value}"))
      at = number.end
    } else {
      found.push(piece(words[at]) else :word(said[at]))
      at += 1
    }
  }

  found
}

fn piece(word: Str) -> Piece? {
  if symbol(word) is some(text) { return :symbol(text) }
  if unicode.grapheme_count(word) == 1 { return :letters(word) }
  :letters(try letter(word))
}

// These are too common as words to be commands outside spelling mode.
table symbol(word: Str) -> Str? {
  "at"             => "@"
  "dot" or "point" => "."
  "plus"           => "+"
  "underscore"     => "_"
  "space"          => " "
  else             => none
}

// The NATO alphabet, and the words that a recognizer takes a letter's name for.
table letter(word: Str) -> Str? {
  "alfa" or "alpha"              => "a"
  "bravo" or "be" or "bee"       => "b"
  "charlie" or "sea" or "see"    => "c"
  "delta" or "dee"               => "d"
  "echo"                         => "e"
  "foxtrot"                      => "f"
  "golf" or "gee"                => "g"
  "hotel"                        => "h"
  "india" or "eye"               => "i"
  "juliet" or "juliett" or "jay" => "j"
  "kilo" or "kay"                => "k"
  "lima"                         => "l"
  "mike"                         => "m"
  "november"                     => "n"
  "oscar"                        => "o"
  "papa" or "pea"                => "p"
  "quebec" or "cue" or "queue"   => "q"
  "romeo" or "are"               => "r"
  "sierra"                       => "s"
  "tango" or "tea" or "tee"      => "t"
  "uniform" or "you"             => "u"
  "victor"                       => "v"
  "whiskey" or "whisky"          => "w"
  "x-ray" or "xray" or "ex"      => "x"
  "yankee" or "why"              => "y"
  "zulu" or "zed" or "zee"       => "z"
  else                           => none
}
