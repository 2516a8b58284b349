// What the listener makes of speech, and the writer makes into text.

// Which neighbors a mark touches, with no space between.
pub table Spacing | joins_previous: Bool | joins_next: Bool {
  closing         | true                 | false
  opening         | false                | true
  joining         | true                 | true
  apart           | false                | false
}

// Punctuation, or any other text that a command writes. It's written exactly as it's given.
pub data Mark { text: Text, spacing: Spacing, ends_sentence: Bool = false }

pub type Case = capitalized | upper | lower

// What a command does, if it's of a kind that a term may take.
pub type Effect = mark(Mark) | next_case(Case) | no_space

pub data SpokenCommand { said: List<Text>, effect: Effect }

// What was said, once the commands have been told apart from the words.
pub type Token =
  | word(Text)
  | literal(Text)
  | command(SpokenCommand)
  | start_spelling
  | stop_spelling

// Returns "" for a command or a literal word, and outside the phrase.
pub fn word_at(phrase: [Token], at: Size) -> Str {
  if at < phrase.size and phrase[at] is :word(word) { word } else { "" }
}

pub fn words_in(run: [Token]) -> List<Text> {
  claim result == plain_words(run)

  var words = List<Text>()
  words.reserve(run.size)
  for token in run {
    if token is :word(word) { words.push(word) }
  }

  words
}

pub spec fn plain_words(run: [Token]) -> [[u8]] {
  last = run.last() else return []
  plain_words(run[..run.size - 1]) + if last is :word(word) { [word] } else { [] }
}

// A command or a literal word is no word of a unit, so it stands as an empty one.
pub spec fn as_word(token: Token) -> [u8] {
  if token is :word(word) { word } else { "" }
}

pub spec fn as_words(tokens: [Token]) -> [[u8]] { tokens.map(token => as_word(token)) }
