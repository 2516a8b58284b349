import ./tokens { Effect, Mark, Spacing, SpokenCommand }

fn written(phrase: [Token]) -> Text {
  var writer = Writer.new(TermTable.empty())
  writer.write_phrase(phrase)
}

fn command(take effect: Effect) -> Token { :command(SpokenCommand { said: ["x"], effect }) }

fn mark(text: Str, spacing: Spacing) -> Token { command(:mark(Mark { text, spacing })) }

fn period() -> Token {
  command(:mark(Mark { text: ".", spacing: :closing, ends_sentence: true }))
}

test "each sentence starts with a capital" {
  expect written([:word("go"), :word("home"), period(), :word("émile")]) == "Go home. Émile"
}

test "a mark touches the neighbors that its spacing names" {
  for (spacing, expected) in [
    (Spacing.closing, "A* b"),
    (Spacing.opening, "A *b"),
    (Spacing.joining, "A*b"),
    (Spacing.apart, "A * b"),
  ] {
    expect written([:word("a"), mark("*", spacing), :word("b")]) == expected
  }
}

test "a sentence's capital waits for its first word" {
  phrase: List<Token> = [
    :word("no"),
    period(),
    mark(")", :closing),
    mark("(", :opening),
    :word("so"),
  ]
  expect written(phrase) == "No.) (So"
}

test "the pronoun I is a capital, and a word's own capitals are kept" {
  expect written([:word("iPhone"), :word("i"), :word("i'm"), :word("it")]) == "iPhone I I'm it"
}

test "a case applies to the next word only, and overrules the sentence" {
  expect written([command(:next_case(:lower)), :word("Ab"), :word("Cd")]) == "ab Cd"
  expect written([command(:next_case(:upper)), :word("straße"), :word("cd")]) == "STRASSE cd"
  expect written([:word("ab"), command(:next_case(:capitalized)), :word("cd"), :word("e")])
    == "Ab Cd e"
}

test "no_space joins two words" {
  expect written([:word("note"), command(:no_space), :word("book"), :word("page")])
    == "Notebook page"
}

test "a phrase carries on from the one before" {
  var writer = Writer.new(TermTable.empty())
  expect writer.write_phrase([:word("yes")]) == "Yes"
  expect writer.write_phrase([period()]) == "."
  expect writer.write_phrase([:word("no")]) == " No"
}
