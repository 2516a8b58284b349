// A session with a list of names and terms.
import dictation { BadTerm, Command, Dictation, Mark, Settings, Term }
import ./speaking { say }

const names: List<(Text, Text)> = [
  ("jones", "Jones"),
  ("mark", "Mark"),
  ("new york", "New York"),
  ("new york times", "The New York Times"),
  ("times square", "Times Square"),
  ("mcdonald", "MacDonald"),
  ("mcdonald's", "McDonald's"),
  ("iphone", "iPhone"),
  ("acme incorporated", "Acme Inc."),
  ("h b a one c", "HbA1c"),
  ("b twelve", "B12"),
  ("covid nineteen", "COVID-19"),
  ("four oh one k", "401(k)"),
  ("seven eleven", "7-Eleven"),
  ("thousand oaks", "Thousand Oaks"),
  ("minutes", "min"),
  ("colon cancer", "colon cancer"),
  ("grace period", "grace period"),
  ("market cap", "market cap"),
  ("brand new", "brand-new"),
]

// The standard list, those names, and these as well.
fn list_with(more: [(Text, Text)]) -> List<Term> {
  dictation.standard_terms()
    + (names + more).map(((spoken, form)) => Term { spoken, written: form })
}

fn start(more: [(Text, Text)] = []) -> Dictation {
  Dictation.with_terms(dictation.standard_commands(), list_with(more))
}

fn written(speech: Str, more: [(Text, Text)] = []) -> Text {
  var session = start(more)
  say(edit session, speech)
  session.text()
}

test "the standard list has the weekdays, ten months and two titles" {
  expect dictation.standard_terms().size == 26
  capitalized = """
    Monday Tuesday Wednesday Thursday Friday Saturday Sunday
    Mondays Tuesdays Wednesdays Thursdays Fridays Saturdays Sundays
    January February April June July August September October November December
    """
  for name in capitalized.words() { expect written("in {name.lower_ascii()}") == "In {name}" }
  expect written("ask mister and missus jones") == "Ask Mr. and Mrs. Jones"
  expect written("we may march in april") == "We may march in April"
}

test "names and terms among figures and commands" {
  expect written(
    "mister jones had covid nineteen in january period his H B A one C was seven point two percent on tuesday"
  ) == "Mr. Jones had COVID-19 in January. His HbA1c was 7.2% on Tuesday"
  expect written("my four oh one k gets five hundred dollars on fridays")
    == "My 401(k) gets $500 on Fridays"
  expect written("call mark | in new york scratch that | on monday") == "Call Mark on Monday"
}

test "a term matches whole words, in any case and however it was spaced" {
  expect written("his H B A one C was seven point two percent") == "His HbA1c was 7.2%"
  expect written("markets remark on mark") == "Markets remark on Mark"
  expect written("see ÉMILE zola", [("  émile\u{a0} ZOLA ", "Émile Zola")]) == "See Émile Zola"
}

test "the earliest term wins, and then the longest" {
  expect written("i read new york times in new york") == "I read The New York Times in New York"
  expect written("see new york times square") == "See The New York Times square"
  expect written("see h b a one b twelve") == "See h b a one B12"
}

test "a term's last word may have 's added" {
  expect written("mister jones's son met mcdonald at mcdonald's")
    == "Mr. Jones's son met MacDonald at McDonald's"
  expect written("new york’s b twelve's JONES'S") == "New York’s B12's Jones's"
  expect written("brand new's all caps iphone's") == "Brand-new's IPHONE'S"
  expect written("at mcdonald’s") == "At MacDonald’s"
  expect written("a new's york jones's's jones' 's") == "A new's york jones's's jones' 's"
}

test "a term with 's added may take a command that has it" {
  command = Command { spoken: "it's", action: :write(Mark { text: "=", spacing: :apart }) }
  var session = Dictation.with_terms([command], [Term { spoken: "the it", written: "IT" }])
  session.hear("the it's and it's")
  expect session.text() == "IT's and ="
}

test "a term takes all of a figure or none of it" {
  expect written("take b twelve five hundred micrograms") == "Take B12 500 micrograms"
  expect written("plan b twelve thousand dollars") == "Plan b $12,000"
  expect written("meet at the seven eleven at seven eleven pm") == "Meet at the 7-Eleven at 7:11 PM"
  expect written("we planted two thousand oaks in thousand oaks")
    == "We planted 2000 oaks in Thousand Oaks"
  expect written("do five thirty minutes each") == "Do 5 30 min each"
}

test "a shorter term matches if the longest would cut a figure" {
  expect written("plan b twelve dollars", [("plan b", "Plan B"), ("plan b twelve", "P12")])
    == "Plan B $12"
}

test "a range's scale words and unit are part of its figure" {
  expect written("five to ten thousand oaks") == "5 to 10 thousand oaks"
  unit = each("dollars", "euros", "cents", "percent", "per cent")
  expect written("five to ten thousand {unit} off", [("{unit} off", "X"), ("cent", "Y")])
    == "5 to 10 thousand {unit} off"
}

test "a term takes no part of a number that stays in words" {
  expect written("some hundred thousand oaks") == "Some hundred thousand oaks"
  expect written("half a thousand oaks") == "Half a thousand oaks"
  expect written("at point seven eleven") == "At point seven eleven"
  expect written("at west point two days", [("west point", "West Point")])
    == "At west point two days"
  expect written("at west point comma two days", [("west point", "West Point")])
    == "At West Point, 2 days"
}

test "a hyphenated number is one word to a term" {
  spaced: (Text, Text) = ("catch twenty two", "Catch-22")
  expect written("a catch twenty-two", [spaced]) == "A catch 22"
  expect written("a catch twenty-two", [spaced, ("catch twenty-two", "Catch-22")]) == "A Catch-22"
}

test "a term takes all of a command or none of it" {
  expect written("colon cancer colon none") == "Colon cancer: none"
  expect written("the grace period ends monday period the market cap is low")
    == "The grace period ends Monday. The market cap is low"
  expect written("is it mark question mark") == "Is it Mark?"
  expect written("check the brand new paragraph it is brand new")
    == "Check the brand\n\nIt is brand-new"
  expect written("there is no space bar", [("no space bar", "NSB")]) == "There is NSB"
}

test "a term takes only the command that has its words" {
  expect written("say grace full stop") == "Say grace."
  expect written("say GRACE Period") == "Say grace period"
}

test "a command that a term takes still parts the numbers around it" {
  expect written("twenty colon cancer five") == "20 colon cancer 5"
  expect written("call five colon thirty five", [("five colon", "X")]) == "Call X 35"
}

test "the tail shows a term's first words as it would without the term" {
  var session = start()
  for (word, tail) in [
    ("the", "The"),
    ("colon", "The:"),
    ("cancer", "The colon cancer"),
    ("test", "The colon cancer test"),
  ] {
    session.hear(word)
    expect session.provisional() == tail
  }
}

test "a command that's committed stays, and so does one after a long pause" {
  var session = start()
  session.hear("the colon")
  session.commit()
  session.hear("cancer test")
  expect session.text() == "The: cancer test"
  expect written("they said grace | period then ate") == "They said grace. Then ate"
}

test "no term is used across a long pause, on a literal word or in spelling mode" {
  expect written("a new | york ham") == "A new york ham"
  expect written("please literal mark it for mark") == "Please mark it for Mark"
  expect written("take b literal twelve") == "Take b twelve"
  expect written("use start spelling b twelve stop spelling") == "Use b12"
  expect written("use start spelling a colon cancer") == "Use a: cancer"
  expect written("the literal colon cancer") == "The colon cancer"
  expect written("say literal grace period") == "Say grace."
  expect written("use start spelling | jones stop spelling jones") == "Use jones Jones"
}

test "no term reaches across a commit" {
  var session = start()
  session.hear("in new")
  session.commit()
  session.hear("york")
  expect session.text() == "In new york"
}

test "a written form is written as given, unless it starts a sentence or a case is asked for" {
  expect written("iphone sales rose in all caps new york and no caps june")
    == "iPhone sales rose in NEW YORK and june"
  expect written("brand new and cap brand new no caps new york")
    == "Brand-new and Brand-new new york"
  expect written("four oh one k") == "401(k)"
  expect written("the eye is no space b twelve", [("eye", "i")]) == "The i isB12"
}

test "a term's period ends no sentence, and stands for a command's" {
  expect written(
    "acme incorporated pays acme incorporated comma not acme incorporated | period we agree"
  ) == "Acme Inc. pays Acme Inc., not Acme Inc. We agree"
  expect written("acme incorporated full stop we") == "Acme Inc. We"
  expect written("acme incorporated all caps period we") == "Acme Inc. WE"
  expect written("acme incorporated no space period we") == "Acme Inc. We"
  expect written("acme incorporated | oops scratch that period we") == "Acme Inc. We"
}

test "a term's period stands for a command's after a commit" {
  var session = start()
  session.hear("acme incorporated")
  session.commit()
  session.hear("period we")
  expect (session.committed, session.provisional()) == ("Acme Inc.", " We")
}

test "any other period is written" {
  expect written("acme incorporated period period") == "Acme Inc.."
  expect written("acme incorporated's period") == "Acme Inc.'s."
  expect written("acme incorporated close paren period") == "Acme Inc.)."
  expect written("acme incorporated jones period") == "Acme Inc. Jones."
  expect written("acme incorporated ellipsis") == "Acme Inc...."
  expect written("acme incorporated start spelling dot") == "Acme Inc.."
  expect written("so etc. period") == "So etc.."
}

test "a caller's own period keeps its spacing and its meaning after a term's" {
  var session = Dictation.with_terms(
    [
      Command { spoken: "dot", action: :write(Mark { text: ".", spacing: :joining }) },
      Command { spoken: "spot", action: :write(Mark { text: ".", spacing: :apart }) },
    ],
    list_with([]),
  )

  session.hear("acme incorporated dot com acme incorporated spot com")
  expect session.text() == "Acme Inc.com Acme Inc. com"
}

test "a term's digits stay apart from those after a long pause" {
  expect written("b twelve | no space seven eleven") == "B12 7-Eleven"
}

test "a session with a list takes settings too" {
  var session = Dictation.with_terms([], list_with([]), Settings { provisional_phrases: 1 })
  say(edit session, "jones | iphone")
  expect (session.committed, session.provisional()) == ("Jones", " iPhone")
}

fn refusal(spoken: Str, form: Str) -> Text {
  _ = start([(spoken, form)]) catch BadTerm(bad) { return "{bad}" }
  "accepted"
}

test "a blank or repeated term is refused" {
  expect refusal("", "X") == `the term "", written "X", has no spoken words`
  expect refusal(" \u{a0}", "X").ends_with("has no spoken words")
  expect refusal("smith", "") == `the term "smith", written "", has no written form`
  expect refusal("smith", " \u{a0}\n").ends_with("has no written form")
  expect refusal("New  York", "NY")
    == `the term "New  York", written "NY", has the same spoken words as another`
}

test "a term that's a command, or contains one that's always obeyed, is refused" {
  expect refusal("full stop", "X") == `the term "full stop", written "X", is a command`
  expect refusal("Scratch  That", "X").ends_with("is a command")
  expect refusal("string literal", "X")
    == `the term "string literal", written "X", contains the command "literal", which no term can take`
  expect refusal("from scratch that day", "X").contains(`the command "scratch that"`)
  expect refusal("Start Spelling bee", "X").contains(`the command "Start Spelling"`)
  expect refusal("stop stop spelling", "X").contains(`the command "stop spelling"`)
  expect refusal("From scratch", "X") == "accepted"
}

test "a term is checked against the session's own commands" {
  undo = Command { spoken: "undo", action: :delete_phrase }
  _ = Dictation.with_terms([undo], [Term { spoken: "string literal", written: "X" }])

  term = Term { spoken: "undo log", written: "X" }
  expect Dictation.with_terms([undo], [term]) fails BadTerm {
    term,
    problem: :contains_command("undo"),
  }

  expect Dictation.with_terms([undo, undo], []) fails dictation.BadCommand.repeated("undo")
}

test "a delete is obeyed even where a term has its first word" {
  expect written("so | made from scratch that", [("from scratch", "X")]) == "So"
}
