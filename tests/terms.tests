// A session with a list of names and terms.
import dictation { BadTerm, Command, Dictation, Mark, Settings, Term }
import ./speaking { say, start, written }

fn term(spoken: Str, form: Str) -> Term { Term { spoken, written: form } }

const names: List<Term> = dictation.standard_terms() + [
  term("jones", "Jones"),
  term("mark", "Mark"),
  term("new york", "New York"),
  term("new york times", "The New York Times"),
  term("times square", "Times Square"),
  term("mcdonald", "MacDonald"),
  term("mcdonald's", "McDonald's"),
  term("iphone", "iPhone"),
  term("acme incorporated", "Acme Inc."),
  term("h b a one c", "HbA1c"),
  term("b twelve", "B12"),
  term("covid nineteen", "COVID-19"),
  term("four oh one k", "401(k)"),
  term("seven eleven", "7-Eleven"),
  term("thousand oaks", "Thousand Oaks"),
  term("minutes", "min"),
  term("colon cancer", "colon cancer"),
  term("grace period", "grace period"),
  term("market cap", "market cap"),
  term("brand new", "brand-new"),
]

test "the standard list has the weekdays, ten months and two titles" {
  expect dictation.standard_terms().size == 26
  capitalized = """
    Monday Tuesday Wednesday Thursday Friday Saturday Sunday
    Mondays Tuesdays Wednesdays Thursdays Fridays Saturdays Sundays
    January February April June July August September October November December
    """
  for name in capitalized.words() {
    expect written("in {name.lower_ascii()}", names) == "In {name}"
  }

  expect written("ask mister and missus jones", names) == "Ask Mr. and Mrs. Jones"
  expect written("we may march in april", names) == "We may march in April"
}

test "names and terms among figures and commands" {
  expect written(
    "mister jones had covid nineteen in january period his H B A one C was seven point two percent on tuesday",
    names,
  ) == "Mr. Jones had COVID-19 in January. His HbA1c was 7.2% on Tuesday"
  expect written("my four oh one k gets five hundred dollars on fridays", names)
    == "My 401(k) gets $500 on Fridays"
  expect written("call mark | in new york scratch that | on monday", names) == "Call Mark on Monday"
}

test "a term matches whole words, in any case and however it was spaced" {
  expect written("his H B A one C was seven point two percent", names) == "His HbA1c was 7.2%"
  expect written("markets remark on mark", names) == "Markets remark on Mark"
  expect written("see ÉMILE zola", names + [term("  émile\u{a0} ZOLA ", "Émile Zola")])
    == "See Émile Zola"
}

test "the earliest term wins, and then the longest" {
  expect written("i read new york times in new york", names)
    == "I read The New York Times in New York"
  expect written("see new york times square", names) == "See The New York Times square"
  expect written("see h b a one b twelve", names) == "See h b a one B12"
}

test "a term's last word may have 's added" {
  expect written("mister jones's son met mcdonald at mcdonald's", names)
    == "Mr. Jones's son met MacDonald at McDonald's"
  expect written("new york’s b twelve's JONES'S", names) == "New York’s B12's Jones's"
  expect written("brand new's all caps iphone's", names) == "Brand-new's IPHONE'S"
  expect written("at mcdonald’s", names) == "At MacDonald’s"
  expect written("a new's york jones's's jones' 's", names) == "A new's york jones's's jones' 's"
}

test "a term with 's added may take a command that has it" {
  command = Command { spoken: "it's", action: :write(Mark { text: "=", spacing: :apart }) }
  var session = Dictation.with_terms([command], [term("the it", "IT")])
  session.hear("the it's and it's")
  expect session.text() == "IT's and ="
}

test "a term takes all of a figure or none of it" {
  expect written("take b twelve five hundred micrograms", names) == "Take B12 500 micrograms"
  expect written("plan b twelve thousand dollars", names) == "Plan b $12,000"
  expect written("meet at the seven eleven at seven eleven pm", names)
    == "Meet at the 7-Eleven at 7:11 PM"
  expect written("we planted two thousand oaks in thousand oaks", names)
    == "We planted 2000 oaks in Thousand Oaks"
  expect written("do five thirty minutes each", names) == "Do 5 30 min each"
}

test "a shorter term matches if the longest would cut a figure" {
  expect written(
    "plan b twelve dollars",
    names + [term("plan b", "Plan B"), term("plan b twelve", "P12")],
  ) == "Plan B $12"
}

test "a range's scale words and unit are part of its figure" {
  expect written("five to ten thousand oaks", names) == "5 to 10 thousand oaks"
  unit = each("dollars", "euros", "cents", "percent", "per cent")
  expect written(
    "five to ten thousand {unit} off",
    names + [term("{unit} off", "X"), term("cent", "Y")],
  ) == "5 to 10 thousand {unit} off"
}

test "a term takes no part of a number that stays in words" {
  expect written("some hundred thousand oaks", names) == "Some hundred thousand oaks"
  expect written("half a thousand oaks", names) == "Half a thousand oaks"
  expect written("at point seven eleven", names) == "At point seven eleven"
  expect written("at west point two days", names + [term("west point", "West Point")])
    == "At west point two days"
  expect written("at west point comma two days", names + [term("west point", "West Point")])
    == "At West Point, 2 days"
}

test "a hyphenated number is one word to a term" {
  spaced = term("catch twenty two", "Catch-22")
  expect written("a catch twenty-two", names + [spaced]) == "A catch 22"
  expect written("a catch twenty-two", names + [spaced, term("catch twenty-two", "Catch-22")])
    == "A Catch-22"
}

test "a term takes all of a command or none of it" {
  expect written("colon cancer colon none", names) == "Colon cancer: none"
  expect written("the grace period ends monday period the market cap is low", names)
    == "The grace period ends Monday. The market cap is low"
  expect written("is it mark question mark", names) == "Is it Mark?"
  expect written("check the brand new paragraph it is brand new", names)
    == "Check the brand\n\nIt is brand-new"
  expect written("there is no space bar", names + [term("no space bar", "NSB")]) == "There is NSB"
}

test "a term takes only the command that has its words" {
  expect written("say grace full stop", names) == "Say grace."
  expect written("say GRACE Period", names) == "Say grace period"
}

test "a command that a term takes parts the numbers around it" {
  expect written("twenty colon cancer five", names) == "20 colon cancer 5"
  expect written("call five colon thirty five", names + [term("five colon", "X")]) == "Call X 35"
}

test "the tail shows a term's first words as it would without the term" {
  var session = start(names)
  for (word, tail) in [
    ("the", "The"),
    ("colon", "The:"),
    ("cancer", "The colon cancer"),
    ("test", "The colon cancer test"),
  ] {
    session.hear(word)
    expect session.provisional() == tail
  }
}

test "a command that's committed stays, and so does one after a long pause" {
  var session = start(names)
  session.hear("the colon")
  session.commit()
  session.hear("cancer test")
  expect session.text() == "The: cancer test"
  expect written("they said grace | period then ate", names) == "They said grace. Then ate"
}

test "no term is used across a long pause, on a literal word or in spelling mode" {
  expect written("a new | york ham", names) == "A new york ham"
  expect written("please literal mark it for mark", names) == "Please mark it for Mark"
  expect written("take b literal twelve", names) == "Take b twelve"
  expect written("use start spelling b twelve stop spelling", names) == "Use b12"
  expect written("use start spelling a colon cancer", names) == "Use a: cancer"
  expect written("the literal colon cancer", names) == "The colon cancer"
  expect written("say literal grace period", names) == "Say grace."
  expect written("use start spelling | jones stop spelling jones", names) == "Use jones Jones"
}

test "no term reaches across a commit" {
  var session = start(names)
  session.hear("in new")
  session.commit()
  session.hear("york")
  expect session.text() == "In new york"
}

test "a written form is written as given, unless it starts a sentence or a case is asked for" {
  expect written("iphone sales rose in all caps new york and no caps june", names)
    == "iPhone sales rose in NEW YORK and june"
  expect written("brand new and cap brand new no caps new york", names)
    == "Brand-new and Brand-new new york"
  expect written("four oh one k", names) == "401(k)"
  expect written("the eye is no space b twelve", names + [term("eye", "i")]) == "The i isB12"
}

test "a term's period ends no sentence, and stands for a command's" {
  expect written(
    "acme incorporated pays acme incorporated comma not acme incorporated | period we agree",
    names,
  ) == "Acme Inc. pays Acme Inc., not Acme Inc. We agree"
  expect written("acme incorporated full stop we", names) == "Acme Inc. We"
  expect written("acme incorporated all caps period we", names) == "Acme Inc. WE"
  expect written("acme incorporated no space period we", names) == "Acme Inc. We"
  expect written("acme incorporated | oops scratch that period we", names) == "Acme Inc. We"
}

test "a term's period stands for a command's after a commit" {
  var session = start(names)
  session.hear("acme incorporated")
  session.commit()
  session.hear("period we")
  expect (session.committed, session.provisional()) == ("Acme Inc.", " We")
}

test "any other period is written" {
  expect written("acme incorporated period period", names) == "Acme Inc.."
  expect written("acme incorporated's period", names) == "Acme Inc.'s."
  expect written("acme incorporated close paren period", names) == "Acme Inc.)."
  expect written("acme incorporated jones period", names) == "Acme Inc. Jones."
  expect written("acme incorporated ellipsis", names) == "Acme Inc...."
  expect written("acme incorporated start spelling dot", names) == "Acme Inc.."
  expect written("so etc. period", names) == "So etc.."
}

test "a caller's own period keeps its spacing and its meaning after a term's" {
  var session = Dictation.with_terms(
    [
      Command { spoken: "dot", action: :write(Mark { text: ".", spacing: :joining }) },
      Command { spoken: "spot", action: :write(Mark { text: ".", spacing: :apart }) },
    ],
    names,
  )

  session.hear("acme incorporated dot com acme incorporated spot com")
  expect session.text() == "Acme Inc.com Acme Inc. com"
}

test "a term's digits stay apart from those after a long pause" {
  expect written("b twelve | no space seven eleven", names) == "B12 7-Eleven"
}

test "a session with a list takes settings too" {
  var session = Dictation.with_terms([], names, Settings { provisional_phrases: 1 })
  say(edit session, "jones | iphone")
  expect (session.committed, session.provisional()) == ("Jones", " iPhone")
}

fn refusal(spoken: Str, form: Str) -> Text {
  _ = start(names + [term(spoken, form)]) catch BadTerm(bad) { return "{bad}" }
  "accepted"
}

test "a blank or repeated term is refused" {
  expect refusal("", "X") == `the term "", written "X", has no spoken words`
  expect refusal(" \u{a0}", "X").ends_with("has no spoken words")
  expect refusal("smith", "") == `the term "smith", written "", has no written form`
  expect refusal("smith", " \u{a0}\n").ends_with("has no written form")
  expect refusal("New  York", "NY")
    == `the term "New  York", written "NY", has the same spoken words as another`
}

test "a term that's a command, or contains one that's always obeyed, is refused" {
  expect refusal("full stop", "X") == `the term "full stop", written "X", is a command`
  expect refusal("Scratch  That", "X").ends_with("is a command")
  expect refusal("string literal", "X")
    == `the term "string literal", written "X", contains the command "literal", which no term can take`
  expect refusal("from scratch that day", "X").contains(`the command "scratch that"`)
  expect refusal("Start Spelling bee", "X").contains(`the command "Start Spelling"`)
  expect refusal("stop stop spelling", "X").contains(`the command "stop spelling"`)
  expect refusal("From scratch", "X") == "accepted"
}

test "a term is checked against the session's own commands" {
  undo = Command { spoken: "undo", action: :delete_phrase }
  _ = Dictation.with_terms([undo], [term("string literal", "X")])

  log = term("undo log", "X")
  expect Dictation.with_terms([undo], [log]) fails BadTerm {
    term: log,
    problem: :contains_command("undo"),
  }

  expect Dictation.with_terms([undo, undo], []) fails dictation.BadCommand.repeated("undo")
}

test "a delete is obeyed even where a term has its first word" {
  expect written("so | made from scratch that", names + [term("from scratch", "X")]) == "So"
}
