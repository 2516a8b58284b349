test "a command is found in any case, however it was spaced" {
  commands = CommandTable.new([mark("  Flèche \t DROITE ", "→", :apart)])
  expect commands.action(["FLÈCHE", "droite"]) == :write(Mark { text: "→", spacing: :apart })
  expect commands.action(["flèche"]) is none
}

test "only a command's first words could continue" {
  commands = CommandTable.new([mark("a b c", "*", :apart)])
  expect commands.could_continue(["a"]) and commands.could_continue(["a", "b"])
  expect not commands.could_continue(["a", "b", "c"]) and not commands.could_continue(["b"])
}

test "a blank or repeated command is refused" {
  expect CommandTable.new([mark(" ", "*", :apart)]) fails :blank
  expect CommandTable.new(standard() + [mark("New  Line", "*", :apart)]) fails :repeated(
    "New  Line"
  )
}

test "no command may start with the literal command" {
  longer = mark("literal comma", "*", :apart)
  expect CommandTable.new(standard() + [longer]) fails :starts_with_literal("literal comma")
  expect CommandTable.new([longer] + standard()) fails :starts_with_literal("literal comma")
  _ = CommandTable.new(standard() + [mark("literally comma", "*", :apart)])
}

test "a refusal names the command" {
  expect "{BadCommand.repeated("cap")}" == "the command \"cap\" is in the table twice"
  expect "{BadCommand.blank}" == "a command has no words"
  expect "{BadCommand.starts_with_literal("literal x")}"
    == "the command \"literal x\" starts with the literal command"
}
