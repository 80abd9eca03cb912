import varying { BadName, NoFailure, Space }

import ./spaces { office_and_supplier }

test "a branch gives each option its value, in whatever order they're written" {
  price =
    office_and_supplier<NoFailure>().branch("supplier", [("core", 30), ("acme", 10), ("bolt", 20)])
  expect price.pick([("office", "stay"), ("supplier", "acme")]) == 10
  expect price.pick([("supplier", "bolt"), ("office", "move")]) == 20
  expect price.pick([("supplier", "core")]) == 30
  expect price.relevant_choices() == ["supplier"]
}

test "a choice whose branches are all equal isn't relevant" {
  city = office_and_supplier<NoFailure>().branch("office", [("stay", "Leeds"), ("move", "Leeds")])
  expect city.relevant_choices().is_empty() and city.pick([]) == "Leeds"
}

test "a choice with one option isn't relevant" {
  only = Space.new([("color", ["black"])]).branch("color", [("black", 1)])
  expect only.relevant_choices().is_empty() and only.pick([("color", "black")]) == 1
}

test "a constant needs no choices" {
  expect office_and_supplier<NoFailure>().constant(7).pick([]) == 7
  expect Space.new([]).constant(7).pick([]) == 7
}

test "a space needs different names, and an option for each choice" {
  expect Space.new([("a", ["x"]), ("a", ["y"])]) fails :repeated_choice("a")
  expect Space.new([("a", ["x", "x"])]) fails :repeated_option("a", "x")
  expect Space.new([("a", [])]) fails :no_options("a")
}

test "a branch needs each option once" {
  space = office_and_supplier<NoFailure>()
  expect space.branch("ofice", [("stay", 1)]) fails :unknown_choice("ofice")
  expect space.branch("office", [("stay", 1)]) fails :missing_option("office", "move")
  expect space.branch("office", [("stay", 1), ("go", 2)]) fails :unknown_option("office", "go")
  expect space.branch("office", [("stay", 1), ("stay", 2)]) fails :repeated_option("office", "stay")
}

test "a scenario needs each relevant choice once, and no unknown name" {
  rent = office_and_supplier<NoFailure>().branch("office", [("stay", 1), ("move", 2)])
  expect rent.pick([("supplier", "acme")]) fails :missing_choice("office")
  expect rent.pick([("office", "stay"), ("office", "move")]) fails :repeated_choice("office")
  expect rent.pick([("office", "stay"), ("cat", "tom")]) fails :unknown_choice("cat")
  expect rent.pick([("office", "stay"), ("supplier", "x")]) fails :unknown_option("supplier", "x")
}

test "two spellings of one letter are different names" {
  composed = "caf\u{e9}"
  decomposed = "cafe\u{301}"
  price =
    Space.new([("venue", [composed, decomposed])]).branch("venue", [(composed, 1), (decomposed, 2)])
  expect price.pick([("venue", composed)]) == 1 and price.pick([("venue", decomposed)]) == 2
  expect price.pick([("venue", "cafe")]) fails :unknown_option("venue", "cafe")
}

test "a bad name says what's wrong" {
  expect "{BadName.unknown_choice("office")}" == "there's no choice named 'office'"
  expect "{BadName.repeated_choice("office")}" == "the choice 'office' is given twice"
  expect "{BadName.missing_choice("office")}"
    == "the value depends on 'office', which the scenario leaves out"
  expect "{BadName.no_options("office")}" == "the choice 'office' has no options"
  expect "{BadName.unknown_option("office", "go")}" == "the choice 'office' has no option 'go'"
  expect "{BadName.repeated_option("office", "move")}"
    == "the option 'move' of 'office' is given twice"
  expect "{BadName.missing_option("office", "move")}"
    == "there's no value for the option 'move' of 'office'"
  expect "{BadName.ruled_out}" == "every scenario with those options is ruled out"
}
