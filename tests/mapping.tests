import sim
import tasks
import varying { Space, Varying }

type Problem = no_staff | too_many(Int) | crashed

fn staff() -> Varying<Int, Problem> {
  space = Space<Problem>.new([("team", ["closed", "small", "same", "huge"])])
  space.branch("team", [("closed", 0), ("small", 4), ("same", 4), ("huge", 500)])
}

fn share(people: Int) -> Int {
  if people == 0 { fail Problem.no_staff }
  if people > 100 { fail Problem.too_many(people) }
  1000 / people
}

test "a function runs once for each different value" {
  var seen = List<Int>()
  label = staff().map(people => {
    seen.push(people)
    "{people} people"
  })

  expect seen == [0, 4, 500]
  expect label.pick([("team", "same")]) == "4 people"
}

test "a choice stops being relevant when its outcomes become equal" {
  expect staff().map(people => people > 0).relevant_choices() == ["team"]
  expect staff().map(people => people >= 0).relevant_choices().is_empty()
}

test "a failure stays in its own scenarios, through later steps" {
  doubled = staff().map(share).map(amount => amount * 2)
  expect doubled.pick([("team", "closed")]) fails :no_staff
  expect doubled.pick([("team", "small")]) == 500
  expect doubled.pick([("team", "huge")]) fails :too_many(500)
}

test "equal failures collapse, and different ones don't" {
  same = staff().map(_ => share(0))
  expect same.relevant_choices().is_empty()
  expect staff().map(people => share(people + 200)).relevant_choices() == ["team"]
}

test "recover replaces the failures that it chooses to" {
  shares =
    staff().map(share).recover(problem => if problem is :no_staff { 0 } else { fail problem })
  expect shares.pick([("team", "closed")]) == 0
  expect shares.pick([("team", "small")]) == 250
  expect shares.pick([("team", "huge")]) fails :too_many(500)
  expect shares.recover(_ => 0).map(amount => amount % 250).relevant_choices().is_empty()
}

test "recover runs once for each different failure, and never for a value" {
  var seen = List<Problem>()
  _ = staff().map(people => share(if people == 500 { 4 } else { people * 50 })).recover(problem => {
    seen.push(problem)
    0
  })

  expect seen == [:no_staff, :too_many(200)]
}

test "a function can isolate a panic, and make it one scenario's failure" {
  sim.allow_panics(1)
  shares = staff().map(people => {
    tasks.isolated(() => 1000 / people) catch _ { fail Problem.crashed }
  })

  expect shares.pick([("team", "closed")]) fails :crashed
  expect shares.pick([("team", "small")]) == 250
}

test "values that are == stay apart if a function can tell them apart" {
  space = Space.new([("side", ["left", "right"])])
  inverse = space.branch("side", [("left", 0.0), ("right", -0.0)]).map(zero => 1.0 / zero)
  expect inverse.pick([("side", "left")]) > 0.0 and inverse.pick([("side", "right")]) < 0.0

  sets = space.branch("side", [("left", Set.of([1, 2])), ("right", Set.of([2, 1]))])
  expect sets.map(set => set.keys()).pick([("side", "right")]) == [2, 1]
}

test "NaN in every scenario depends on nothing" {
  expect staff().map(_ => 0.0 / 0.0).relevant_choices().is_empty()
}

pub type Invoice { lines: List<Int> }
pub Invoice is varying.Identifiable { may read }

test "a record with private fields can vary, once it has a line" {
  invoice = staff().map(people => Invoice { lines: [people] })
  expect invoice.pick([("team", "huge")]).lines == [500]
}

fn scale(amount: Int, factor: Int) -> Int { amount * factor }

pub type Rule { name: Text, apply: fn(Int) -> Int }

pub Rule is varying.Identifiable {
  fn identify(self, edit identity: varying.Identity) { @name.identify(edit identity) }
}

test "a stored function can vary, in a record that identifies itself" {
  rule = staff().map(people => Rule { name: "times {people}", apply: scale(_, people) })
  expect rule.groups().size == 3
  expect rule.map(each_rule => each_rule.apply(10)).pick([("team", "same")]) == 40
}
