// The questions that a caller can ask of a value. Each puts it to the diagram, and names the
// answer.

part of varying

// Returns the value of the remaining scenarios that have the named options, or fails as their
// calculation did. Choices can be in any order, and can be left out if that leaves one outcome.
//
// It fails with `BadName.ruled_out` if none of those scenarios remains, and with
// `BadName.missing_choice` if they have several outcomes. A scenario's own failure is passed on
// unchanged, so if E is BadName too, the two can look alike.
pub fn Varying.pick(self, scenario: [(Text, Text)]) -> T fails E | BadName {
  // These two are about the call's own refusals. They don't count an E that it passes on.
  claim (fails BadName) == not @is_settled_by(scenario)
  claim (fails BadName.ruled_out) == (@space.accepts(scenario) and not @has_match(scenario))

  // A claim can't compare the failure with an E. proved.stet does, for two types.
  claim every whole: List<Int> {
    if @is_settled_by(scenario) and @space.matches(whole, scenario) {
      match @at(whole) {
        :ok(value) => succeeds and identical(result, value)
        :failed(_) => fails
        :ruled_out => true
      }
    }
  }

  match @outcomes[@end_for(scenario)] {
    :ok(value) => value
    :failed(failure) => fail failure
    :ruled_out => panic("that end isn't picked")
  }
}

// Returns the end of all the remaining scenarios that have the named options.
fn Varying.end_for(self, named: [(Text, Text)]) -> Size fails BadName {
  claim succeeds == @is_settled_by(named)
  claim (fails BadName.ruled_out) == (@space.accepts(named) and not @has_match(named))
  claim every scenario: List<Int> {
    if succeeds and @is_match(scenario, named) { result == @diagram.end(scenario) }
  }

  given = @space.positions_in(named)
  proof matches_are_candidates(self, given, named)
  match @diagram.pick(given, @ruled_out) {
    :end(end) => end
    :undecided(choice) => fail BadName.missing_choice(@space.choices.by_name.key_at(choice))
    :ruled_out => fail BadName.ruled_out
  }
}

// An outcome, and how many scenarios have it. A few dozen choices would overflow an Int.
pub data Group<T: Owned, E: Owned = NoFailure> { outcome: Outcome<T, E>, count: Nat }

// Returns a group for each different outcome. The counts cover every remaining scenario.
//
// Groups are in the order of their first remaining scenarios, where those are listed like the
// digits of a counter: options as they were declared, and the last choice changing fastest.
pub fn Varying.groups(self) -> List<Group<T, E>> {
  claim every group in result {
    group.count.value() > 0
      and group.count.value()
        == @space.scenarios().count(scenario => @at(scenario).is_outcome(group.outcome))
  }

  claim every scenario: List<Int> {
    if @remains(scenario) {
      any group in result { @at(scenario).is_outcome(group.outcome) }
    }
  }

  claim every i in 0..result.size {
    every j in 0..i { not result[i].outcome.is_same_as(result[j].outcome) }
  }

  counts = @diagram.scenario_counts()
  prove every end in 0..counts.size {
    counts[end].value() > 0
      and counts[end].value()
        == @space.scenarios().count(scenario => @at(scenario).is_same_as(@outcomes[end]))
  } by {
    ends_count_outcomes(self, end)
  }

  var groups = List<Group<T, E>>()
  groups.reserve(counts.size)
  spec var group_ends = List<Size>()
  for end, status in @outcomes {
    invariant group_ends.size == groups.size
    invariant every i, group in groups {
      group_ends[i] < end
        and group.count == counts[group_ends[i]]
        and @outcomes[group_ends[i]].stores(group.outcome)
        and every j in 0..i { group_ends[j] < group_ends[i] }
    }

    invariant every earlier in 0..end {
      @outcomes[earlier] is :ruled_out or group_ends.has(earlier)
    }

    if status.outcome() is some(outcome) {
      groups.push(Group { outcome, count: counts[end] })
      spec group_ends += [end]
    }
  }

  prove every i, group in groups {
    @space.scenarios().count(scenario => @at(scenario).is_outcome(group.outcome))
      == @space.scenarios().count(scenario => @at(scenario).is_same_as(@outcomes[group_ends[i]]))
  }

  groups
}

// Returns how many scenarios remain, which may be none.
pub fn Varying.scenario_count(self) -> Nat {
  claim result.value() == @space.scenarios().count(scenario => @at(scenario) is not :ruled_out)

  all = @space.scenario_count()
  end = @ruled_out else return all
  proof ends_count_outcomes(self, end)
  prove every scenario in @space.scenarios() {
    @at(scenario).is_same_as(@outcomes[end]) == (@at(scenario) is :ruled_out)
  }

  all.checked_sub(@diagram.scenario_counts()[end]) else panic("they're some of the space's")
}

// Returns each choice for which two remaining scenarios differ in it alone, and have different
// outcomes. They're in the order that they were declared.
//
// So if narrowing has left choices that can only change together, none of those is listed. A value
// can then have several outcomes, and no relevant choice.
pub fn Varying.relevant_choices(self) -> List<Text> {
  claim result == range_list(0, @space.choice_count())
    .filter(choice => @depends_on(choice))
    .map(choice => @space.choice_name(choice))

  prove every choice in 0..@space.choice_count() {
    @depends_on(choice) == @diagram.turns_on(choice, @ruled_out)
  } by {
    relevant_if_ends_differ(self, choice)
  }

  relevance = @diagram.relevance(@ruled_out)
  var names = List<Text>()
  for done, matters in relevance {
    invariant names == range_list(0, done)
      .filter(choice => @depends_on(choice))
      .map(choice => @space.choice_name(choice))

    prove matters == @depends_on(done)
    if matters { names.push(@space.choices.by_name.key_at(done)) }
  }

  names
}

// Options for some choices, as `pick` takes them, and how many scenarios have them all.
pub data Description { options: List<(Text, Text)>, count: Nat }

pub data Descriptions { listed: List<Description>, has_more: Bool }

// Says which remaining scenarios have an outcome, in up to `limit` descriptions. Every scenario
// that fits one remains and has that outcome, and none fits two. They're in the order of their
// first scenarios.
//
// Going through the choices as they were declared, a description names one if, given the options
// named so far, changing it alone can change whether a scenario remains with that outcome.
pub fn Varying.describe(self, outcome: Outcome<T, E>, limit: Int) -> Descriptions {
  require limit >= 0

  claim result.listed.size <= limit and (result.listed.size == limit or not result.has_more)
  claim every description in result.listed { @space.is_counted(description) }
  claim every scenario: List<Int> {
    every description in result.listed {
      if @space.matches(scenario, description.options) { @at(scenario).is_outcome(outcome) }
    }
  }

  claim every scenario: List<Int> {
    every i in 0..result.listed.size {
      every j in 0..i {
        not (@space.matches(scenario, result.listed[i].options)
          and @space.matches(scenario, result.listed[j].options))
      }
    }
  }

  claim every scenario: List<Int> {
    if @is_scenario(scenario) and @at(scenario).is_outcome(outcome) and not result.has_more {
      any description in result.listed { @space.matches(scenario, description.options) }
    }
  }

  end = @end_with(outcome) else return Descriptions { listed: [], has_more: false }
  trails = @diagram.describe(end, limit)
  listed = trails[..min(limit, trails.size)].map(trail => @space.description(trail))
  prove every scenario: List<Int> {
    if @is_scenario(scenario) {
      diagram.is_described(trails, scenario, @at(scenario).is_outcome(outcome), limit)
        and every at, description in listed {
          @space.matches(scenario, description.options) == trails[at].covers(scenario)
        }
    }
  }

  Descriptions { listed, has_more: trails.size > limit }
}

fn Varying.end_with(self, outcome: Outcome<T, E>) -> Size? {
  claim if result is some(end) { end < @outcomes.size }
  claim every end in 0..@outcomes.size { @outcomes[end].is_outcome(outcome) == (result == end) }

  key = outcome_key(outcome.status())
  for end, own in @outcomes {
    invariant every earlier in 0..end { not @outcomes[earlier].is_outcome(outcome) }

    if outcome_key(own) == key { return end }
  }

  none
}

fn Space.description(self, trail: diagram.Trail) -> Description {
  claim @is_counted(result)
  claim every scenario: List<Int> {
    if @is_scenario(scenario) { @matches(scenario, result.options) == trail.covers(scenario) }
  }

  given = trail.options(@choices.by_name.size)
  options = @names_of(given)
  prove every scenario: List<Int> {
    if @is_scenario(scenario) { @matches(scenario, options) == has_options(scenario, given) }
  } by {
    positions_match_names(self, given, options, scenario)
  }

  prove every scenario in @scenarios() {
    @matches(scenario, options) == has_options(scenario, given)
  } by {
    positions_match_names(self, given, options, scenario)
  }

  Description { options, count: @count_with(given) }
}
