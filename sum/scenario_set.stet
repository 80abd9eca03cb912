// A set of scenarios, such as those that remain in a line.

import ../diagram { Diagram }

// It has every scenario but those at the end that's left out, if there is one. It's cheap to copy.
pub type ScenarioSet { pub readonly diagram: Frozen<Diagram>, pub readonly left_out: Size? }

pub spec fn ScenarioSet.has(self, scenario: [Int]) -> Bool { @diagram.remains(scenario, @left_out) }

pub spec fn ScenarioSet.is_within(self, other: ScenarioSet) -> Bool {
  every scenario: List<Int> {
    if @has(scenario) { other.has(scenario) }
  }
}

// Returns the set of all the scenarios of some choices.
pub fn ScenarioSet.all(option_counts: [Size]) -> ScenarioSet {
  claim result.diagram.has_option_counts(option_counts) and result.left_out is none

  ScenarioSet { diagram: Frozen.of(Diagram.constant(option_counts)), left_out: none }
}

// Returns the scenarios that don't reach a diagram's end.
pub fn ScenarioSet.without(diagram: Diagram, left_out: Size?) -> ScenarioSet {
  claim result.diagram.has_choices_of(diagram)
  claim every scenario: List<Int> { result.has(scenario) == diagram.remains(scenario, left_out) }

  of_ends(diagram, List.filled_by(diagram.end_count(), end => left_out != end))
}

pub fn ScenarioSet.intersection(self, other: ScenarioSet) -> ScenarioSet {
  claim result.diagram.has_choices_of(@diagram)
  claim every scenario: List<Int> {
    result.has(scenario) == (@has(scenario) and other.has(scenario))
  }

  paired = @diagram.pair(other.diagram)
  of_ends(paired.diagram, paired.ends.map(((own, theirs)) => {
    @left_out != own and other.left_out != theirs
  }))
}

pub fn ScenarioSet.implies(self, other: ScenarioSet) -> Bool {
  claim if result { @is_within(other) }

  ends = @diagram.pair(other.diagram).ends
  ends.all(((own, theirs)) => @left_out == own or other.left_out != theirs)
}

fn of_ends(diagram: Diagram, is_kept: [Bool]) -> ScenarioSet {
  require is_kept.size == diagram.end_count()

  claim result.diagram.has_choices_of(diagram)
  claim every scenario: List<Int> {
    result.has(scenario) == (diagram.is_scenario(scenario) and is_kept[diagram.end(scenario)])
  }

  merged = diagram.label(is_kept)
  ScenarioSet { diagram: merged.diagram, left_out: merged.labels.find(false) }
}
