// Gives a diagram's ends labels, and merges those whose labels are equal.

part of diagram

// A minimal diagram, with a different label at each end.
pub type Labeled<L: Key + Copy + Owned> {
  pub readonly diagram: Frozen<Diagram>,
  pub readonly labels: List<L>,
}
  claim @labels.size == @diagram.end_count() and @diagram.is_minimal()
  claim has_no_repeats(@labels)

pub spec fn Labeled.at(self, scenario: [Int]) -> L {
  require @diagram.is_scenario(scenario)

  @labels[@diagram.end(scenario)]
}

// It's `internal` for the same reason as `merge_ends`.
internal fn Diagram.label<L: Key + Copy + Owned>(self, labels: [L]) -> Labeled<L> {
  proved require labels.size == @end_count()

  claim result.diagram.has_choices_of(self)
  claim every scenario: List<Int> {
    if @is_scenario(scenario) { result.at(scenario) == labels[@end(scenario)] }
  }

  numbered = numbering.number_all(labels)
  merged = @merge_ends(numbered.numbers, numbered.keys.size)
  Labeled { diagram: Frozen.of(merged), labels: numbered.keys }
}
