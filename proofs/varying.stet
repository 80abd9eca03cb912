// The lemmas that the claims of varying.stet use.

part of varying

proof fn relevant_if_consulted<T: Identifiable + Copy + Owned, E: Key + Copy + Owned>(
  value: Varying<T, E>,
  choice: Size,
) {
  require choice < value.space.choice_count()

  claim value.depends_on(choice) == value.diagram.consults(choice)

  if value.diagram.consults(choice) {
    diagram.consulted_choices_matter(value.diagram, choice)
    found = value.diagram.fork(choice)
    prove value.is_scenario(found.first) and value.is_scenario(found.second)
    prove not value.at(found.first).is_same_as(value.at(found.second))
  } else {
    prove every first: List<Int> {
      every second: List<Int> {
        if value.is_scenario(first)
            and value.is_scenario(second)
            and differ_only_at(first, second, choice) {
          value.diagram.end(first) == value.diagram.end(second)
        }
      }
    } by {
      diagram.other_choices_never_matter(value.diagram, choice, first, second)
    }
  }
}
