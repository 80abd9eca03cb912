// Values that vary with named choices, so that one calculation covers every scenario.
//
// space.stet makes values, operations.stet and sum/ make others from them, and
// questions.stet reads them. terms.stet has the words that their claims use.

pub module

part collapsing
part identity
part operations
part outcomes
part proofs/varying
part questions
part space
part sum/by_choice
part sum/choosing
part sum/in_order
part sum/proofs/lines
part sum/remaining
part terms

import big { Nat }
import half
import json
import math
import random
import siphash
import sorted
import splitmix
import time
import type_parts

import ./diagram { Diagram, all_scenarios, differ_only_at, has_options }
import ./nesting
import ./numbering
import ./packed { Packed }
import ./sum/scenario_set { ScenarioSet }
import ./sum/subtotals { Part, Subtotals }

// A T in each remaining scenario of a space, or an E where its calculation failed. All of them
// remain until it's narrowed. It's cheap to copy.
pub type Varying<T: Identifiable + Copy + Owned, E: Key + Copy + Owned = NoFailure> {
  space: Space<E>,
  diagram: Frozen<Diagram>,
  outcomes: Frozen<List<Status<T, E>>>,
  // The scenarios that are ruled out share an end, if there are any.
  ruled_out: Size?,
  // Different values seldom share this hash. Only speed depends on that.
  fingerprint: u64,
}
  claim @space.fits(@diagram) and @diagram.is_minimal()
  // There's an outcome for each of the diagram's ends, and no two are the same.
  claim @outcomes.size == @diagram.end_count()
  claim every i in 0..@outcomes.size {
    every j in 0..@outcomes.size { @outcomes[i].is_same_as(@outcomes[j]) == (i == j) }
  }

  claim if @ruled_out is some(end) { end < @outcomes.size }
  claim every end in 0..@outcomes.size { (@outcomes[end] is :ruled_out) == (@ruled_out == end) }
