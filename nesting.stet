// Hangs a diagram from each end of another.

import ./diagram { Diagram, Labeled, Paired }
import ./numbering

// Each end of the result stands for an end of `outer`, and the end that the same scenario reaches
// in that end's own diagram, `inners[end]`. The fingerprints hint at which of those are repeats.
//
// It's `internal` for the same reason as `merge_ends`.
internal fn nest(outer: Diagram, inners: [Frozen<Diagram>], fingerprints: [u64]) -> Paired {
  proved require inners.size == outer.end_count()

  claim result.diagram.has_choices_of(outer) and result.diagram.end_count() == result.ends.size
  claim every scenario: List<Int> {
    if outer.is_scenario(scenario) {
      (outer_end, inner_end) = result.ends[result.diagram.end(scenario)]
      outer_end == outer.end(scenario) and inner_end == inners[outer_end].end(scenario)
    }
  }

  // Many ends usually have the same diagram, which then only has to be followed once.
  shapes = numbering.number_large(inners, fingerprints)
  wanted = outer.label(shapes.numbers.map(number => some(number)))
  inner_ends = follow(wanted, shapes.keys, 0, shapes.keys.size)

  paired = outer.pair(inner_ends.diagram)
  ends = paired.ends.map(((outer_end, end)) => {
    (outer_end, inner_ends.labels[end] else panic("every scenario wants a shape"))
  })

  Paired { diagram: paired.diagram, ends }
}

// A diagram with a number at each end, or none for scenarios that are of no interest.
type Marked = Labeled<Size?>

// `wanted` labels some scenarios with a shape in `first..limit`. Returns a diagram that labels each
// of those with its end in that shape.
//
// Pairing all the shapes would multiply their sizes. Here each is first cut down to the scenarios
// that want it, and they're joined by halves so that no shape is copied many times.
fn follow(wanted: Marked, shapes: [Frozen<Diagram>], first: Size, limit: Size) -> Marked {
  require first < limit
  proved require limit <= shapes.size
  decreases limit - first

  claim result.diagram.has_choices_of(wanted.diagram)
  claim every scenario: List<Int> {
    if wanted.diagram.is_scenario(scenario) {
      match wanted.at(scenario) {
        some(shape) => if first <= shape < limit {
          result.at(scenario) is some(end) and end == shapes[shape].end(scenario)
        }
        none => result.at(scenario) is none
      }
    }
  }

  if limit - first == 1 {
    paired = wanted.diagram.pair(shapes[first])
    return paired.diagram.label(paired.ends.map(((at, end)) => wanted.labels[at].map(_ => end)))
  }

  middle = (first + limit) / 2
  low = follow(only(wanted, first, middle), shapes, first, middle)
  high = follow(only(wanted, middle, limit), shapes, middle, limit)
  paired = low.diagram.pair(high.diagram)
  paired.diagram.label(paired.ends.map(((a, b)) => low.labels[a] else high.labels[b]))
}

fn only(wanted: Marked, first: Size, limit: Size) -> Marked {
  claim result.diagram.has_choices_of(wanted.diagram)
  claim every scenario: List<Int> {
    if wanted.diagram.is_scenario(scenario) {
      result.at(scenario)
        == if wanted.at(scenario) is some(shape) and first <= shape < limit {
          wanted.at(scenario)
        } else {
          none
        }
    }
  }

  wanted.diagram.label(wanted.labels.map(shape => {
    if shape is some(n) and first <= n < limit { shape } else { none }
  }))
}
