// Adds up a list of lines.

part of varying

// A number that lines can hold.
trait Amount: Addable + Identifiable + Copy + Owned {}

pub Int is Amount {}
pub F64 is Amount {}

// Adds up some lines, which are all Ints or all F64s. A scenario that's ruled out of any line is
// ruled out of the total. Otherwise, where lines have failed, it has the first one's failure.
//
// It panics if a line is from a different space.
pub fn Space.sum<E, T: Amount>(self, lines: [Varying<T, E>]) -> Varying<T, E> {
  for line in lines { @panic_unless_same(line.space) }
  zero: T = 0
  if lines.is_empty() { return @constant(zero) }
  add_in_order(lines)
}

fn add_in_order<T: Amount, E: Key + Copy + Owned>(lines: [Varying<T, E>]) -> Varying<T, E> {
  var total = lines[0]
  for line in lines[1..] { total = total.join(line, (a, b) => a + b) }
  total
}

// This is `combine` for a function that can't fail. Generic code can only call `combine` itself if
// it's given a function that fails with E, and `sum` isn't.
fn Varying.join<T, E, R: Identifiable + Copy + Owned>(
  self,
  other: Varying<T, E>,
  f: fn(T, T) -> R,
) -> Varying<R, E> {
  paired = @diagram.pair(other.diagram)
  var ends = Ends<R, E>()
  for (left, right) in paired.ends {
    first = @outcomes[left]
    second = other.outcomes[right]
    ends.push(match first {
      :ok(a) => match second {
        :ok(b) => :ok(f(a, b))
        :failed(failure) => :failed(failure)
        :ruled_out => :ruled_out
      }
      :failed(failure) if second is not :ruled_out => :failed(failure)
      else => :ruled_out
    })
  }

  collapse(@space, paired.diagram, ends)
}
