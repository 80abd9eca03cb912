// What a value is in one scenario.
//
// There are two types for that, which differ in one case. Every Varying stores a Status, since a
// scenario may be ruled out. Callers are given an Outcome, since they only ask about scenarios that
// remain, and their matches would otherwise need an arm that's never taken. A `where` on Status
// wouldn't spare them that arm. Only `groups` and `describe` convert between the two.

part of varying

// What a value is in one remaining scenario.
pub type Outcome<T: Owned, E: Owned = NoFailure> = ok(T) | failed(E)

// Returns the value, or fails as its calculation did.
pub fn Outcome.value<T, E: Copy + Owned>(self) -> read T fails E {
  match self {
    :ok(value) => value
    :failed(failure) => fail failure
  }
}

// What a value is in any scenario: its outcome, unless that scenario is ruled out. Callers only
// meet this in claims.
pub type Status<T: Owned, E: Owned = NoFailure> = ok(T) | failed(E) | ruled_out

fn Outcome.status<T: Copy + Owned, E: Copy + Owned>(self) -> Status<T, E> {
  match self {
    :ok(value) => :ok(value)
    :failed(failure) => :failed(failure)
  }
}

fn Status.outcome<T: Copy + Owned, E: Copy + Owned>(self) -> Outcome<T, E>? {
  claim if result is some(outcome) { @stores(outcome) } else { self is :ruled_out }

  match self {
    :ok(value) => Outcome<T, E>.ok(value)
    :failed(failure) => Outcome<T, E>.failed(failure)
    :ruled_out => none
  }
}

// Returns how a call ends, as a status.
fn attempt<T: Owned, E: Owned>(f: fn() -> T fails E) -> Status<T, E> {
  Status<T, E>.ok(f()) catch failure { :failed(failure) }
}

// Says what wins when two statuses meet. Being ruled out wins over a failure, and this one's
// failure wins over the other's. Only if both are values does `f` decide. The claims state this
// table for themselves, so that a slip here can't change them too.
fn Status.combine<T: Owned, E: Copy + Owned, U: Owned, R: Owned>(
  self,
  other: Status<U, E>,
  f: fn(T, U) -> Status<R, E>,
) -> Status<R, E> {
  match self {
    :ok(a) => match other {
      :ok(b) => f(a, b)
      :failed(failure) => :failed(failure)
      :ruled_out => :ruled_out
    }
    :failed(failure) if other is not :ruled_out => :failed(failure)
    else => :ruled_out
  }
}
