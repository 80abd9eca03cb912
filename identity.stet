// Decides which outcomes are equal.
//
// `==` won't do for that. It says that 0.0 is -0.0 and ignores a Map's order, though a later
// function can tell those apart, and it says that NaN isn't itself.

part of varying

// A type whose values can be outcomes. Numbers, text, collections, tuples, optionals, variants and
// `data` records are Identifiable if their parts are. Any other record needs a line in its own
// module: `pub Invoice is Identifiable { may read }`.
pub trait Identifiable reads {
  // Adds everything that sets this value apart from others of its type.
  identify(self, edit identity: Identity) uses nothing
}

// Two values of one type have the same identity exactly when nothing can tell them apart. No
// identity is the start of another of the same type, so a value's parts can be added end to end.
pub type Identity { bytes: List<u8> }

fn identity_of<T: Identifiable>(value: T) -> Identity {
  var identity = Identity { bytes: [] }
  value.identify(edit identity)
  identity
}

u8 is Identifiable {
  fn identify(self, edit identity: Identity) { identity.bytes.push(self) }
}

u64 is Identifiable {
  fn identify(self, edit identity: Identity) { identity.bytes.put_le64(self) }
}

Int is Identifiable {
  fn identify(self, edit identity: Identity) { u64.wrap(self).identify(edit identity) }
}

u16 is Identifiable {
  fn identify(self, edit identity: Identity) { Int(self).identify(edit identity) }
}

u32 is Identifiable {
  fn identify(self, edit identity: Identity) { Int(self).identify(edit identity) }
}

i8 is Identifiable {
  fn identify(self, edit identity: Identity) { Int(self).identify(edit identity) }
}

i16 is Identifiable {
  fn identify(self, edit identity: Identity) { Int(self).identify(edit identity) }
}

i32 is Identifiable {
  fn identify(self, edit identity: Identity) { Int(self).identify(edit identity) }
}

Char is Identifiable {
  fn identify(self, edit identity: Identity) { Int(self).identify(edit identity) }
}

i128 is Identifiable {
  fn identify(self, edit identity: Identity) {
    u64.wrap(self >> 64).identify(edit identity)
    u64.wrap(self).identify(edit identity)
  }
}

Bool is Identifiable {
  fn identify(self, edit identity: Identity) {
    identity.bytes.push(if self { 1 } else { 0 })
  }
}

F32 is Identifiable {
  fn identify(self, edit identity: Identity) { @bits().identify(edit identity) }
}

F64 is Identifiable {
  fn identify(self, edit identity: Identity) { @bits().identify(edit identity) }
}

// Their stand-ins make all NaNs one, but unlike an F32's, their bits tell those apart.
half.F16 is Identifiable {
  fn identify(self, edit identity: Identity) { @bits().identify(edit identity) }
}

half.BF16 is Identifiable {
  fn identify(self, edit identity: Identity) { @bits().identify(edit identity) }
}

Duration is Identifiable {
  fn identify(self, edit identity: Identity) { @micros().identify(edit identity) }
}

Moment is Identifiable {
  fn identify(self, edit identity: Identity) { @micros().identify(edit identity) }
}

Text is Identifiable {
  fn identify(self, edit identity: Identity) {
    @size.identify(edit identity)
    identity.bytes.extend(self)
  }
}

List<T: Identifiable> is Identifiable {
  fn identify(self, edit identity: Identity) {
    @size.identify(edit identity)
    for item in self { item.identify(edit identity) }
  }
}

type_parts.Array<T: Identifiable, n> is Identifiable {
  fn identify(self, edit identity: Identity) {
    for item in self { item.identify(edit identity) }
  }
}

Deque<T: Identifiable> is Identifiable {
  fn identify(self, edit identity: Identity) {
    @size.identify(edit identity)
    for item in self { item.identify(edit identity) }
  }
}

Set<K: Key + Identifiable> is Identifiable {
  fn identify(self, edit identity: Identity) {
    @size.identify(edit identity)
    for key in self { key.identify(edit identity) }
  }
}

Map<K: Key + Identifiable, V: Identifiable> is Identifiable {
  fn identify(self, edit identity: Identity) {
    @size.identify(edit identity)
    for key, value in self {
      key.identify(edit identity)
      value.identify(edit identity)
    }
  }
}

sorted.SortedSet<K: Key + Ordered + Copy + Owned + Identifiable> is Identifiable {
  fn identify(self, edit identity: Identity) { @stand_in().identify(edit identity) }
}

sorted.SortedMap<K: Key + Ordered + Copy + Owned + Identifiable, V: Copy + Owned + Identifiable> is Identifiable {
  fn identify(self, edit identity: Identity) { @stand_in().identify(edit identity) }
}

Heap<T: Identifiable> is Identifiable {
  fn identify(self, edit identity: Identity) {
    @size.identify(edit identity)
    for item in @unordered() { item.identify(edit identity) }
  }
}

Url is Identifiable {
  fn identify(self, edit identity: Identity) { (copy Str(self)).identify(edit identity) }
}

json.Fields is Identifiable {
  fn identify(self, edit identity: Identity) {
    @names.identify(edit identity)
    @values.identify(edit identity)
  }
}

time.Timestamp is Identifiable {
  fn identify(self, edit identity: Identity) { Identifiable.identify(@stand_in(), edit identity) }
}

math.ExactSum is Identifiable {
  fn identify(self, edit identity: Identity) { Identifiable.identify(@stand_in(), edit identity) }
}

random.Rng is Identifiable {
  fn identify(self, edit identity: Identity) { Identifiable.identify(@stand_in(), edit identity) }
}

every Decimal is Identifiable {
  fn identify(self, edit identity: Identity) { @units.identify(edit identity) }
}

every Index is Identifiable {
  fn identify(self, edit identity: Identity) { Int(self).identify(edit identity) }
}

every record of Identifiable is Identifiable {
  fn identify(self, edit identity: Identity) {
    for part in Self { self[part].identify(edit identity) }
  }
}

every wrapper of Identifiable is Identifiable {
  fn identify(self, edit identity: Identity) {
    for part in Self { self[part].identify(edit identity) }
  }
}

every variant of Identifiable is Identifiable {
  fn identify(self, edit identity: Identity) {
    match self {
      for case(values) => {
        case.index.identify(edit identity)
        for part in case { values[part].identify(edit identity) }
      }
    }
  }
}

// This comes last, so it's only for types whose parts are hidden.
every StandIn of Identifiable is Identifiable {
  fn identify(self, edit identity: Identity) {
    _ = keeps_everything<Self>
    @stand_in().identify(edit identity)
  }
}

// A stand-in that left something out would merge different outcomes, so it stops the build.
const keeps_everything<T: StandIn>: Bool = refuse_unless_lossless<T>()

fn refuse_unless_lossless<T: StandIn>() -> Bool {
  if T.is_lossless { return true }
  fail type_parts.Refused {
    message: "This type's stand-in isn't lossless, so it needs its own line for Identifiable.",
  }
}
