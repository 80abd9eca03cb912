// A small space that several files' tests share. budget.tests has a larger one.

import varying { Space }

pub fn office_and_supplier<E: Key + Copy + Owned>() -> Space<E> {
  Space<E>.new([("office", ["stay", "move"]), ("supplier", ["acme", "bolt", "core"])])
}
