// Runs work within limits on its time and memory, and checks its answers.

import tasks
import varying { Varying }

// Does some work within limits, prints the time that it took, and returns its answer and that time.
pub fn timed<R: Copy + Owned, E: Copy + Owned>(
  title: Str,
  limits: tasks.Limits,
  work: concurrent fn() -> R fails E,
) -> (R, Duration) fails E {
  start = Clock.monotonic()
  answer = tasks.isolated(limits, f: () => work()) catch tasks.StopReport(stop) {
    Log.line("{title}: {stop}")
    panic("it didn't keep pace")
  }

  time = Clock.monotonic() - start
  Console.print("{time.ms()} ms: {title}")
  (answer, time)
}

// CPU time is sampled, so a very short limit can't be kept.
pub fn allowing(time: Duration, memory: Int) -> tasks.Limits {
  tasks.Limits { cpu: :total(time + 200ms), memory }
}

pub fn expect_right(is_right: Bool) {
  if not is_right { panic("an answer is wrong") }
}

// Each takes a few seconds at most. Work that grew with the square of its size would take minutes.
const usual_cpu = 60s

// Times some work, and checks the number that it returns.
pub fn measure_answer<E: Copy + Owned>(
  title: Str,
  expected: Int,
  work: concurrent fn() -> Int fails E,
  cpu: Duration = usual_cpu,
) fails E {
  (found, _) = timed(title, tasks.Limits { cpu: :total(cpu) }, () => work())
  if found != expected { panic("{title}: {found}, and not {expected}") }
}

// Times making a value and listing its groups, and checks how many there are.
pub fn measure<E: Copy + Owned>(
  title: Str,
  group_count: Int,
  make: concurrent fn() -> Varying<Int> fails E,
  cpu: Duration = usual_cpu,
) fails E {
  measure_answer(title, group_count, () => make().groups().size, cpu)
}
