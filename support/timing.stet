// The timer for test/scale.stet and the programs in speed/.
import tasks

pub data WrongValues {}

// Returns a run's result and prints how long it took. It fails if the run passes its limit.
pub fn timed<R: Copy + Owned, E: Copy>(
  title: Str,
  cpu_limit: Duration,
  run: fn() -> R fails E,
) -> R {
  start = Clock.monotonic()
  answer = tasks.isolated(limits: tasks.Limits { cpu: :total(cpu_limit) }, () => run())
  Console.print("{title}: {(Clock.monotonic() - start).micros()} us")
  answer
}

// In an optimized build each run takes under a tenth of this, and would take many times as long
// with a copy at each step.
const optimized_limit = 3s

// Times a run of a program in speed/, which returns whether its values were right.
pub fn check<E: Copy>(title: Str, run: fn() -> Bool fails E) {
  if not timed(title, optimized_limit, run) { fail WrongValues {} }
}
