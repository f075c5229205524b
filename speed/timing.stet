import tasks

// Each run takes under a tenth of this, and would take many times as long with a copy at each step.
const cpu_limit = 3s

pub data WrongValues {}

// Times a run, which returns whether its values were right.
pub fn check<E: Copy>(title: Str, run: fn() -> Bool fails E) {
  start = Clock.monotonic()
  is_right = tasks.isolated(limits: tasks.Limits { cpu: :total(cpu_limit) }, () => run())
  Console.print("{title}: {(Clock.monotonic() - start).micros()} us")
  if not is_right { fail WrongValues {} }
}
