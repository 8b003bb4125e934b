// Runs the scripts' jobs under a time limit, and prints a verdict on each.

import tasks

// Returns none if the job takes more processor time than this.
pub fn answer_within<T: Copy + Owned>(patience: Duration, job: concurrent fn() -> T) -> T? {
  tasks.isolated(tasks.Limits { cpu: :total(patience) }, job) catch _ { none }
}

// Whether the job gives the expected answer in time.
pub fn passes<T: Copy + Owned + Equal + Shown>(
  name: Str,
  patience: Duration,
  expected: T,
  job: concurrent fn() -> T,
) -> Bool {
  start = Clock.monotonic()
  answer = answer_within(patience, job)
  verdict = match answer {
    none => "too slow"
    some(it) => if it == expected { "ok" } else { "gave {it}" }
  }

  Console.print("{name}: {verdict} in {Clock.monotonic() - start}")
  answer == expected
}
