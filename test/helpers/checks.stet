// How test/large.stet and the programs in timed/ check an answer, and a limit on time.

import tasks

pub fn check(holds: Bool, rule: Str) {
  if not holds { panic("broken: {rule}") }
}

// Fails if the work takes ten seconds. It counts the processor's time, which other jobs don't use
// up.
pub fn promptly(label: Str, work: concurrent fn()) {
  start = Clock.monotonic()
  tasks.isolated(limits: tasks.Limits { cpu: :total(10s) }, work) catch e {
    Console.print("{label}: stopped")
    fail e
  }

  Console.print("{label}: {Clock.monotonic() - start}")
}
