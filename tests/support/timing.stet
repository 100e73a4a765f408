// Times the cases of the scripts in test/.

import tasks

// Prints how long the work took, and returns its result. It panics if the work goes over the
// limits.
pub fn timed<T: Owned + Copy>(title: Str, limits: tasks.Limits, work: fn() -> T) -> T {
  start = Clock.monotonic()
  result = tasks.isolated(limits, () => work()) catch tasks.StopReport(report) {
    panic("{title}: {report}")
  }

  Console.print("{title}: {(Clock.monotonic() - start).ms()} ms")
  result
}
