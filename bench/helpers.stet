// What the programs here share.

pub fn time_of<E>(work: fn() fails E) -> Duration {
  start = Clock.monotonic()
  work()
  Clock.monotonic() - start
}

pub fn ensure(holds: Bool, what: Str) {
  if not holds { panic("wrong answer from {what}") }
}
