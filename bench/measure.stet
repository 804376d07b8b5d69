// How every benchmark times a job, and says that it missed its mark.

pub data Failed { why: Text }

pub Failed is Shown {
  fn text(self) -> Text { @why }
}

pub fn check(is_met: Bool, why: Str) {
  if not is_met { fail Failed { why } }
}

pub data Timed<T> { result: T, took: Duration }

// Runs a job, and prints how long it took. Fails if it has a limit, and took longer.
pub fn timed<T, E>(name: Str, limit: Duration?, job: fn() -> T fails E) -> Timed<T> {
  start = Clock.monotonic()
  result = job()
  took = Clock.monotonic() - start
  Console.print("{name}: {took}")
  if limit is some(most) { check(took <= most, "{name} took longer than {most}") }
  Timed { result, took }
}
