// How the scripts check an answer, and the time that it took.

pub data WrongAnswer { message: Text }
pub data TooSlow { took: Duration, allowed: Duration }

pub fn check_equal<T: Equal + Shown>(found: T, expected: T) {
  if found != expected {
    fail WrongAnswer { message: "expected {expected}, found {found}" }
  }
}

// This is for values that are too long to print.
pub fn check_that(holds: Bool, message: Str) {
  if not holds { fail WrongAnswer { message } }
}

pub fn time_of<E>(work: fn() fails E) -> Duration {
  started = Clock.monotonic()
  work()
  Clock.monotonic() - started
}

pub fn check_time(name: Str, took: Duration, allowed: Duration) {
  Console.print("{name}: {took}, of {allowed} allowed")
  if took > allowed { fail TooSlow { took, allowed } }
}

// Checks that a request after an edit took about as long as the first one did. The extra second is
// for a busy machine.
pub fn check_against_first(name: Str, took: Duration, at_first: Duration) {
  check_time("{name} ({at_first} at first)", took, at_first * 5 + 1s)
}
