// What the scripts use in place of `expect`, which only a test can.
import error

pub fn check(holds: Bool, what: Str) {
  if not holds { fail error.other("expected {what}") }
}
