// What the scripts in test/ use in place of `expect`, which only a test can have.

pub fn check(is_true: Bool, rule: Str) {
  if not is_true { panic("this isn't so: {rule}") }
}
