// What the scripts have in place of a test's `expect`.

pub fn check(holds: Bool, rule: Str) {
  if not holds { panic("broken: {rule}") }
}
