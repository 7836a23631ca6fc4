// What the scripts use in place of `expect`, which only tests have.

pub data Wrong { what: Text }

pub fn check(holds: Bool, what: Str) {
  if not holds { fail Wrong { what } }
}
