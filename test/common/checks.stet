// Lets a script say what should hold, as `expect` does in a test.

pub data Wrong { what: Text }

pub fn verify(holds: Bool, what: Str) {
  if not holds { fail Wrong { what } }
}
