// What the loads in this folder share. Each is a test that needs an optimized build, so a script of
// the same name in test/ builds and runs it.

pub data Wrong { what: Text }

pub fn check(holds: Bool, what: Str) {
  if not holds { fail Wrong { what } }
}

pub fn timed<E>(name: Str, load: fn() fails E) {
  start = Clock.monotonic()
  load()
  Console.print("{name}: {(Clock.monotonic() - start).ms()} ms")
}
