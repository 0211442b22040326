// Time limits for the scripts in test/.

// Does some work for each item, and panics as soon as that has taken too long.
pub fn each_in_time<T>(title: Str, limit: Duration, items: [T], work: fn(T)) {
  start = Clock.monotonic()
  for done, item in items {
    work(item)
    if Clock.monotonic() - start > limit {
      Console.print(
        "{title}: {done + 1} of {items.size} took {(Clock.monotonic() - start).ms()} ms"
      )
      panic("out of time")
    }
  }

  Console.print("{title}: {(Clock.monotonic() - start).ms()} ms")
}

pub fn in_time(title: Str, limit: Duration, work: fn()) {
  each_in_time(title, limit, [0], _ => work())
}
