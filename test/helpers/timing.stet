// Limits for the scripts in test/. They run side by side, so only a script's own CPU time counts.

import unix { Process }

fn cpu_time() -> Duration {
  :ok(user, system, _) = Process.resource_usage() else panic("the CPU time can't be read")
  Duration.from_ms((user + system) / 1000)
}

// Does some work for each item, and panics as soon as that has taken too long.
pub fn each_in_time<T>(title: Str, limit: Duration, items: [T], work: fn(T)) {
  start = Clock.monotonic()
  cpu_start = cpu_time()
  for done, item in items {
    work(item)

    // The clock is much quicker to read, and is never behind.
    if Clock.monotonic() - start > limit and cpu_time() - cpu_start > limit {
      Console.print("{title}: {done + 1} of {items.size} took {cpu_time() - cpu_start}")
      panic("out of time")
    }
  }

  Console.print("{title}: {(cpu_time() - cpu_start).ms()} ms")
}

pub fn in_time(title: Str, limit: Duration, work: fn()) {
  each_in_time(title, limit, [0], _ => work())
}
