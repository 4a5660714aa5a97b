// What the programs that check the package's speed share.

import shards { Problem }

pub data TooSlow { what: Text, taken: Duration, limit: Duration }

// The machine may be busy, so something that seems too slow is given a few more tries.
const tries = 5

pub fn compare(what: Str, taken: Duration, limit: Duration) fails TooSlow {
  if taken > limit { fail TooSlow { what, taken, limit } }
}

// Fails only if every try does.
pub fn with_retries(attempt: fn() fails TooSlow | Problem) {
  for _ in 1..tries {
    attempt() catch TooSlow(_) { continue }
    return
  }

  attempt()
}
