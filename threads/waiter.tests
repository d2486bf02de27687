fn flooded() -> Waiter { Waiter { key: Notify.new(), is_flood: true } }

// Returns whether it spun.
fn Waiter.try_spin(edit self, is_woken: Bool) -> Bool {
  (key, has_spun) = (@key, @skips_left == 0)
  key.watch(watch => {
    if is_woken { key.wake_all() }
    @spin(watch)
  })

  has_spun
}

test "a waiter that's woken in time keeps spinning, even after one failure" {
  var waiter = flooded()
  expect waiter.try_spin(is_woken: false)
  for _ in 0..100 { expect waiter.try_spin(is_woken: true) }
}

test "a waiter whose spins come to nothing seldom spins, but never gives up" {
  var waiter = flooded()
  spun = List.filled_by(5000, _ => waiter.try_spin(is_woken: false))
  expect spun.count(has_spun => has_spun) <= 12
  expect spun.last_items(max_backoff + 1).has(true)
}

test "a wait in a flood still ends at its timeout, or at its caller's deadline" {
  start = Clock.monotonic()
  flooded().wait_until(_ => {}, 1s, () => false)
  tasks.limit_waits(1s, () => {
    for _ in 0..2 {
      flooded().wait_until(_ => {}, forever, () => false)
    }

    expect tasks.cancel_reason() == :timed_out
  })

  expect Clock.monotonic() - start == 2s
}
