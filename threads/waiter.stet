// How a thread waits for its neighbor. Waking a thread that has gone to sleep takes longer than a
// whole batch does, so in a flood of samples a thread spins for a while before it sleeps.
//
// If there are more threads than cores, a thread that spins may be keeping its neighbor from
// running. It finds that out when its spins come to nothing, and then seldom tries another.

import tasks { Notify, Watch }

// A batch this large means a flood. A tablet's own pace never makes one, so it never costs a spin.
pub const flood_size = 32

// Each takes about 250 ns, so together they outlast a few wake-ups. Quicker looks would have to be
// many more, and a simulated test takes thousands of extra waits for a hang.
const max_looks = 150

// A look takes far longer if the thread has a busy task, since that gets a turn at each. Deadlines
// are rounded up to a millisecond, so this can't replace the count.
const max_spin_time = 1ms

// The limits on how many waits go without a spin after one has come to nothing.
const min_backoff = 16
const max_backoff = 1024

pub type Waiter {
  pub readonly key: Notify,
  is_flood: Bool = false,
  backoff: Size = 0,  // The next failed spin is followed by this many waits without one.
  skips_left: Size = 0,
}

pub fn Waiter.new(key: Notify) -> Waiter { Waiter { key } }

// Guesses by themselves say nothing about the pen's pace.
pub fn Waiter.note_batch(edit self, real_count: Size) {
  if real_count > 0 { @is_flood = real_count >= flood_size }
}

// In a flood, spins for a short time, or until the watch on this waiter's key is woken.
pub fn Waiter.spin(edit self, watch: Watch) {
  if not @is_flood { return }
  if @skips_left > 0 {
    @skips_left -= 1
    return
  }

  if tasks.limit_waits(max_spin_time, () => look_for_wake(watch)) {
    @backoff = max(@backoff - 1, 0)
  } else {
    @skips_left = @backoff
    @backoff = min(2 * @backoff + min_backoff, max_backoff)
  }
}

// Waiting for no time lets in wakes from other threads, and lets this one's other tasks run.
fn look_for_wake(watch: Watch) -> Bool {
  for _ in 0..max_looks {
    match watch.wait(0s) {
      :woke => return true
      :canceled => return false
      else => {}
    }
  }

  false
}

// Waits until the test passes, the time runs out or the task is canceled. This is for a copy of a
// waiter that's kept under a lock, where it can't wait. It calls `store` with what it has learned.
pub fn Waiter.wait_until<E>(
  self,
  store: fn(Waiter),
  timeout: Duration,
  test: nonblocking fn() -> Bool fails E,
) fails E {
  if @is_flood {
    var spinner = self
    @key.watch(watch => spinner.spin(watch))
    store(spinner)
  }

  _ = @key.wait_until(timeout, test)
}
