// How long a call waits, after a flood of samples and beside a busy task.

import ink { Brush, Frame, Ink, Mark, Settings }
import sim
import tasks
import ../threads/waiter { flood_size }
import ./helpers/inputs { Milliseconds, lift, straight_line }
import ./helpers/running { beside_stages, frame_after }
import ./plain

test "a receive that has nothing ends at its timeout, and fails at its caller's deadline" {
  var frame = Frame {}
  with Ink = ink.new() {
    expect ink.receive(edit frame, 1s)
    expect frame == Frame {}
    expect tasks.limit_waits(1s, () => ink.receive(edit frame, forever)) fails :timed_out
  }
}

test "the end of a flood is drawn without waiting for more" {
  line = straight_line(100 + each(0, 1, 40))
  with Ink = ink.new() {
    beside_stages(() => {
      var frame = Frame {}, marks = List<Mark>()
      for burst in line.chunks(100) {
        for sample in burst { ink.push(sample) }
        start = Clock.monotonic()
        expect ink.receive(edit frame, forever)
        expect frame.permanent.size == burst.size and frame.temporary.size == 4
        expect Clock.monotonic() - start <= 1ms  // A test rounds a nap up to this.
        marks.extend(frame.permanent)
      }

      expect marks == plain.marks(Brush {}, line)
    })
  }
}

// Runs `app` beside a task that keeps the thread for a `slice` whenever it gets a turn, as an app's
// long computations do.
fn beside_busy_task<E>(slice: Duration, app: fn() fails E) {
  tasks.cancel_when(app, () => {
    while tasks.sleep(0s) is :woke { sim.block_core(slice) }
  })
}

fn time_taken<E>(call: fn() fails E) -> Duration {
  start = Clock.monotonic()
  call()
  Clock.monotonic() - start
}

test "a receive after a burst ends soon after its timeout, even beside a busy task" {
  var frame = Frame {}
  with Ink = ink.new() {
    beside_stages(() => {
      _ = frame_after(List.filled(flood_size, lift))
      beside_busy_task(1ms, () => {
        expect time_taken(() => _ = ink.receive(edit frame, 2ms)) <= 8ms
      })
    })
  }
}

type Burst = u8 where 1 <= it <= 3 * flood_size

// What a busy task may add to a wait: a few of its turns, and the clock's rounding.
fn allowance(slice: Duration) -> Duration { slice * 5 + 2ms }

test "a call that gets nothing ends at its timeout, give or take a few turns of a busy task" (
  burst: Burst,
  timeout_ms: Milliseconds,
  slice_ms: Milliseconds,
) {
  (timeout, slice) = (1ms * timeout_ms, 1ms * slice_ms)
  latest = timeout + allowance(slice)
  var frame = Frame {}
  with Ink = ink.new(Settings { reserved_slots: burst }) {
    beside_stages(() => {
      _ = frame_after(List.filled(burst, lift))
      beside_busy_task(slice, () => {
        expect timeout <= time_taken(() => _ = ink.receive(edit frame, timeout)) <= latest
      })

      // This fills all four queues.
      for _ in 0..4 * Int(burst) { ink.push(lift, forever) }
      beside_busy_task(slice, () => {
        expect timeout <= time_taken(() => { expect ink.push(lift, timeout) fails :full }) <= latest
      })
    })
  }
}

test "a sample is drawn within a few turns of a busy task, whatever came before it" (
  bursts: List<Burst>,
  slice_ms: Milliseconds,
) {
  slice = 1ms * slice_ms
  var frame = Frame {}
  with Ink = ink.new() {
    beside_stages(() => beside_busy_task(slice, () => {
      for burst in bursts {
        for _ in 0..burst { ink.push(lift) }
        delay = time_taken(() => _ = ink.receive(edit frame, forever))
        expect frame.permanent.size == burst and delay <= allowance(slice)
      }
    }))
  }
}
