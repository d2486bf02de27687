// A close keeps the samples that were accepted, and every caller that's waiting hears of it,
// however many share a thread.

import cores
import ink { Brush, Frame, Ink, Sample, Settings }
import sim
import tasks
import ./helpers/inputs { at, lift, straight_line, tiny, touch }
import ./helpers/running {
  close_and_drain, dabs_of, last_x_and_radius, receive_all, run_stages, simulate_five_threads,
}
import ./plain

test "a close leaves the line trailing the pen, unless a lift came first" {
  (ending, mark_count, dab_count, last_x) =
    each((List<Sample>(), 3, 10, "115.17"), ([touch(9999, 0, 0)].list(), 4, 16, "191.95"))
  with Ink = ink.new() {
    for sample in [0, 100, 200].map(at) + ending { ink.push(sample) }
    marks = close_and_drain()
    expect marks.size == mark_count and dabs_of(marks).size == dab_count
    expect last_x_and_radius(marks).0 == last_x
  }
}

test "a receive that's past its deadline fails even after the last mark, and leaves its frame" {
  var frame = Frame {}
  last = Frame { permanent: plain.marks(Brush {}, [at(0)]) }
  with Ink = ink.new() {
    ink.push(at(0))
    ink.close()
    run_stages()
    expect ink.receive(edit frame)
    expect frame == last
    tasks.limit_waits(1s, () => {
      _ = tasks.sleep(2s)
      expect ink.receive(edit frame) fails :timed_out
    })

    expect frame == last
    expect not ink.receive(edit frame)
    expect frame == Frame {}
  }
}

fn close_after_a_second() {
  _ = tasks.sleep(1s)
  ink.close()
}

test "three pushes that wait on one thread all fail as soon as it's closed" {
  sim.set_max_delay(0ms)
  with Ink = ink.new(Settings { reserved_slots: 1 }) {
    ink.push(lift)
    start = Clock.monotonic()
    _ = tasks.all(close_after_a_second, () => tasks.each_index(3, _ => {
      expect ink.push(lift, forever) fails :closed
    }))

    expect Clock.monotonic() - start == 1s
  }
}

test "two receivers that wait on one thread both end as soon as it's closed" {
  sim.set_max_delay(0ms)
  with Ink = ink.new() {
    start = Clock.monotonic()
    _ = tasks.all(
      close_after_a_second,
      () => tasks.each_index(2, _ => _ = receive_all()),
      run_stages,
    )

    expect Clock.monotonic() - start == 1s
  }
}

type Crowd = u8 where 1 <= it <= 5

// Two threads each have a crowd of callers, and one of those threads closes. The stages start late,
// so that the pushes have only the close to wake them.
test "any number of waiting callers hear of a close" (pushers: Crowd, receivers: Crowd) {
  with Ink = ink.new(Settings { reserved_slots: 1 }) {
    ink.push(lift)
    simulate(only: [], () => cores.each(2, core => {
      _ = tasks.all(
        () => if core == 0 { close_after_a_second() },
        () => tasks.each_index(receivers, _ => _ = receive_all()),
        () => {
          tasks.each_index(pushers, _ => { expect ink.push(lift, forever) fails :closed })
          if core == 0 { run_stages() }
        },
      )
    }))
  }
}

test "a close that races with the pushes keeps just the samples that were accepted" {
  line = straight_line(6)
  with Ink = ink.new(tiny) {
    simulate_five_threads(
      () => {
        (count, marks) = tasks.all(() => push_until_closed(line), receive_all)
        expect marks == plain.marks(Brush {}, line[..count])
      },
      () => {
        _ = tasks.sleep(1ms * Sim.below(line.size))
        ink.close()
      },
    )
  }
}

// Returns how many were accepted.
fn push_until_closed(line: [Sample]) -> Int {
  for count, sample in line {
    _ = tasks.sleep(1ms * Sim.below(2))
    ink.push(sample, forever) catch :closed { return count }
  }

  line.size
}
