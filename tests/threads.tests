// Five simulated threads draw just what the plain loop does, whatever their order.

import ink { Brush, Frame, Ink, Mark, Settings }
import sim
import tasks
import ../threads/waiter { flood_size }
import ./helpers/inputs { FewSlots, Steps, perform, straight_line, tiny, touch }
import ./helpers/running { receive_all, simulate_five_threads }
import ./plain

fn expect_five_threads_to_draw<E: Copy>(expected: [Mark], move_pen: concurrent fn() fails E) {
  simulate_five_threads(
    () => { expect receive_all() == expected },
    () => {
      move_pen()
      ink.close()
    },
  )
}

test "five threads draw what one would have, whatever their order" {
  drawn = perform([:coast(5), :steer(-3, 8), :coast(2), :hop, :press(9), :coast(3)])
  expected = plain.marks(Brush {}, drawn)
  with Ink = ink.new(each(tiny, Settings {})) {
    expect_five_threads_to_draw(expected, () => {
      for sample in drawn { ink.push(sample, forever) }
    })
  }
}

test "tasks that push at the same time each get their marks" {
  expected = plain.marks(Brush {}, List.filled(9, touch(5, 5)))
  with Ink = ink.new(tiny) {
    expect_five_threads_to_draw(expected, () => tasks.each_index(3, _ => {
      for _ in 0..3 { ink.push(touch(5, 5), forever) }
    }))
  }
}

test "five threads draw a flood, whatever their order" {
  drawn = perform(List.filled_by(150, n => if n % 9 == 8 {
    :hop
  } else if n % 2 == 0 {
    :coast(8)
  } else {
    :steer(i8(n % 7), 3)
  }))

  expected = plain.marks(Brush {}, drawn)
  with Ink = ink.new(Settings { reserved_slots: flood_size }) {
    expect_five_threads_to_draw(expected, () => {
      for sample in drawn { ink.push(sample, forever) }
    })
  }
}

// Calls `attempt` until it succeeds. Each try has a timeout or a deadline of a few milliseconds,
// and comes after a pause as long, so these often end just as another thread acts.
fn keep_trying<E>(attempt: fn(Duration) fails E) {
  loop {
    _ = tasks.sleep(1ms * Sim.below(3))
    timeout = sim.one_of([0s, 1ms, 2ms, forever])
    tasks.limit_waits(1ms * Sim.below(3), () => attempt(timeout)) catch _ { continue }
    return
  }
}

test "a push or a receive that gives up at any moment can be repeated, and loses nothing" {
  drawn = perform([:coast(6), :steer(-3, 8), :coast(5)])
  with Ink = ink.new(tiny) {
    simulate_five_threads(
      () => {
        var frame = Frame {}, marks = List<Mark>(), is_open = true
        while is_open {
          keep_trying(timeout => is_open = ink.receive(edit frame, timeout))
          marks.extend(frame.permanent)
        }

        expect marks == plain.marks(Brush {}, drawn)
      },
      () => {
        for sample in drawn { keep_trying(timeout => ink.push(sample, timeout)) }
        ink.close()
      },
    )
  }
}

// No close or later sample comes to make up for a wake that was missed.
test "every mark and every guess arrives while the pen rests" (
  brush: Brush,
  guesses: Steps,
  reserved: FewSlots,
  spare: FewSlots,
  count: Steps,
) {
  line = straight_line(count + 2 + guesses)
  expected = plain.marks(brush, line)
  settings = Settings { brush, max_guesses: guesses, reserved_slots: reserved, guess_slots: spare }
  with Ink = ink.new(settings) {
    simulate_five_threads(
      () => {
        var frame = Frame {}, marks = List<Mark>()
        while marks + frame.temporary != expected {
          expect ink.receive(edit frame, forever)
          marks.extend(frame.permanent)
        }

        ink.close()
      },
      () => for sample in line[..count + 2] { ink.push(sample, forever) },
    )
  }
}
