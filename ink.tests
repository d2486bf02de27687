import cores
import ./tests/plain { Gesture, lift, touch }

const tiny = Settings { reserved_slots: 1, guess_slots: 1 }

fn receive_all() -> List<Mark> {
  var frame = Frame {}, marks = List<Mark>()
  while receive(edit frame, forever) { marks.extend(frame.permanent) }
  expect frame == Frame {}
  marks
}

fn beside_stages<E: Copy>(app: fn() fails E) {
  _ = tasks.all(
    () => {
      app()
      close()
      _ = receive_all()
    },
    () => tasks.each_index(3, n => work(Stage.all[n])),
  )
}

// The sleep lets the stages do all that they can.
fn frame_after(pushed: [Sample]) -> Frame {
  for sample in pushed { push(sample) }
  _ = tasks.sleep(1s)
  var frame = Frame {}
  expect receive(edit frame)
  frame
}

fn on_five_threads<E: Copy>(expected: [Mark], pen: concurrent fn() fails E) {
  cores.each(5, core => match core {
    0 => { expect receive_all() == expected }
    1 => {
      pen()
      close()
    }
    else => work(Stage.all[core - 2])
  })
}

test "ink runs ahead of the pen, and is taken back when the pen turns" {
  line = List.filled_by(7, n => touch(n * 10, 0))
  straight = plain.marks(Brush {}, line)
  turned = plain.marks(Brush {}, line[..3] + List.filled_by(5, n => touch(20, n * 10 + 10)))
  with Ink = new() {
    beside_stages(() => {
      expect frame_after(line[..2]) == Frame { permanent: straight[..2], temporary: straight[2..6] }
      expect frame_after([line[2]]) == Frame { permanent: [straight[2]], temporary: straight[3..] }
      expect frame_after([touch(20, 10)])
        == Frame { permanent: [turned[3]], temporary: turned[4..] }
      expect stats() == Stats { hits: 1, misses: 1, lookahead: 4 }
      expect frame_after([lift]).temporary == []
    })
  }
}

test "five threads draw what one would have, whatever their order" {
  drawn = plain.perform([:coast(5), :steer(-3, 8), :coast(2), :hop, :press(9), :coast(3)])
  expected = plain.marks(Brush {}, drawn)
  with Ink = new(each(tiny, Settings {})) {
    simulate(only: [], () => on_five_threads(expected, () => {
      for sample in drawn { push(sample, forever) }
    }))
  }
}

test "tasks that push at the same time each get their marks" {
  expected = plain.marks(Brush {}, List.filled(9, touch(5, 5)))
  with Ink = new(tiny) {
    simulate(only: [], () => on_five_threads(expected, () => tasks.each_index(3, _ => {
      for _ in 0..3 { push(touch(5, 5), forever) }
    })))
  }
}

test "a push says why it was refused" {
  with Ink = new(tiny) {
    push(lift)
    expect push(lift) fails :full
    expect push(lift, 1s) fails :full
    expect tasks.limit_waits(1s, () => push(lift, forever)) fails :timed_out
    _ = tasks.all(close, () => { expect push(lift, forever) fails :closed })
  }
}

test "a receive that has nothing ends at its timeout, and fails at its caller's deadline" {
  var frame = Frame {}
  with Ink = new() {
    expect receive(edit frame, 1s)
    expect frame == Frame {}
    expect tasks.limit_waits(1s, () => receive(edit frame, forever)) fails :timed_out
  }
}

test "a stage can't be started twice" {
  with Ink = new() {
    close()
    work(:smoothing)
    expect work(:smoothing) fails AlreadyStarted {}
  }
}
