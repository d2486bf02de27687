import sim
import ./tests/helpers/inputs { lift, straight_line, tiny, touch }
import ./tests/helpers/running { beside_stages, frame_after, receive_all, settle }
import ./tests/plain

test "ink runs ahead of the pen, and is taken back when the pen turns" {
  line = straight_line(7)
  straight = plain.marks(Brush {}, line)
  turned = plain.marks(Brush {}, line[..3] + List.filled_by(5, n => touch(20, n * 10 + 10)))
  most = u32.max_value()
  settings = each(
    Settings {},
    Settings { guess_slots: 1 },
    Settings { reserved_slots: most, guess_slots: most },
  )
  with Ink = new(settings) {
    beside_stages(() => {
      expect frame_after(line[..2]) == Frame { permanent: straight[..2], temporary: straight[2..6] }
      expect frame_after([line[2]]) == Frame { permanent: [straight[2]], temporary: straight[3..] }
      expect frame_after([touch(20, 10)])
        == Frame { permanent: [turned[3]], temporary: turned[4..] }
      expect stats() == Stats { hits: 1, misses: 1, lookahead: 4 }
      expect frame_after([lift]).temporary == []
    })
  }
}

test "a receive that finds nothing new keeps the ink ahead of the pen, and repeats no other" {
  with Ink = new() {
    beside_stages(() => {
      var frame = frame_after([touch(0, 0), touch(10, 0)])
      ahead = frame.temporary
      expect frame.permanent.size == 2 and ahead.size == 4
      expect receive(edit frame, each(0s, 1s))
      expect frame == Frame { temporary: ahead }
    })
  }
}

test "a push from isolated work wakes the stages" {
  with Ink = new() {
    beside_stages(() => {
      settle()
      tasks.isolated(() => push(touch(1, 1)))
      expect frame_after([]).permanent.size == 1
    })
  }
}

// Makes the call under limits that have to stop it before it returns.
fn stop_reason<E: Copy>(limits: tasks.Limits, call: concurrent fn() fails E) -> tasks.StopReason {
  sim.allow_panics(1)
  tasks.isolated(limits: limits, () => {
    call()
    panic("the call returned before it was stopped")
  }) catch tasks.StopReport(report) {
    return report.reason
  }
}

// The frame is copied to the caller as the locked call returns, which takes it over its limit.
test "a receive that runs out of memory still wakes the stage that was waiting for room" {
  slots: SlotCount = 2000
  line = straight_line(slots + 1)
  with Ink = new(Settings { reserved_slots: slots, max_guesses: 0 }) {
    beside_stages(() => {
      for sample in line { push(sample, forever) }
      settle()
      reason = stop_reason(tasks.Limits { memory: 32 << 10 }, () => {
        var frame = Frame {}
        _ = receive(edit frame)
      })

      expect reason == :memory
      expect frame_after([]).permanent == plain.marks(Brush {}, line)[slots..]
    })
  }
}

// An inlet whose push is slow while it holds the lock, where its caller can't be stopped.
locked type SlowPen { inner: Inlet, sum: u64 = 0 }

SlowPen is Pen {
  fn push(edit self, sample: Sample) -> Answer {
    for n in 0..200_000_000 { @sum = @sum *% 31 +% u64(n) }
    @inner.push(sample)
  }

  fn receive(edit self, max_real: Size, edit inbox: Batch<SizedSample>) -> (Supply, Wake) {
    @inner.receive(max_real, edit inbox)
  }

  fn resize(edit self, widths: Widths) { @inner.resize(widths) }
  fn close(edit self) { @inner.close() }
  fn stop(edit self, stage: Stage) { @inner.stop(stage) }
  fn knows_of_stop(self) -> Bool { @inner.knows_of_stop() }
  fn sender_copy(self) -> Waiter { @inner.sender_copy() }
  fn store_sender(edit self, sender: Waiter) { @inner.store_sender(sender) }
  fn attach(edit self) -> Notify fails AlreadyStarted { @inner.attach() }
  fn stats(self) -> Stats { @inner.stats() }
}

test "a push that runs out of time still wakes the first stage" {
  pipeline = new()
  slow = SlowPen { inner: pipeline.pen.inlet }
  with Ink = take pipeline, Pen = take slow {
    beside_stages(() => {
      settle()
      reason = stop_reason(tasks.Limits { cpu: :total(50ms) }, () => push(touch(1, 1)))

      expect reason == :cpu

      expect frame_after([]).permanent.size == 1
    })
  }
}

// Takes its caller over a memory limit as soon as the last batch has gone through.
type GreedyPoints { memory: Size }

GreedyPoints is Points {
  fn send(self, edit batch: Batch<Point>, is_last: Bool) -> Wake {
    whom = Points.send(edit batch, is_last)
    if is_last { expect List.filled(8 * @memory, u8(0)).is_empty() }
    whom
  }

  forward attach, room, close, has_last_batch, abandon, knows_of_stop, receive
}

test "a limit that comes just after a stage's last batch doesn't stop the pipeline" {
  memory = 1 << 20
  with Ink = new() {
    push(touch(1, 1))
    close()
    with Points = GreedyPoints { memory } {
      expect stop_reason(tasks.Limits { memory }, () => work(:smoothing)) == :memory
    }

    work(:width)
    work(:stamping)
    expect receive_all().size == 1
  }
}

test "a push says why it was refused" {
  with Ink = new(tiny) {
    push(lift)
    expect push(lift) fails :full
    expect push(lift, 1s) fails :full
    expect tasks.limit_waits(1s, () => push(lift, forever)) fails :timed_out
    _ = tasks.all(close, () => { expect push(lift, forever) fails :closed })
  }
}

fn only_reading(get: readonly fn() -> Stats) -> Stats { get() }

test "the stats are up to date after each push, and can be read where nothing may be changed" {
  with Ink = new(Settings { reserved_slots: 1000 }) {
    for n in 0..600 {
      push(touch(n, 0))
      expect only_reading(stats) == Stats { hits: max(n - 1, 0), lookahead: 4 }
    }
  }
}

test "a stage can't be started twice" {
  with Ink = new() {
    close()
    work(:smoothing)
    expect work(:smoothing) fails AlreadyStarted {}
  }
}
