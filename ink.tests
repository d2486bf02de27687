import cores
import sim
import ./tests/helpers/inputs {
  FewSlots, Milliseconds, Steps, lift, perform, straight_line, tiny, touch,
}
import ./tests/helpers/running {
  beside_stages, frame_after, receive_all, settle, simulate_five_threads,
}
import ./tests/plain
import ./threads/waiter { flood_size }

fn expect_five_threads_to_draw<E: Copy>(expected: [Mark], move_pen: concurrent fn() fails E) {
  simulate_five_threads(
    () => { expect receive_all() == expected },
    () => {
      move_pen()
      close()
    },
  )
}

test "ink runs ahead of the pen, and is taken back when the pen turns" {
  line = straight_line(7)
  straight = plain.marks(Brush {}, line)
  turned = plain.marks(Brush {}, line[..3] + List.filled_by(5, n => touch(20, n * 10 + 10)))
  most = u32.max_value()
  settings = each(
    Settings {},
    Settings { guess_slots: 1 },
    Settings { reserved_slots: most, guess_slots: most },
  )
  with Ink = new(settings) {
    beside_stages(() => {
      expect frame_after(line[..2]) == Frame { permanent: straight[..2], temporary: straight[2..6] }
      expect frame_after([line[2]]) == Frame { permanent: [straight[2]], temporary: straight[3..] }
      expect frame_after([touch(20, 10)])
        == Frame { permanent: [turned[3]], temporary: turned[4..] }
      expect stats() == Stats { hits: 1, misses: 1, lookahead: 4 }
      expect frame_after([lift]).temporary == []
    })
  }
}

test "a receive that finds nothing new keeps the ink ahead of the pen, and repeats no other" {
  with Ink = new() {
    beside_stages(() => {
      var frame = frame_after([touch(0, 0), touch(10, 0)])
      ahead = frame.temporary
      expect frame.permanent.size == 2 and ahead.size == 4
      expect receive(edit frame, each(0s, 1s))
      expect frame == Frame { temporary: ahead }
    })
  }
}

test "five threads draw what one would have, whatever their order" {
  drawn = perform([:coast(5), :steer(-3, 8), :coast(2), :hop, :press(9), :coast(3)])
  expected = plain.marks(Brush {}, drawn)
  with Ink = new(each(tiny, Settings {})) {
    expect_five_threads_to_draw(expected, () => {
      for sample in drawn { push(sample, forever) }
    })
  }
}

test "tasks that push at the same time each get their marks" {
  expected = plain.marks(Brush {}, List.filled(9, touch(5, 5)))
  with Ink = new(tiny) {
    expect_five_threads_to_draw(expected, () => tasks.each_index(3, _ => {
      for _ in 0..3 { push(touch(5, 5), forever) }
    }))
  }
}

test "a resize from another thread applies from some sample that was pushed about then" {
  line = plain.pushes(List.filled_by(8, n => touch(n * 100, 0)))
  drawings = List.filled_by(line.size + 1, count => {
    plain.marks_of(Brush {}, line[..count] + [:resize(8, 128)] + line[count..])
  })

  with Ink = new(each(tiny, Settings {})), Tally = Counts {} {
    simulate(only: [], () => cores.each(6, core => match core {
      0 => {
        marks = receive_all()
        counts = Tally.all()

        // One push may have been accepted, and not yet counted.
        expect drawings[counts.before_resize..min(counts.after_resize + 2, drawings.size)].has(
          marks
        )
      }
      1 => {
        for n in 0..line.size {
          _ = tasks.sleep(1ms * Sim.below(2))
          push(touch(n * 100, 0), forever)
          Tally.note_push()
        }

        settle()
        close()
      }
      2 => {
        _ = tasks.sleep(1ms * Sim.below(5))
        before = Tally.all().pushes
        resize(8, 128)
        Tally.note_resize(before)
      }
      else => work(Stage.all[core - 3])
    }))
  }
}

// How many pushes have returned, and how many had just before and after the resize.
locked port Tally = Counts { note_push, note_resize, all }
type Counts { pushes: Size = 0, before_resize: Size = 0, after_resize: Size = 0 }

fn Counts.note_push(edit self) { @pushes += 1 }

fn Counts.note_resize(edit self, before: Size) {
  (@before_resize, @after_resize) = (before, @pushes)
}

fn Counts.all(self) -> Counts { self }

test "five threads draw a flood, whatever their order" {
  drawn = perform(List.filled_by(150, n => if n % 9 == 8 {
    :hop
  } else if n % 2 == 0 {
    :coast(8)
  } else {
    :steer(i8(n % 7), 3)
  }))

  expected = plain.marks(Brush {}, drawn)
  with Ink = new(Settings { reserved_slots: flood_size }) {
    expect_five_threads_to_draw(expected, () => {
      for sample in drawn { push(sample, forever) }
    })
  }
}

// Calls `attempt` until it succeeds. Each try has a timeout or a deadline of a few milliseconds,
// and comes after a pause as long, so these often end just as another thread acts.
fn keep_trying<E>(attempt: fn(Duration) fails E) {
  loop {
    _ = tasks.sleep(1ms * Sim.below(3))
    timeout = sim.one_of([0s, 1ms, 2ms, forever])
    tasks.limit_waits(1ms * Sim.below(3), () => attempt(timeout)) catch _ { continue }
    return
  }
}

test "a push or a receive that gives up at any moment can be repeated, and loses nothing" {
  drawn = perform([:coast(6), :steer(-3, 8), :coast(5)])
  with Ink = new(tiny) {
    simulate_five_threads(
      () => {
        var frame = Frame {}, marks = List<Mark>(), is_open = true
        while is_open {
          keep_trying(timeout => is_open = receive(edit frame, timeout))
          marks.extend(frame.permanent)
        }

        expect marks == plain.marks(Brush {}, drawn)
      },
      () => {
        for sample in drawn { keep_trying(timeout => push(sample, timeout)) }
        close()
      },
    )
  }
}

test "a close that races with the pushes keeps just the samples that were accepted" {
  line = straight_line(6)
  with Ink = new(tiny) {
    simulate_five_threads(
      () => {
        (count, marks) = tasks.all(() => push_until_closed(line), receive_all)
        expect marks == plain.marks(Brush {}, line[..count])
      },
      () => {
        _ = tasks.sleep(1ms * Sim.below(line.size))
        close()
      },
    )
  }
}

// Returns how many were accepted.
fn push_until_closed(line: [Sample]) -> Int {
  for count, sample in line {
    _ = tasks.sleep(1ms * Sim.below(2))
    push(sample, forever) catch :closed { return count }
  }

  line.size
}

test "the end of a flood is drawn without waiting for more" {
  line = straight_line(100 + each(0, 1, 40))
  with Ink = new() {
    beside_stages(() => {
      var frame = Frame {}, marks = List<Mark>()
      for burst in line.chunks(100) {
        for sample in burst { push(sample) }
        start = Clock.monotonic()
        expect receive(edit frame, forever)
        expect frame.permanent.size == burst.size and frame.temporary.size == 4
        expect Clock.monotonic() - start <= 1ms  // A test rounds a nap up to this.
        marks.extend(frame.permanent)
      }

      expect marks == plain.marks(Brush {}, line)
    })
  }
}

// No close or later sample comes to make up for a wake that was missed.
test "every mark and every guess arrives while the pen rests" (
  brush: Brush,
  guesses: Steps,
  reserved: FewSlots,
  spare: FewSlots,
  count: Steps,
) {
  line = straight_line(count + 2 + guesses)
  expected = plain.marks(brush, line)
  settings = Settings { brush, max_guesses: guesses, reserved_slots: reserved, guess_slots: spare }
  with Ink = new(settings) {
    simulate_five_threads(
      () => {
        var frame = Frame {}, marks = List<Mark>()
        while marks + frame.temporary != expected {
          expect receive(edit frame, forever)
          marks.extend(frame.permanent)
        }

        close()
      },
      () => for sample in line[..count + 2] { push(sample, forever) },
    )
  }
}

test "a push from isolated work wakes the stages" {
  with Ink = new() {
    beside_stages(() => {
      settle()
      tasks.isolated(() => push(touch(1, 1)))
      expect frame_after([]).permanent.size == 1
    })
  }
}

// Makes the call under limits that have to stop it before it returns.
fn stop_reason<E: Copy>(limits: tasks.Limits, call: concurrent fn() fails E) -> tasks.StopReason {
  sim.allow_panics(1)
  tasks.isolated(limits: limits, () => {
    call()
    panic("the call returned before it was stopped")
  }) catch tasks.StopReport(report) {
    return report.reason
  }
}

// The frame is copied to the caller as the locked call returns, which takes it over its limit.
test "a receive that runs out of memory still wakes the stage that was waiting for room" {
  slots: SlotCount = 2000
  line = straight_line(slots + 1)
  with Ink = new(Settings { reserved_slots: slots, max_guesses: 0 }) {
    beside_stages(() => {
      for sample in line { push(sample, forever) }
      settle()
      reason = stop_reason(tasks.Limits { memory: 32 << 10 }, () => {
        var frame = Frame {}
        _ = receive(edit frame)
      })

      expect reason == :memory
      expect frame_after([]).permanent == plain.marks(Brush {}, line)[slots..]
    })
  }
}

// An inlet whose push is slow while it holds the lock, where its caller can't be stopped.
locked type SlowPen { inner: Inlet, sum: u64 = 0 }

SlowPen is Pen {
  fn push(edit self, sample: Sample) -> Answer {
    for n in 0..200_000_000 { @sum = @sum *% 31 +% u64(n) }
    @inner.push(sample)
  }

  fn receive(edit self, max_real: Size, edit inbox: Batch<SizedSample>) -> (Supply, Wake) {
    @inner.receive(max_real, edit inbox)
  }

  fn resize(edit self, widths: Widths) { @inner.resize(widths) }
  fn close(edit self) { @inner.close() }
  fn stop(edit self, stage: Stage) { @inner.stop(stage) }
  fn knows_of_stop(self) -> Bool { @inner.knows_of_stop() }
  fn sender_copy(self) -> Waiter { @inner.sender_copy() }
  fn store_sender(edit self, sender: Waiter) { @inner.store_sender(sender) }
  fn attach(edit self) -> Notify fails AlreadyStarted { @inner.attach() }
  fn stats(self) -> Stats { @inner.stats() }
}

test "a push that runs out of time still wakes the first stage" {
  pipeline = new()
  slow = SlowPen { inner: pipeline.pen.inlet }
  with Ink = take pipeline, Pen = take slow {
    beside_stages(() => {
      settle()
      reason = stop_reason(tasks.Limits { cpu: :total(50ms) }, () => push(touch(1, 1)))

      expect reason == :cpu

      expect frame_after([]).permanent.size == 1
    })
  }
}

// Takes its caller over a memory limit as soon as the last batch has gone through.
type GreedyPoints { memory: Size }

GreedyPoints is Points {
  fn send(self, edit batch: Batch<Point>, is_last: Bool) -> Wake {
    whom = Points.send(edit batch, is_last)
    if is_last { expect List.filled(8 * @memory, u8(0)).is_empty() }
    whom
  }

  forward attach, room, close, has_last_batch, abandon, knows_of_stop, receive
}

test "a limit that comes just after a stage's last batch doesn't stop the pipeline" {
  memory = 1 << 20
  with Ink = new() {
    push(touch(1, 1))
    close()
    with Points = GreedyPoints { memory } {
      expect stop_reason(tasks.Limits { memory }, () => work(:smoothing)) == :memory
    }

    work(:width)
    work(:stamping)
    expect receive_all().size == 1
  }
}

test "a push says why it was refused" {
  with Ink = new(tiny) {
    push(lift)
    expect push(lift) fails :full
    expect push(lift, 1s) fails :full
    expect tasks.limit_waits(1s, () => push(lift, forever)) fails :timed_out
    _ = tasks.all(close, () => { expect push(lift, forever) fails :closed })
  }
}

test "a receive that has nothing ends at its timeout, and fails at its caller's deadline" {
  var frame = Frame {}
  with Ink = new() {
    expect receive(edit frame, 1s)
    expect frame == Frame {}
    expect tasks.limit_waits(1s, () => receive(edit frame, forever)) fails :timed_out
  }
}

// Runs `app` beside a task that keeps the thread for a `slice` whenever it gets a turn, as an app's
// long computations do.
fn beside_busy_task<E>(slice: Duration, app: fn() fails E) {
  tasks.cancel_when(app, () => {
    while tasks.sleep(0s) is :woke { sim.block_core(slice) }
  })
}

fn time_taken<E>(call: fn() fails E) -> Duration {
  start = Clock.monotonic()
  call()
  Clock.monotonic() - start
}

test "a receive after a burst ends soon after its timeout, even beside a busy task" {
  var frame = Frame {}
  with Ink = new() {
    beside_stages(() => {
      _ = frame_after(List.filled(flood_size, lift))
      beside_busy_task(1ms, () => { expect time_taken(() => _ = receive(edit frame, 2ms)) <= 8ms })
    })
  }
}

type Burst = u8 where 1 <= it <= 3 * flood_size

// What a busy task may add to a wait: a few of its turns, and the clock's rounding.
fn allowance(slice: Duration) -> Duration { slice * 5 + 2ms }

test "a call that gets nothing ends at its timeout, give or take a few turns of a busy task" (
  burst: Burst,
  timeout_ms: Milliseconds,
  slice_ms: Milliseconds,
) {
  (timeout, slice) = (1ms * timeout_ms, 1ms * slice_ms)
  latest = timeout + allowance(slice)
  var frame = Frame {}
  with Ink = new(Settings { reserved_slots: burst }) {
    beside_stages(() => {
      _ = frame_after(List.filled(burst, lift))
      beside_busy_task(slice, () => {
        expect timeout <= time_taken(() => _ = receive(edit frame, timeout)) <= latest
      })

      // This fills all four queues.
      for _ in 0..4 * Int(burst) { push(lift, forever) }
      beside_busy_task(slice, () => {
        expect timeout <= time_taken(() => { expect push(lift, timeout) fails :full }) <= latest
      })
    })
  }
}

test "a sample is drawn within a few turns of a busy task, whatever came before it" (
  bursts: List<Burst>,
  slice_ms: Milliseconds,
) {
  slice = 1ms * slice_ms
  var frame = Frame {}
  with Ink = new() {
    beside_stages(() => beside_busy_task(slice, () => {
      for burst in bursts {
        for _ in 0..burst { push(lift) }
        delay = time_taken(() => _ = receive(edit frame, forever))
        expect frame.permanent.size == burst and delay <= allowance(slice)
      }
    }))
  }
}

fn only_reading(get: readonly fn() -> Stats) -> Stats { get() }

test "the stats are up to date after each push, and can be read where nothing may be changed" {
  with Ink = new(Settings { reserved_slots: 1000 }) {
    for n in 0..600 {
      push(touch(n, 0))
      expect only_reading(stats) == Stats { hits: max(n - 1, 0), lookahead: 4 }
    }
  }
}

test "a stage can't be started twice" {
  with Ink = new() {
    close()
    work(:smoothing)
    expect work(:smoothing) fails AlreadyStarted {}
  }
}
