import cores
import random
import sim
import ./tests/helpers/inputs {
  FewSlots, Gestures, Milliseconds, Steps, lift, perform, straight_line, touch,
}
import ./tests/helpers/running {
  beside_stages, frame_after, receive_all, settle, simulate_five_threads,
}
import ./tests/plain
import ./threads/waiter { flood_size }

const tiny = Settings { reserved_slots: 1, guess_slots: 1 }

fn expect_five_threads_to_draw<E: Copy>(expected: [Mark], move_pen: concurrent fn() fails E) {
  simulate_five_threads(
    () => { expect receive_all() == expected },
    () => {
      move_pen()
      close()
    },
  )
}

test "ink runs ahead of the pen, and is taken back when the pen turns" {
  line = straight_line(7)
  straight = plain.marks(Brush {}, line)
  turned = plain.marks(Brush {}, line[..3] + List.filled_by(5, n => touch(20, n * 10 + 10)))
  most = u32.max_value()
  settings = each(
    Settings {},
    Settings { guess_slots: 1 },
    Settings { reserved_slots: most, guess_slots: most },
  )
  with Ink = new(settings) {
    beside_stages(() => {
      expect frame_after(line[..2]) == Frame { permanent: straight[..2], temporary: straight[2..6] }
      expect frame_after([line[2]]) == Frame { permanent: [straight[2]], temporary: straight[3..] }
      expect frame_after([touch(20, 10)])
        == Frame { permanent: [turned[3]], temporary: turned[4..] }
      expect stats() == Stats { hits: 1, misses: 1, lookahead: 4 }
      expect frame_after([lift]).temporary == []
    })
  }
}

test "a receive that finds nothing new keeps the ink ahead of the pen, and repeats no other" {
  with Ink = new() {
    beside_stages(() => {
      var frame = frame_after([touch(0, 0), touch(10, 0)])
      ahead = frame.temporary
      expect frame.permanent.size == 2 and ahead.size == 4
      expect receive(edit frame, each(0s, 1s))
      expect frame == Frame { temporary: ahead }
    })
  }
}

test "five threads draw what one would have, whatever their order" {
  drawn = perform([:coast(5), :steer(-3, 8), :coast(2), :hop, :press(9), :coast(3)])
  expected = plain.marks(Brush {}, drawn)
  with Ink = new(each(tiny, Settings {})) {
    expect_five_threads_to_draw(expected, () => {
      for sample in drawn { push(sample, forever) }
    })
  }
}

test "tasks that push at the same time each get their marks" {
  expected = plain.marks(Brush {}, List.filled(9, touch(5, 5)))
  with Ink = new(tiny) {
    expect_five_threads_to_draw(expected, () => tasks.each_index(3, _ => {
      for _ in 0..3 { push(touch(5, 5), forever) }
    }))
  }
}

test "a resize from another thread applies from some sample that was pushed about then" {
  line = plain.pushes(List.filled_by(8, n => touch(n * 100, 0)))
  drawings = List.filled_by(line.size + 1, count => {
    plain.marks_of(Brush {}, line[..count] + [:resize(8, 128)] + line[count..])
  })

  with Ink = new(each(tiny, Settings {})), Tally = Counts {} {
    simulate(only: [], () => cores.each(6, core => match core {
      0 => {
        marks = receive_all()
        counts = Tally.all()

        // One push may have been accepted, and not yet counted.
        expect drawings[counts.before_resize..min(counts.after_resize + 2, drawings.size)].has(
          marks
        )
      }
      1 => {
        for n in 0..line.size {
          _ = tasks.sleep(1ms * Sim.below(2))
          push(touch(n * 100, 0), forever)
          Tally.note_push()
        }

        settle()
        close()
      }
      2 => {
        _ = tasks.sleep(1ms * Sim.below(5))
        before = Tally.all().pushes
        resize(8, 128)
        Tally.note_resize(before)
      }
      else => work(Stage.all[core - 3])
    }))
  }
}

// How many pushes have returned, and how many had just before and after the resize.
locked port Tally = Counts { note_push, note_resize, all }
type Counts { pushes: Size = 0, before_resize: Size = 0, after_resize: Size = 0 }

fn Counts.note_push(edit self) { @pushes += 1 }

fn Counts.note_resize(edit self, before: Size) {
  (@before_resize, @after_resize) = (before, @pushes)
}

fn Counts.all(self) -> Counts { self }

test "five threads draw a flood, whatever their order" {
  drawn = perform(List.filled_by(150, n => if n % 9 == 8 {
    :hop
  } else if n % 2 == 0 {
    :coast(8)
  } else {
    :steer(i8(n % 7), 3)
  }))

  expected = plain.marks(Brush {}, drawn)
  with Ink = new(Settings { reserved_slots: flood_size }) {
    expect_five_threads_to_draw(expected, () => {
      for sample in drawn { push(sample, forever) }
    })
  }
}

// Calls `attempt` until it succeeds. Each try has a timeout or a deadline of a few milliseconds,
// and comes after a pause as long, so these often end just as another thread acts.
fn keep_trying<E>(attempt: fn(Duration) fails E) {
  loop {
    _ = tasks.sleep(1ms * Sim.below(3))
    timeout = sim.one_of([0s, 1ms, 2ms, forever])
    tasks.limit_waits(1ms * Sim.below(3), () => attempt(timeout)) catch _ { continue }
    return
  }
}

test "a push or a receive that gives up at any moment can be repeated, and loses nothing" {
  drawn = perform([:coast(6), :steer(-3, 8), :coast(5)])
  with Ink = new(tiny) {
    simulate_five_threads(
      () => {
        var frame = Frame {}, marks = List<Mark>(), is_open = true
        while is_open {
          keep_trying(timeout => is_open = receive(edit frame, timeout))
          marks.extend(frame.permanent)
        }

        expect marks == plain.marks(Brush {}, drawn)
      },
      () => {
        for sample in drawn { keep_trying(timeout => push(sample, timeout)) }
        close()
      },
    )
  }
}

test "a close that races with the pushes keeps just the samples that were accepted" {
  line = straight_line(6)
  with Ink = new(tiny) {
    simulate_five_threads(
      () => {
        (count, marks) = tasks.all(() => push_until_closed(line), receive_all)
        expect marks == plain.marks(Brush {}, line[..count])
      },
      () => {
        _ = tasks.sleep(1ms * Sim.below(line.size))
        close()
      },
    )
  }
}

// Returns how many were accepted.
fn push_until_closed(line: [Sample]) -> Int {
  for count, sample in line {
    _ = tasks.sleep(1ms * Sim.below(2))
    push(sample, forever) catch :closed { return count }
  }

  line.size
}

test "the end of a flood is drawn without waiting for more" {
  line = straight_line(100 + each(0, 1, 40))
  with Ink = new() {
    beside_stages(() => {
      var frame = Frame {}, marks = List<Mark>()
      for burst in line.chunks(100) {
        for sample in burst { push(sample) }
        start = Clock.monotonic()
        expect receive(edit frame, forever)
        expect frame.permanent.size == burst.size and frame.temporary.size == 4
        expect Clock.monotonic() - start <= 1ms  // A test rounds a nap up to this.
        marks.extend(frame.permanent)
      }

      expect marks == plain.marks(Brush {}, line)
    })
  }
}

// No close or later sample comes to make up for a wake that was missed.
test "every mark and every guess arrives while the pen rests" (
  brush: Brush,
  guesses: Steps,
  reserved: FewSlots,
  spare: FewSlots,
  count: Steps,
) {
  line = straight_line(count + 2 + guesses)
  expected = plain.marks(brush, line)
  settings = Settings { brush, max_guesses: guesses, reserved_slots: reserved, guess_slots: spare }
  with Ink = new(settings) {
    simulate_five_threads(
      () => {
        var frame = Frame {}, marks = List<Mark>()
        while marks + frame.temporary != expected {
          expect receive(edit frame, forever)
          marks.extend(frame.permanent)
        }

        close()
      },
      () => for sample in line[..count + 2] { push(sample, forever) },
    )
  }
}

test "a push from isolated work wakes the stages" {
  with Ink = new() {
    beside_stages(() => {
      settle()
      tasks.isolated(() => push(touch(1, 1)))
      expect frame_after([]).permanent.size == 1
    })
  }
}

// Makes the call under limits that have to stop it before it returns.
fn stop_reason<E: Copy>(limits: tasks.Limits, call: concurrent fn() fails E) -> tasks.StopReason {
  sim.allow_panics(1)
  tasks.isolated(limits: limits, () => {
    call()
    panic("the call returned before it was stopped")
  }) catch tasks.StopReport(report) {
    return report.reason
  }
}

// The frame is copied to the caller as the locked call returns, which takes it over its limit.
test "a receive that runs out of memory still wakes the stage that was waiting for room" {
  slots: SlotCount = 2000
  line = straight_line(slots + 1)
  with Ink = new(Settings { reserved_slots: slots, max_guesses: 0 }) {
    beside_stages(() => {
      for sample in line { push(sample, forever) }
      settle()
      reason = stop_reason(tasks.Limits { memory: 32 << 10 }, () => {
        var frame = Frame {}
        _ = receive(edit frame)
      })

      expect reason == :memory
      expect frame_after([]).permanent == plain.marks(Brush {}, line)[slots..]
    })
  }
}

// An inlet whose push is slow while it holds the lock, where its caller can't be stopped.
locked type SlowPen { inner: Inlet, sum: u64 = 0 }

SlowPen is Pen {
  fn push(edit self, sample: Sample) -> Answer {
    for n in 0..200_000_000 { @sum = @sum *% 31 +% u64(n) }
    @inner.push(sample)
  }

  fn receive(edit self, max_real: Size, edit inbox: Batch<SizedSample>) -> (Supply, Wake) {
    @inner.receive(max_real, edit inbox)
  }

  fn resize(edit self, widths: Widths) { @inner.resize(widths) }
  fn close(edit self) { @inner.close() }
  fn stop(edit self, stage: Stage) { @inner.stop(stage) }
  fn knows_of_stop(self) -> Bool { @inner.knows_of_stop() }
  fn sender_copy(self) -> Waiter { @inner.sender_copy() }
  fn store_sender(edit self, sender: Waiter) { @inner.store_sender(sender) }
  fn attach(edit self) -> Notify fails AlreadyStarted { @inner.attach() }
  fn stats(self) -> Stats { @inner.stats() }
}

test "a push that runs out of time still wakes the first stage" {
  pipeline = new()
  slow = SlowPen { inner: pipeline.pen.inlet }
  with Ink = take pipeline, Pen = take slow {
    beside_stages(() => {
      settle()
      reason = stop_reason(tasks.Limits { cpu: :total(50ms) }, () => push(touch(1, 1)))

      expect reason == :cpu

      expect frame_after([]).permanent.size == 1
    })
  }
}

// Takes its caller over a memory limit as soon as the last batch has gone through.
type GreedyPoints { memory: Size }

GreedyPoints is Points {
  fn send(self, edit batch: Batch<Point>, is_last: Bool) -> Wake {
    whom = Points.send(edit batch, is_last)
    if is_last { expect List.filled(8 * @memory, u8(0)).is_empty() }
    whom
  }

  forward attach, room, close, has_last_batch, abandon, knows_of_stop, receive
}

test "a limit that comes just after a stage's last batch doesn't stop the pipeline" {
  memory = 1 << 20
  with Ink = new() {
    push(touch(1, 1))
    close()
    with Points = GreedyPoints { memory } {
      expect stop_reason(tasks.Limits { memory }, () => work(:smoothing)) == :memory
    }

    work(:width)
    work(:stamping)
    expect receive_all().size == 1
  }
}

test "a push says why it was refused" {
  with Ink = new(tiny) {
    push(lift)
    expect push(lift) fails :full
    expect push(lift, 1s) fails :full
    expect tasks.limit_waits(1s, () => push(lift, forever)) fails :timed_out
    _ = tasks.all(close, () => { expect push(lift, forever) fails :closed })
  }
}

test "a receive that has nothing ends at its timeout, and fails at its caller's deadline" {
  var frame = Frame {}
  with Ink = new() {
    expect receive(edit frame, 1s)
    expect frame == Frame {}
    expect tasks.limit_waits(1s, () => receive(edit frame, forever)) fails :timed_out
  }
}

// Runs `app` beside a task that keeps the thread for a `slice` whenever it gets a turn, as an app's
// long computations do.
fn beside_busy_task<E>(slice: Duration, app: fn() fails E) {
  tasks.cancel_when(app, () => {
    while tasks.sleep(0s) is :woke { sim.block_core(slice) }
  })
}

fn time_taken<E>(call: fn() fails E) -> Duration {
  start = Clock.monotonic()
  call()
  Clock.monotonic() - start
}

test "a receive after a burst ends soon after its timeout, even beside a busy task" {
  var frame = Frame {}
  with Ink = new() {
    beside_stages(() => {
      _ = frame_after(List.filled(flood_size, lift))
      beside_busy_task(1ms, () => { expect time_taken(() => _ = receive(edit frame, 2ms)) <= 8ms })
    })
  }
}

type Burst = u8 where 1 <= it <= 3 * flood_size

// What a busy task may add to a wait: a few of its turns, and the clock's rounding.
fn allowance(slice: Duration) -> Duration { slice * 5 + 2ms }

test "a call that gets nothing ends at its timeout, give or take a few turns of a busy task" (
  burst: Burst,
  timeout_ms: Milliseconds,
  slice_ms: Milliseconds,
) {
  (timeout, slice) = (1ms * timeout_ms, 1ms * slice_ms)
  latest = timeout + allowance(slice)
  var frame = Frame {}
  with Ink = new(Settings { reserved_slots: burst }) {
    beside_stages(() => {
      _ = frame_after(List.filled(burst, lift))
      beside_busy_task(slice, () => {
        expect timeout <= time_taken(() => _ = receive(edit frame, timeout)) <= latest
      })

      // This fills all four queues.
      for _ in 0..4 * Int(burst) { push(lift, forever) }
      beside_busy_task(slice, () => {
        expect timeout <= time_taken(() => { expect push(lift, timeout) fails :full }) <= latest
      })
    })
  }
}

test "a sample is drawn within a few turns of a busy task, whatever came before it" (
  bursts: List<Burst>,
  slice_ms: Milliseconds,
) {
  slice = 1ms * slice_ms
  var frame = Frame {}
  with Ink = new() {
    beside_stages(() => beside_busy_task(slice, () => {
      for burst in bursts {
        for _ in 0..burst { push(lift) }
        delay = time_taken(() => _ = receive(edit frame, forever))
        expect frame.permanent.size == burst and delay <= allowance(slice)
      }
    }))
  }
}

test "a caller that never waits still hears of a cancel" {
  var frame = Frame {}
  with Ink = new(tiny) {
    push(lift)
    tasks.limit_waits(1s, () => {
      _ = tasks.sleep(2s)
      expect push(lift) fails :timed_out
      expect receive(edit frame) fails :timed_out
    })
  }
}

// Far more than a caller can make in the millisecond for which a task may keep its thread.
const many_polls = 100_000

type Poll = push | receive

fn keep_polling(poll: Poll) {
  var frame = Frame {}
  for _ in 0..many_polls {
    match poll {
      :push => push(lift) catch :full {}
      :receive => _ = receive(edit frame)
    }
  }
}

fn let_others_run() {
  for _ in 0..5 { _ = tasks.sleep(0s) }
}

test "a loop that only polls ends when another task cancels it" {
  poll = each(Poll.all)
  with Ink = new(tiny) {
    expect tasks.cancel_when(() => keep_polling(poll), let_others_run) fails :by_sibling
  }
}

test "a loop that only polls gets its marks from stages that share its thread" {
  line = straight_line(3)
  with Ink = new(tiny) {
    beside_stages(() => {
      var frame = Frame {}, marks = List<Mark>(), pushed = 0
      for _ in 0..many_polls {
        expect receive(edit frame)
        marks.extend(frame.permanent)
        if marks.size == line.size { break }
        push(line.get(pushed) else continue) catch :full { continue }
        pushed += 1
      }

      expect marks == plain.marks(Brush {}, line)
    })
  }
}

fn only_reading(get: readonly fn() -> Stats) -> Stats { get() }

test "the stats are up to date after each push, and can be read where nothing may be changed" {
  with Ink = new(Settings { reserved_slots: 1000 }) {
    for n in 0..600 {
      push(touch(n, 0))
      expect only_reading(stats) == Stats { hits: max(n - 1, 0), lookahead: 4 }
    }
  }
}

test "a stage can't be started twice" {
  with Ink = new() {
    close()
    work(:smoothing)
    expect work(:smoothing) fails AlreadyStarted {}
  }
}

// The rest of this file takes the threads' turns one at a time, in a generated order, so that any
// of them can stall for as long as it likes.
type Turn = pen | stage(Stage) | app

// The rig redraws the whole script at each frame, so its time grows with the square of the length.
type Script = List<Sample> where it.size <= 128

type Rig {
  settings: Settings,
  script: List<Sample>,
  workers: (Worker<Smoother>, Worker<Widener>, Worker<Stamper>),
  pushed: Size = 0,
  calls: List<plain.Call> = [],  // The resizes, and the pushes that were accepted.
  marks: List<Mark> = [],
}

fn Rig.new(settings: Settings, take script: List<Sample>) -> Rig {
  brush = settings.brush
  Rig {
    settings,
    script,
    workers: (
      Worker(brushes.smoother(brush)),
      Worker(brushes.widener(brush)),
      Worker(brushes.stamper(brush)),
    ),
  }
}

fn Rig.play(edit self, turn: Turn) {
  match turn {
    :pen => @push_next()
    :stage(:smoothing) => _ = smoothing_turn(edit @workers.0)
    :stage(:width) => _ = width_turn(edit @workers.1)
    :stage(:stamping) => _ = stamping_turn(edit @workers.2)
    :app => @draw()
  }
}

fn Rig.push_next(edit self) {
  sample = @script.get(@pushed) else return
  push(sample) catch :full { return }
  @pushed += 1
  @calls.push(:push(sample))
}

fn Rig.resize(edit self, light: Width, heavy: Width) {
  resize(light, heavy)
  @calls.push(:resize(light, heavy))
}

// The calls up to the push of the last sample that has its mark.
fn Rig.drawn_calls(self) -> [plain.Call] {
  var end = 0, pushes = 0
  while pushes < @marks.size {
    if @calls[end] is :push(_) { pushes += 1 }
    end += 1
  }

  @calls[..end]
}

fn Rig.draw(edit self) {
  var frame = Frame {}
  expect receive(edit frame)
  @marks.extend(frame.permanent)
  expect frame.temporary.size <= @settings.max_guesses

  // The screen shows the real samples so far, and then the guesses that follow from those. Ink that
  // was left over from a wrong guess wouldn't fit.
  var path = copy @script[..@marks.size]
  for _ in frame.temporary {
    path.push(plain.next_guess(@settings.span, path) else panic("there was nothing to guess"))
  }

  guessed = path.last_items(frame.temporary.size + 1)
  if @settings.reach is some(reach) { expect plain.path_length(guessed) <= reach }
  if @settings.swell is some(swell) { expect plain.climb(guessed) <= swell }

  calls = @drawn_calls() + plain.pushes(path[@marks.size..])
  expect @marks + frame.temporary == plain.marks_of(@settings.brush, calls)
}

const round: List<Turn> = [:pen, :stage(:smoothing), :stage(:width), :stage(:stamping), :app]

// This comes before one turn in every 256. There are few widths, so that some resizes undo others.
data Resize { turn: u8, light: FewWidths, heavy: FewWidths }
type FewWidths = u8 where 1 <= it <= 2

// How many samples had been accepted and drawn after each turn, and the stats at the end.
data Outcome { progress: List<(Int, Int)>, stats: Stats }

// Repeats the turns until the script has been drawn, adding a fair round each time.
fn play_out(settings: Settings, script: [Sample], turns: [Turn], resizes: [Resize]) -> Outcome {
  var rig = Rig.new(settings, script), progress = List<(Int, Int)>()
  with Ink = new(settings) {
    while rig.marks.size < script.size {
      drawn = rig.marks.size
      for turn in turns + round {
        for due in resizes.filter(next => next.turn == progress.size % 256) {
          rig.resize(due.light, due.heavy)
        }

        rig.play(turn)
        progress.push((rig.pushed, rig.marks.size))
      }

      expect rig.marks.size > drawn
    }

    expect rig.marks == plain.marks_of(settings.brush, rig.calls)
    Outcome { progress, stats: stats() }
  }
}

// Guessing changes no permanent mark, and doesn't hold up a real sample for even one turn.
fn expect_harmless(settings: Settings, script: [Sample], turns: [Turn], resizes: [Resize] = []) {
  unguessed = Settings { ..settings, max_guesses: 0 }
  outcome = play_out(settings, script, turns, resizes)
  expect outcome.progress == play_out(unguessed, script, turns, resizes).progress

  // Nor does a resize hold one up, or change the stats.
  if not resizes.is_empty() { expect outcome == play_out(settings, script, turns, []) }
}

test "guessing is harmless with small queues" (
  gestures: Gestures,
  turns: List<Turn>,
  guesses: Steps,
  reserved: FewSlots,
  spare: FewSlots,
) {
  settings = Settings { max_guesses: guesses, reserved_slots: reserved, guess_slots: spare }
  expect_harmless(settings, perform(gestures), turns)
}

test "guessing is harmless, and stays within reach, with any tolerance and span" (
  gestures: Gestures,
  turns: List<Turn>,
  guesses: Steps,
  reserved: FewSlots,
  spare: FewSlots,
  tolerance: u16?,
  span: Span,
  reach: u8,
) {
  queues = Settings { reserved_slots: reserved, guess_slots: spare }
  settings = Settings { ..queues, max_guesses: guesses, tolerance, span, reach: u16(reach) }
  expect_harmless(settings, perform(gestures), turns)
}

// A gesture changes the pressure in steps of 16, by up to about 2,000.
test "guessing is harmless, and climbs no more than the swell" (
  gestures: Gestures,
  turns: List<Turn>,
  guesses: Steps,
  reserved: FewSlots,
  spare: FewSlots,
  span: Span,
  reach: u16?,
  swell: u8,
) {
  queues = Settings { reserved_slots: reserved, guess_slots: spare }
  settings = Settings { ..queues, max_guesses: guesses, span, reach, swell: u16(swell) * 16 }
  expect_harmless(settings, perform(gestures), turns)
}

test "guessing is harmless with resizes between any two turns" (
  gestures: Gestures,
  turns: List<Turn>,
  resizes: List<Resize>,
  guesses: Steps,
  reserved: FewSlots,
  spare: FewSlots,
  span: Span,
  reach: u16?,
  swell: u16?,
) {
  queues = Settings { reserved_slots: reserved, guess_slots: spare }
  settings = Settings { ..queues, max_guesses: guesses, span, reach, swell }
  expect_harmless(settings, perform(gestures), turns, resizes)
}

test "guessing is harmless with any brush and any samples" (
  brush: Brush,
  script: Script,
  max_guesses: u8,
  turns: List<Turn>,
) {
  expect_harmless(Settings { brush, max_guesses }, script, turns)
}

test "guessing is harmless in a long drawing where each thread has long stalls" (seed: u32) {
  set_time_limit(120s)
  var rng = random.new(seed)
  script = perform(List.filled_by(60, _ => match rng.below(8) {
    0 => :hop
    1 | 2 => :steer(i8(rng.below(21) - 10), i8(rng.below(21) - 10))
    else => :coast(8)
  }))

  var turns = List<Turn>()
  for stalled in round {
    others = round.filter(turn => turn != stalled)
    for _ in 0..rng.below(100) { turns.push(others[rng.below(others.size)]) }
  }

  settings = Settings { max_guesses: 8, reserved_slots: 5, guess_slots: 3 }
  expect_harmless(settings, script, turns)
  expect_harmless(Settings { ..settings, tolerance: 6, span: 3, reach: 40 }, script, turns)

  resizes =
    List.filled_by(12, n => Resize { turn: u8(rng.below(256)), light: 1, heavy: u8(1 + n % 2) })
  expect_harmless(settings, script, turns, resizes)
}

type Interruption = deadline | cancel

// The loop takes every thread's turn itself, so each `receive` finds a new mark and has no need to
// wait. It returns only if nothing interrupts it.
fn Rig.paint_slowly(edit self, timeout: Duration, paint_time: Duration) {
  var frame = Frame {}
  while @marks.size < @script.size {
    for turn in round.filter(turn => turn != :app) { @play(turn) }
    is_open = receive(edit frame, timeout)
    expect is_open and not frame.permanent.is_empty()
    @marks.extend(frame.permanent)
    sim.block_core(paint_time)
  }
}

test "a loop that always finds new marks shares its thread, can be interrupted and loses none" (
  paint_ms: Milliseconds,
  due_ms: Milliseconds,
  timeout_ms: u8?,
  interruption: Interruption,
) {
  sim.set_max_delay(0ms)
  (paint_time, due) = (1ms * paint_ms, 5ms * due_ms)
  timeout = timeout_ms.map(ms => 1ms * ms) else forever
  line = straight_line(120)
  var rig = Rig.new(Settings {}, line)
  with Ink = new() {
    // The cancel comes from another task on the thread, so it also shows when that one ran.
    start = Clock.monotonic()
    expect match interruption {
      :deadline =>
        tasks.limit_waits(due, () => rig.paint_slowly(timeout, paint_time)) fails :timed_out
      :cancel => tasks.cancel_when(
        () => rig.paint_slowly(timeout, paint_time),
        () => _ = tasks.sleep(start + due - Clock.monotonic()),
      ) fails :by_sibling
    }

    expect due <= Clock.monotonic() - start <= due + 3 * paint_time
    rig.paint_slowly(timeout, 0s)
    expect rig.marks == plain.marks(Brush {}, line)
  }
}
