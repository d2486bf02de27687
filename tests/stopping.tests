// What an app sees when a stage has stopped.

import cores
import ink { AlreadyStarted, Brush, Frame, Ink, Mark, Sample, Settings, Stage, StageStopped, Stats }
import sim
import tasks { CancelReason, Limits, Notify, StopReport }
import ./helpers/inputs { Steps, at, straight_line, touch }
import ./helpers/running { close_and_drain, dabs_of, settle }
import ./plain

fn line_marks(count: Size) -> List<Mark> { plain.marks(Brush {}, straight_line(count)) }

fn push_line(count: Size) {
  for sample in straight_line(count) {
    ink.push(sample)
    settle()
  }
}

fn work_until_canceled(stage: Stage, cancel: Notify) {
  expect tasks.cancel_on_wake(cancel, () => ink.work(stage)) fails CancelReason.by_sibling
}

fn work_until_deadline(stage: Stage, time: Duration) {
  expect tasks.limit_waits(time, () => ink.work(stage)) fails CancelReason.timed_out
}

// Runs the stages beside the app, which cancels the victim by waking the key that it's given. This
// returns once all have, and fails if another stage does.
fn with_cancelable_stage<E: Copy>(victim: Stage, app: fn(Notify) fails E) {
  cancel = Notify.new()
  _ = tasks.all(
    () => app(cancel),
    () => tasks.each_index(3, n => if Stage.all[n] == victim {
      work_until_canceled(victim, cancel)
    } else {
      ink.work(Stage.all[n])
    }),
  )
}

// Returns the permanent marks, once `receive` has reported the stop.
fn receive_until_stopped(stage: Stage) -> List<Mark> {
  var frame = Frame {}, marks = List<Mark>(), ahead = List<Mark>()
  loop {
    is_open = ink.receive(edit frame, forever) catch StageStopped(failure) {
      expect failure.stage == stage and ahead == [] and frame == Frame {}
      return marks
    }

    expect is_open
    marks.extend(frame.permanent)
    ahead = frame.temporary
  }
}

test "the failure names the stage, and says what to do" {
  expect "{StageStopped { stage: :width }}"
    == "the ink pipeline's width stage has stopped: make a new pipeline"
}

test "when a stage is canceled, its guesses are taken back and the other calls fail" {
  stage = each(Stage.all)
  sim.set_max_delay(0ms)
  var frame = Frame {}
  with Ink = ink.new() {
    with_cancelable_stage(stage, cancel => {
      push_line(3)
      expect ink.receive(edit frame)
      expect frame.permanent.size == 3 and frame.temporary.size == 4
      cancel.wake_all()
      settle()
      expect ink.push(touch(30, 0)) fails StageStopped { stage }
    })

    // The other stages have returned, with no close.
    expect ink.receive(edit frame)
    expect frame == Frame {}
    start = Clock.monotonic()
    for timeout in [0s, forever] {
      expect ink.receive(edit frame, timeout) fails StageStopped { stage }
    }

    ink.close()
    for timeout in [0s, forever] {
      expect ink.receive(edit frame, timeout) fails StageStopped { stage }
    }

    expect Clock.monotonic() == start
  }
}

test "a push that's waiting for room fails, and the samples past the stage get their marks" {
  with Ink = ink.new(Settings { reserved_slots: 2 }) {
    with_cancelable_stage(:width, cancel => {
      push_line(8)
      _ = tasks.all(
        () => {
          expect ink.push(touch(80, 0), forever) fails StageStopped { stage: :width }
        },
        () => {
          settle()
          cancel.wake_all()
        },
      )

      expect receive_until_stopped(:width) == line_marks(4)
      expect ink.stats() == Stats { hits: 6, misses: 0, lookahead: 4 }
    })
  }
}

test "a deadline on any stage fails every waiting push, and the samples past it are drawn" {
  (stage, past) = each((Stage.smoothing, 6), (Stage.width, 4), (Stage.stamping, 2))
  with Ink = ink.new(Settings { reserved_slots: 2 }) {
    _ = tasks.all(
      () => {
        push_line(8)
        tasks.each_index(3, _ => {
          expect ink.push(touch(80, 0), forever) fails StageStopped { stage }
        })

        expect receive_until_stopped(stage) == line_marks(past)
        expect ink.work(stage) fails AlreadyStarted {}
      },
      () => tasks.each_index(3, n => if Stage.all[n] == stage {
        work_until_deadline(stage, 20s)
      } else {
        ink.work(Stage.all[n])
      }),
    )
  }
}

test "a stage before one that has stopped returns, even if the third never starts" {
  other = each(Stage.smoothing, Stage.width)
  with Ink = ink.new(Settings { reserved_slots: 2 }) {
    _ = tasks.all(
      () => push_line(if other is :smoothing { 4 } else { 2 }),
      () => ink.work(other),
      () => work_until_deadline(:stamping, 20s),
    )

    expect receive_until_stopped(:stamping) == []
  }
}

test "a stage that stops after the close is reported by receive, while push says closed" {
  with Ink = ink.new(Settings { reserved_slots: 2 }) {
    with_cancelable_stage(:width, cancel => {
      push_line(8)
      ink.close()
      settle()
      cancel.wake_all()
      settle()
      expect ink.push(touch(80, 0)) fails ink.Refusal.closed
      expect receive_until_stopped(:width) == line_marks(4)
    })
  }
}

test "a stage is reported even if its memory limit is too small for a cleanup to run in" {
  (stage, memory) = (each(Stage.all), each(1, 1024))
  sim.allow_panics(10)
  with Ink = ink.new() {
    expect tasks.isolated(limits: Limits { memory }, () => ink.work(stage)) fails StopReport {
      reason: :memory,
      ..,
    }

    expect ink.push(touch(0, 0)) fails StageStopped { stage }
    tasks.each_index(3, n => if Stage.all[n] != stage { ink.work(Stage.all[n]) })
    expect receive_until_stopped(stage) == []
  }
}

test "a stage that starts late, or is started twice, hasn't stopped" {
  with Ink = ink.new() {
    _ = tasks.all(
      () => {
        push_line(3)
        expect ink.work(:width) fails AlreadyStarted {}
        settle()
        _ = tasks.all(
          () => ink.work(:stamping),
          () => {
            settle()
            ink.push(touch(30, 0))
            ink.close()
          },
        )
      },
      () => ink.work(:smoothing),
      () => ink.work(:width),
    )

    var frame = Frame {}
    expect ink.receive(edit frame)
    expect frame == Frame { permanent: line_marks(4) }
    expect not ink.receive(edit frame)
  }
}

test "a stop reaches push at once, and receive once the later stages have run" {
  var frame = Frame {}
  with Ink = ink.new() {
    work_until_deadline(:smoothing, 1s)
    expect ink.push(at(0)) fails StageStopped { stage: :smoothing }
    expect ink.receive(edit frame, 100ms)
    expect frame == Frame {}
    ink.work(:width)
    ink.work(:stamping)
    expect ink.receive(edit frame)
    expect frame == Frame {}
    for _ in 0..3 {
      expect ink.receive(edit frame) fails StageStopped { stage: :smoothing }
    }
  }
}

test "a new pipeline needs the last resize again, to draw what a stopped one didn't" {
  with Ink = ink.new() {
    ink.resize(8, 200)
    ink.push(at(0))
    work_until_deadline(:width, 1s)
    ink.work(:smoothing)
    ink.work(:stamping)
    expect receive_until_stopped(:width) == []
  }

  (resizes_again, radius) = each((false, 32.0), (true, 100.0))
  with Ink = ink.new() {
    if resizes_again { ink.resize(8, 200) }
    ink.push(at(0))
    expect dabs_of(close_and_drain()).map(dab => dab.radius) == [radius]
  }
}

// The rest of this file stops any of the stages, in any way and at any moment.
type Delay = u8 where it <= 6
type Few = u8 where 1 <= it <= 3
type Cause = cancel | deadline | limit
data Fate { start: Delay, stop: (Cause, Delay)? }

// What the threads saw.
locked port Seen = Sightings { note_return, note_accepted, note_marks, note_report, all }

type Sightings {
  returned: List<Stage> = [],
  accepted: Size = 0,
  marks: List<Mark> = [],
  reports: List<Stage?> = [],  // How each receiver ended, with none for false.
}

fn Sightings.note_return(edit self, stage: Stage) { @returned.push(stage) }

fn Sightings.note_accepted(edit self) { @accepted += 1 }

fn Sightings.note_marks(edit self, marks: [Mark]) { @marks.extend(marks) }

fn Sightings.note_report(edit self, report: Stage?) { @reports.push(report) }

fn Sightings.all(self) -> Sightings { self }

// A limit may still stop the caller after this, but by then the stage has finished.
fn work(stage: Stage) {
  ink.work(stage)
  Seen.note_return(stage)
}

fn meet_fate(stage: Stage, fate: Fate) {
  _ = tasks.sleep(1ms * fate.start)
  (cause, after) = fate.stop else return work(stage)
  match cause {
    :cancel => tasks.cancel_when(() => work(stage), () => _ = tasks.sleep(1ms * after))
    :deadline => tasks.limit_waits(1ms * after, () => work(stage))
    :limit => work_until_out_of_memory(stage, 1ms * after)
  } catch _ {}
}

// The second task of a `cancel_when` starts first, so the stage has started before the limit comes.
fn work_until_out_of_memory(stage: Stage, time: Duration) {
  memory = 1 << 20
  sim.allow_panics(3)
  tasks.isolated(
    limits: Limits { memory },
    () => tasks.cancel_when(
      () => if tasks.sleep(time) is :woke { expect List.filled(8 * memory, u8(0)).is_empty() },
      () => work(stage) catch _ { panic("only the limit may end this stage early") },
    ),
  )
}

// The samples are all alike, so it doesn't matter which pusher comes first.
const dot = touch(5, 5)

fn push_until_refused(count: Size) {
  for _ in 0..count {
    _ = tasks.sleep(1ms * Sim.below(2))
    ink.push(dot, forever) catch StageStopped(_) { return }
    Seen.note_accepted()
  }
}

fn receive_to_the_end() {
  var frame = Frame {}
  loop {
    is_open = ink.receive(edit frame, forever) catch StageStopped(failure) {
      return Seen.note_report(failure.stage)
    }

    if not is_open { return Seen.note_report(none) }
    Seen.note_marks(frame.permanent)
    _ = tasks.sleep(1ms * Sim.below(3))
  }
}

test "however stages stop, every call ends, and no sample is lost without a word" (
  fates: [Fate; 3],
  reserved: Few,
  callers: Few,
  count: Steps,
  wants_close: Bool,
) {
  closes = wants_close or fates.all(fate => fate.stop is none)
  with Ink = ink.new(Settings { reserved_slots: reserved }), Seen = Sightings {} {
    simulate(only: [], () => cores.each(5, core => match core {
      0 => tasks.each_index(callers, _ => receive_to_the_end())
      1 => {
        tasks.each_index(callers, _ => push_until_refused(count))
        if closes { ink.close() }
      }
      else => meet_fate(Stage.all[core - 2], fates[core - 2])
    }))

    Sightings { returned, accepted, marks, reports } = Seen.all()
    stopped = Stage.all.filter(stage => not returned.has(stage))
    expected = plain.marks(Brush {}, List.filled(accepted, dot))
    if stopped.is_empty() {
      expect marks == expected and reports.all(report => report is none)
    } else {
      expect marks == expected.first_items(marks.size)
      expect reports.all(report => report is some(stage) and stopped.has(stage))
    }

    ink.push(dot) catch failure {
      match failure {
        StageStopped(stop) => { expect not closes and stopped.has(stop.stage) }
        else => { expect closes and failure is ink.Refusal.closed }
      }

      return
    }

    panic("a sample was accepted after the end")
  }
}
