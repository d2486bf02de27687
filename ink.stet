// Draws ink ahead of the pen. Real samples and guessed ones go through three stages, each on a
// thread that the app gives it, and come out as permanent and temporary marks.
//
// Every call here has to be inside `with Ink = ink.new(…) { … }`, or `with Ink = edit kept { … }`
// for a pipeline that's kept. Put that around the call that starts the threads, so that they share
// one pipeline. README.md has an example.

pub module

part ports

import tasks { CancelReason, Notify }
import ./brush/brush as brushes
import ./brush/sized { SizedSample, Widths }
import ./brush/smoothing { Point, Smoother }
import ./brush/stamping { Stamper }
import ./brush/width { Nib, Widener }
import ./sample as samples
import ./speculation/batch { Batch }
import ./speculation/motion
import ./speculation/policy { Policy }
import ./speculation/queue { Slots }
import ./speculation/score
import ./stage as stages
import ./threads/inlet { Answer, Inlet }
import ./threads/link { Link, Supply }
import ./threads/outlet { Outlet }
import ./threads/stopped
import ./threads/waiter { Waiter }
import ./threads/wake as wakes { Wake, wake }
import ./threads/worker as workers { Next, Worker }

pub type Sample = samples.Sample
pub type Frame = outlet.Frame
pub type Mark = stamping.Mark
pub type Dab = stamping.Dab
pub type Stats = score.Stats
pub type Refusal = inlet.Refusal
pub type AlreadyStarted = link.AlreadyStarted
pub type StageStopped = stopped.StageStopped

pub type Brush = brushes.Brush
pub type Strength = smoothing.Strength
pub type Width = sized.Width
pub type FullPressure = width.FullPressure
pub type Spacing = stamping.Spacing

pub type Span = motion.Span
pub type SlotCount = u32 where it > 0

pub data Settings {
  brush: Brush = Brush {},

  // How many samples ahead of the pen the ink may run. 0 turns guessing off.
  max_guesses: u8 = 4,

  // A sample that's no further than this from its guess is near. It confirms nothing, but keeps the
  // lookahead as a hit does. A distance is the difference in x plus the difference in y.
  tolerance: u16? = none,

  // A guess carries on at the average rate of this many of the stroke's last steps, from 1 to 16.
  span: Span = 1,

  // A guess is held back if the path to it from the newest real sample would be longer than this.
  reach: u16? = none,

  // It's also held back if the rises in pressure along that path would add up to more than this.
  swell: u16? = none,

  // Each queue has `reserved_slots` for real input, and `guess_slots` more for guesses.
  reserved_slots: SlotCount = 256,
  guess_slots: SlotCount = 64,
}

pub type Stage = stages.Stage

// ports.stet has the ports that this brings with it.
pub port Ink {}

fn Settings.policy(self) -> Policy {
  Policy {
    max_guesses: @max_guesses,
    tolerance: @tolerance,
    span: @span,
    reach: @reach,
    swell: @swell,
  }
}

// It's unique because samples that were pushed to an accidental copy would be dropped with it. The
// parts are `pub` only since a field has to be, for other modules to lend it.
pub unique type Pipeline {
  settings: Settings,
  pub pen: LockedPen,
  pub points: LockedPoints,
  pub nibs: LockedNibs,
  pub canvas: LockedCanvas,
}

pub Pipeline is Ink {
  with Chosen = copy @settings
  with Pen = edit @pen
  with Points = edit @points
  with Nibs = edit @nibs
  with Canvas = edit @canvas
}

pub fn new(settings: Settings = Settings {}) -> Pipeline uses tasks {
  slots = Slots { real: settings.reserved_slots, guesses: settings.guess_slots }
  widths = brushes.widths(settings.brush)

  // The pen, the three stages and the app each sleep on a key of their own.
  keys = List.filled_by(5, _ => Notify.new())
  Pipeline {
    settings,
    pen: LockedPen { inlet: inlet.new(settings.policy(), widths, slots, keys[0], keys[1]) },
    points: LockedPoints { link: link.new(slots, keys[1], keys[2]) },
    nibs: LockedNibs { link: link.new(slots, keys[2], keys[3]) },
    canvas: LockedCanvas { outlet: outlet.new(slots, keys[3], keys[4]) },
  }
}

// Runs one stage, and returns once the pipeline is closed and the stage has passed on all of its
// work. Call it once for each stage, each in a thread or a task of its own.
//
// If a cancel, a deadline or a limit ends it before that, the stage has stopped for good. `push`
// and `receive` then fail, and the other stages return once they've passed on what can still be
// drawn.
pub fn work(stage: Stage) fails AlreadyStarted | CancelReason
    uses Canvas, Chosen, Nibs, Pen, Points, tasks {
  brush = Chosen.chosen_brush()
  key = match stage {
    :smoothing => Pen.attach()
    :width => Points.attach()
    :stamping => Nibs.attach()
  }

  // This has to come straight after the locked call, or a limit could stop the caller in between.
  _running = Running { stage }
  match stage {
    :smoothing => workers.run(brushes.smoother(brush), key, smoothing_turn)
    :width => workers.run(brushes.widener(brush), key, width_turn)
    :stamping => workers.run(brushes.stamper(brush), key, stamping_turn)
  }
}

// A limit ends `work` without running any `catch`, but it does run a cleanup.
unique type Running { stage: Stage } cleanup stop_if_unfinished(stage)

// Cuts off the stages before this one, tells both ends, and sends an empty last batch in the
// stage's place, so that the later ones finish as they would after a close. That comes last, since
// the app mustn't take it for a close.
//
// A caller that's still over its memory limit is stopped at its second change to a shared value,
// and this then starts again. So it has to skip each change that has been made.
fn stop_if_unfinished(stage: Stage) {
  claim before Points.end_early() { stage is :smoothing and both_ends_know() }
  claim before Nibs.end_early() { stage is :width and both_ends_know() }
  claim before Canvas.end_early() { stage is :stamping and both_ends_know() }

  is_finished = match stage {
    :smoothing => Points.has_last_batch()
    :width => Nibs.has_last_batch()
    :stamping => Canvas.has_last_batch()
  }

  if is_finished { return }
  if not Pen.knows_of_stop() { Pen.stop(stage) }
  if stage is :stamping and not Points.knows_of_stop() { Points.abandon() }
  if not Canvas.knows_of_stop() { Canvas.stop(stage) }
  match stage {
    :smoothing => Points.end_early()
    :width => Nibs.end_early()
    :stamping => Canvas.end_early()
  }
}

spec fn both_ends_know() -> Bool {
  (Pen.stop called or Pen.knows_of_stop returned true)
    and (Canvas.stop called or Canvas.knows_of_stop returned true)
}

fn smoothing_turn(edit worker: Worker<Smoother>) -> Next {
  worker.turn(Pen.receive, Points.room, Points.send)
}

fn width_turn(edit worker: Worker<Widener>) -> Next {
  worker.turn(Points.receive, Nibs.room, Nibs.send)
}

fn stamping_turn(edit worker: Worker<Stamper>) -> Next {
  worker.turn(Nibs.receive, Canvas.room, Canvas.send)
}

// Adds the pen's next real sample, waiting up to `timeout` for a reserved slot. A push that fails
// changes nothing, so it can be repeated.
//
// Slots are freed only while someone calls `receive`, so a thread that does both mustn't wait here
// forever.
pub inline fn push(sample: Sample, timeout: Duration = 0s)
    fails Refusal | StageStopped | CancelReason uses Pen, tasks {
  // However long it waits, the sample is accepted at most once, and it has been if this succeeds.
  claim before Pen.push(offered) { offered == sample and not Pen.push returned :accepted(_) }
  claim if succeeds { Pen.push returned :accepted(_) }

  if offer(sample) is some(refusal) { push_after(refusal, sample, timeout) }
}

inline fn offer(sample: Sample) -> Refusal? {
  match Pen.push(sample) {
    :accepted(stage) => {
      wake(stage)
      none
    }
    :refused(refusal) => refusal
    :stopped(stage) => fail StageStopped { stage }
  }
}

fn push_after(first_refusal: Refusal, sample: Sample, timeout: Duration) {
  var refusal: Refusal? = first_refusal
  if refusal == :full and timeout > 0s {
    Pen.sender_copy().wait_until(Pen.store_sender, timeout, () => {
      refusal = offer(sample)
      refusal != :full
    })
  }

  if refusal == :full { workers.yield_or_fail() }
  if refusal is some(reason) { fail reason }
}

// Changes the brush's widths for every sample that's accepted from now on, even a lift or one whose
// push is already waiting for room. A stroke that's under way goes halfway to its new width with
// each sample. This takes no slot and never waits for one.
pub fn resize(light_width: Width, heavy_width: Width) uses Pen {
  claim Pen.resize called
  claim before Pen.resize(widths) { widths.light == light_width and widths.heavy == heavy_width }

  Pen.resize(Widths { light: light_width, heavy: heavy_width })
}

// Overwrites `frame` with what to draw now, after waiting up to `timeout` for something to change.
// Returns false, with an empty frame, once the pipeline is closed and every mark has been received.
// If a stage has stopped, it fails instead, once the marks that got past it have been received.
//
// It lets the thread's other tasks run if they're due a turn. If the caller is canceled or past its
// deadline, it fails, takes no marks and leaves `frame` as it was.
pub fn receive(edit frame: Frame, timeout: Duration = 0s) -> Bool fails StageStopped | CancelReason
    uses Canvas, tasks {
  // No loop can get frames without offering its thread to the other tasks.
  claim if succeeds { workers.yield_or_fail returned _ }

  // This comes before any marks are taken, so that a caller which fails here loses none.
  workers.yield_or_fail()
  var is_open = Canvas.deliver_if_ready(edit frame).map(after_delivery)
  if is_open is none and timeout > 0s {
    Canvas.receiver_copy().wait_until(Canvas.store_receiver, timeout, () => {
      is_open = Canvas.deliver_if_ready(edit frame).map(after_delivery)
      is_open is not none
    })

    // A cancel or a deadline may be what ended the wait.
    if is_open is none { workers.yield_or_fail() }
  }

  is_open else after_delivery(Canvas.deliver(edit frame))
}

fn after_delivery(delivery: (Bool, Wake)) -> Bool {
  (is_open, stage) = delivery
  wake(stage)
  is_open
}

// Refuses any more samples. Those that were accepted still get their marks, so keep calling
// `receive` until it returns false.
pub fn close() uses Pen { Pen.close() }

pub fn stats() -> Stats uses Pen { Pen.stats() }
