// Joins the proved parts into a whole pipeline, and proves its rules for every order in which the
// threads could make their locked calls. Each method here is one such call, on the real parts.
//
// No call panics, so no confirm comes without an open guess, and no batch finds its queue too full.
// The one exception is a count of 2^56 hits, near samples or misses.
//
// This file is only here for its proofs. What it leaves out is the code that makes those calls,
// which is ports.stet, the loop in `workers.run`, the cleanup in `work`, and all the
// sleeping and waking.

import ./brush/brush as brushes { Brush }
import ./brush/sized { SizedSample, Widths, samples_of }
import ./brush/smoothing { Point, Smoother }
import ./brush/stamping { Mark, Stamper }
import ./brush/step { outputs, outputs_of_first }
import ./brush/width { Nib, Widener }
import ./ink { Settings, Stage, StageStopped }
import ./model/origin { Origins, keeps_origin, marks_of, nibs_of, points_of }
import ./model/station as stations { Sink, Station, passes_on, sink_of }
import ./sample { Sample, climb, path_length }
import ./speculation/batch { Story }
import ./speculation/guesser { is_within, part_is_within }
import ./speculation/score
import ./threads/inlet { Inlet }
import ./threads/link { Link }
import ./threads/outlet { Frame, Outlet }
import ./threads/worker { Worker }

// The marks of the three steps, with no guesses, checkpoints, queues or threads.
spec fn plain_marks(brush: Brush, samples: [SizedSample]) -> [Mark] {
  points = outputs(brushes.smoother(brush), samples)
  nibs = outputs(brushes.widener(brush), points)
  outputs(brushes.stamper(brush), nibs)
}

pub type System {
  settings: Settings,
  pen: Inlet,
  smoothing: Station<Smoother>,
  points: Link<Point>,
  width: Station<Widener>,
  nibs: Link<Nib>,
  stamping: Station<Stamper>,
  canvas: Outlet,
  origins: ProofOnly<Origins> = proof_only(Origins {}),
}
  // Each stage has the brush, and agrees with the queues on either side of it.
  claim identical(@smoothing.worker.speculator.initial, brushes.smoother(@settings.brush))
  claim identical(@width.worker.speculator.initial, brushes.widener(@settings.brush))
  claim identical(@stamping.worker.speculator.initial, brushes.stamper(@settings.brush))
  claim @smoothing.drains(
    @pen.queue.taken,
    @pen.stopped is not none or (@pen.is_closed and @pen.backlog() == 0),
  )
  claim @smoothing.feeds(sink_of(@points)) and @width.drains_link(@points)
  claim @width.feeds(sink_of(@nibs)) and @stamping.drains_link(@nibs)
  claim @stamping.feeds(canvas_sink(@canvas))

  // The guesser and every queue have the limits that the app chose.
  claim @pen.policy().max_guesses == @settings.max_guesses
  claim @pen.policy().tolerance == @settings.tolerance
  claim @pen.policy().span == @settings.span and @pen.policy().reach == @settings.reach
  claim @pen.policy().swell == @settings.swell
  claim every capacity in [
    @pen.queue.capacity,
    @points.queue.capacity,
    @nibs.queue.capacity,
    @canvas.capacity,
  ] {
    capacity.real == @settings.reserved_slots and capacity.guesses == @settings.guess_slots
  }

  // Every open guess comes from samples that were within the reach and the swell.
  claim @points.queue.sent.is_part_of(points_of(@settings.brush, @origins.points_sent))
  claim @points.queue.taken.is_part_of(points_of(@settings.brush, @origins.points_taken))
  claim @nibs.queue.sent.is_part_of(nibs_of(@settings.brush, @origins.nibs_sent))
  claim @nibs.queue.taken.is_part_of(nibs_of(@settings.brush, @origins.nibs_taken))
  claim @canvas.heard.is_part_of(marks_of(@settings.brush, @origins.marks))
  claim @origins.are_within(@pen.policy())

  // Only a stage that has stopped is blamed, and only the stages before one are cut off.
  claim if @pen.stopped is some(stage) { @is_stopped(stage) }
  claim if @canvas.stopped is some(stage) { @is_stopped(stage) }
  claim (@stamping.is_stopped or not @points.is_abandoned) and not @nibs.is_abandoned

  // Both ends know of a stop before a last batch is sent in the stage's place.
  claim every stage: Stage {
    if @is_stopped(stage) and @has_last_batch(stage) {
      @pen.stopped is not none and @canvas.stopped is not none
    }
  }

  claim every method { @settings == old @settings }
  claim every method except [stop] {
    every stage: Stage { @is_stopped(stage) == (old self).is_stopped(stage) }
  }
  claim every method except [push] { @pen.accepted == old @pen.accepted }
  claim every method except [resize] { @pen.widths == old @pen.widths }
  claim every method except [receive] { identical(@canvas.delivered, old @canvas.delivered) }

spec fn canvas_sink(canvas: Outlet) -> Sink<Mark> {
  Sink {
    sent: canvas.heard,
    free_real: canvas.capacity.real - canvas.backlog(),
    free_guesses: canvas.capacity.guesses,
    is_ended: canvas.is_ended,
  }
}

pub fn System.new(settings: Settings) -> System {
  claim result.settings == settings and not result.pen.is_closed
  claim result.pen.accepted.size == 0 and result.canvas.delivered.size == 0
  claim not result.has_any_stop()
  claim result.pen.widths.light == settings.brush.light_width
  claim result.pen.widths.heavy == settings.brush.heavy_width

  pipeline = ink.new(settings)
  System {
    settings,
    pen: pipeline.pen.inlet,
    smoothing: Station { worker: Worker(brushes.smoother(settings.brush)) },
    points: pipeline.points.link,
    width: Station { worker: Worker(brushes.widener(settings.brush)) },
    nibs: pipeline.nibs.link,
    stamping: Station { worker: Worker(brushes.stamper(settings.brush)) },
    canvas: pipeline.canvas.outlet,
  }
}

// Returns whether the sample was accepted.
pub fn System.push(edit self, sample: Sample) -> Bool {
  claim never panics except [score.add_to_count]

  // A sample is refused only after a close or a stop, or if real samples fill every reserved slot.
  claim result
    == (not @pen.is_closed
      and @pen.stopped is none
      and (old @pen).backlog() < @settings.reserved_slots)
  claim if result {
    @pen.accepted == old @pen.accepted + [SizedSample { sample, widths: @pen.widths }]
  } else {
    identical(self, old self)
  }

  @pen.push(sample) is :accepted(_)
}

pub fn System.resize(edit self, widths: Widths) {
  claim never panics except [score.add_to_count]
  claim if @pen.is_closed or @pen.stopped is not none {
    identical(self, old self)
  } else {
    @pen.widths == widths
  }

  // It changes nothing that a push is refused for.
  claim @pen.backlog() == (old @pen).backlog()
  claim @pen.is_closed == old @pen.is_closed and @pen.stopped == old @pen.stopped

  @pen.resize(widths)
}

pub fn System.close(edit self) {
  claim never panics

  @pen.close()
}

pub fn System.step_smoothing(edit self) {
  claim never panics except [score.add_to_count]

  if not @smoothing.is_running() { return }
  match @smoothing.call {
    :room => @smoothing.call = :receive(@points.room())
    :receive(free) => stations.turn_from_pen(edit @smoothing, free, edit @pen)
    :send(is_last) => {
      // The guesses that a stage sends have the same origin as those that it has heard.
      proof keeps_origin(@smoothing.worker.speculator, @pen.queue.taken)
      @origins = proof_only(Origins { ..@origins, points_sent: @pen.queue.taken })
      _ = @points.send(edit @smoothing.held, is_last)
      @smoothing.call = :room
    }
  }
}

pub fn System.step_width(edit self) {
  claim never panics

  if not @width.is_running() { return }
  match @width.call {
    :room => @width.call = :receive(@nibs.room())
    :receive(free) => {
      stations.turn_from_link(edit @width, free, edit @points)
      spec caught_up = Origins { ..@origins, points_taken: @origins.points_sent }
      @origins = proof_only(if @points.backlog() == 0 { caught_up } else { @origins })
    }
    :send(is_last) => {
      // The origin is passed on, as in the first stage.
      proof keeps_origin(
        @width.worker.speculator,
        points_of(@settings.brush, @origins.points_taken),
      )
      @origins = proof_only(Origins { ..@origins, nibs_sent: @origins.points_taken })
      _ = @nibs.send(edit @width.held, is_last)
      @width.call = :room
    }
  }
}

pub fn System.step_stamping(edit self) {
  claim never panics

  if not @stamping.is_running() { return }
  match @stamping.call {
    :room => @stamping.call = :receive(@canvas.room())
    :receive(free) => {
      stations.turn_from_link(edit @stamping, free, edit @nibs)
      spec caught_up = Origins { ..@origins, nibs_taken: @origins.nibs_sent }
      @origins = proof_only(if @nibs.backlog() == 0 { caught_up } else { @origins })
    }
    :send(is_last) => {
      proof keeps_origin(@stamping.worker.speculator, nibs_of(@settings.brush, @origins.nibs_taken))
      @origins = proof_only(Origins { ..@origins, marks: @origins.nibs_taken })
      _ = @canvas.send(edit @stamping.held, is_last)
      @stamping.call = :room
    }
  }
}

// Ends a stage's thread, between any two of its locked calls. A batch that it's holding is lost.
pub fn System.stop(edit self, stage: Stage) {
  claim never panics

  if @has_last_batch(stage) { return }
  match stage {
    :smoothing => @smoothing.is_stopped = true
    :width => @width.is_stopped = true
    :stamping => @stamping.is_stopped = true
  }
}

// The changes that `stop_if_unfinished` makes.
pub type Cleanup = tell_pen | cut_off | tell_canvas | send_last

// These may come in any order, and be repeated. The one condition is a claim of that function's.
pub fn System.clean_up(edit self, stage: Stage, change: Cleanup) {
  claim never panics

  if not @is_stopped(stage) or @has_last_batch(stage) { return }
  match change {
    :tell_pen => @pen.stop(stage)
    :cut_off => if stage is :stamping { @points.abandon() }
    :tell_canvas => @canvas.stop(stage)
    :send_last => if @pen.knows_of_stop() and @canvas.knows_of_stop() {
      match stage {
        :smoothing => @points.end_early()
        :width => @nibs.end_early()
        :stamping => @canvas.end_early()
      }
    }
  }
}

fn System.has_last_batch(self, stage: Stage) -> Bool {
  match stage {
    :smoothing => @points.has_last_batch()
    :width => @nibs.has_last_batch()
    :stamping => @canvas.has_last_batch()
  }
}

fn System.is_stopped(self, stage: Stage) -> Bool {
  match stage {
    :smoothing => @smoothing.is_stopped
    :width => @width.is_stopped
    :stamping => @stamping.is_stopped
  }
}

spec fn System.has_any_stop(self) -> Bool {
  @smoothing.is_stopped or @width.is_stopped or @stamping.is_stopped
}

// How many samples have got past every stage that has stopped, if any has.
spec fn System.count_past_stops(self) -> Int {
  if @stamping.is_stopped { return @canvas.heard.real_count }
  if @width.is_stopped { @nibs.queue.sent.real_count } else { @points.queue.sent.real_count }
}

// Returns false after the last frame, or fails then if a stage has stopped.
pub fn System.receive(edit self, edit frame: Frame) -> Bool fails StageStopped {
  claim never panics
  claim identical(@canvas.delivered, old @canvas.delivered + frame.permanent)
  claim identical(frame.temporary[..], @canvas.temporary())

  // The permanent marks so far are those of the accepted samples, in order and with no guessing.
  // Once there are no more frames, none is missing.
  spec plain = plain_marks(old @settings.brush, old @pen.accepted)
  claim @canvas.delivered.size <= plain.size
  claim identical(@canvas.delivered[..], plain[..@canvas.delivered.size])
  claim if succeeds and not result {
    @is_finished()
      and @canvas.delivered.size == plain.size
      and @pen.is_closed
      and frame.permanent.is_empty()
      and frame.temporary.is_empty()
  }

  // It fails only for a stage that has stopped, once every sample that got past has its mark, no
  // temporary mark is left and no more samples can be accepted.
  claim every stage: Stage {
    if fails StageStopped { stage } { @is_stopped(stage) }
  }

  claim if fails {
    @canvas.delivered.size == @count_past_stops()
      and @pen.stopped is not none
      and frame.permanent.is_empty()
      and frame.temporary.is_empty()
  }

  // The whole screen is the marks of some samples, and the path that those make from the last
  // permanent mark's is no longer than the reach.
  spec drawn = (old self).drawn_samples()
  claim if @settings.reach is some(reach) and not frame.temporary.is_empty() {
    identical(@canvas.delivered + frame.temporary, plain_marks(@settings.brush, drawn))
      and path_length(samples_of(drawn)[@canvas.delivered.size - 1..]) <= reach
  }

  // Nor does it climb more than the swell.
  claim if @settings.swell is some(swell) and not frame.temporary.is_empty() {
    identical(@canvas.delivered + frame.temporary, plain_marks(@settings.brush, drawn))
      and climb(samples_of(drawn)[@canvas.delivered.size - 1..]) <= swell
  }

  proof screen_is_within_limits(self)
  proof real_marks_are_plain(self)
  @canvas.deliver(edit frame).0
}

// The first rule, as the spec puts it. It holds for any two settings that have the same brush, so
// one of them may have `max_guesses: 0`, and their threads may have run in any orders.
pub proof fn guessing_changes_no_mark(one: System, other: System) {
  require one.settings.brush == other.settings.brush and one.pen.accepted == other.pen.accepted
  require one.is_finished() and other.is_finished()

  claim identical(one.canvas.delivered, other.canvas.delivered)

  real_marks_are_plain(one)
  real_marks_are_plain(other)
}

// A sample's mark depends only on the samples up to it, and the widths that those were accepted
// with. So no later resize changes it, since one of these may have had that resize and one not.
pub proof fn later_resize_changes_no_mark(one: System, other: System, count: Int) {
  require one.settings.brush == other.settings.brush
  require 0 <= count <= min(one.pen.accepted.size, other.pen.accepted.size)
  require one.pen.accepted[..count] == other.pen.accepted[..count]

  spec drawn = min(count, min(one.canvas.delivered.size, other.canvas.delivered.size))
  claim identical(one.canvas.delivered[..drawn], other.canvas.delivered[..drawn])

  real_marks_are_plain(one)
  real_marks_are_plain(other)
  marks_of_first(one.settings.brush, one.pen.accepted, count)
  marks_of_first(other.settings.brush, other.pen.accepted, count)
}

proof fn marks_of_first(brush: Brush, samples: [SizedSample], count: Int) {
  require 0 <= count <= samples.size

  claim identical(plain_marks(brush, samples[..count]), plain_marks(brush, samples)[..count])
}

spec fn System.is_finished(self) -> Bool {
  @canvas.is_ended and @canvas.backlog() == 0 and not @has_any_stop()
}

proof fn real_marks_are_plain(system: System) {
  spec plain = plain_marks(system.settings.brush, system.pen.accepted)
  spec heard = system.canvas.heard
  claim heard.real_count <= plain.size and identical(heard.real(), plain[..heard.real_count])
  claim if system.canvas.is_ended {
    if system.has_any_stop() {
      system.canvas.stopped is not none
        and system.pen.stopped is not none
        and heard.real_count == system.count_past_stops()
    } else {
      system.pen.is_closed and heard.real_count == plain.size
    }
  }

  brush = system.settings.brush
  points = outputs(brushes.smoother(brush), system.pen.accepted)
  nibs = outputs(brushes.widener(brush), points)
  passes_on(system.smoothing, system.pen.accepted, sink_of(system.points))
  passes_on(system.width, points, sink_of(system.nibs))
  passes_on(system.stamping, nibs, canvas_sink(system.canvas))
}

// The samples, real and guessed, that are behind the marks while some of those are temporary.
spec fn System.drawn_samples(self) -> [SizedSample] {
  @origins.marks.items[..min(@canvas.heard.items.size, @origins.marks.items.size)]
}

proof fn screen_is_within_limits(system: System) {
  spec heard = system.canvas.heard
  spec drawn = Story { items: system.drawn_samples(), real_count: heard.real_count }
  claim is_within(system.pen.policy(), drawn)
  claim if heard.open_count() > 0 {
    identical(heard.items[..], plain_marks(system.settings.brush, drawn.items))
  }

  if heard.open_count() > 0 {
    (brush, whole) = (system.settings.brush, system.origins.marks)
    part_is_within(system.pen.policy(), drawn, whole)
    outputs_of_first(brushes.smoother(brush), whole.items, heard.items.size)
    outputs_of_first(brushes.widener(brush), points_of(brush, whole).items, heard.items.size)
    outputs_of_first(brushes.stamper(brush), nibs_of(brush, whole).items, heard.items.size)
  }
}
