// Joins the proved parts into a whole pipeline, and proves its rules for every order in which the
// threads could make their locked calls. Each method here is one such call, on the real parts.
//
// No call panics, so no confirm comes without an open guess, and no batch finds its queue too full.
// The one exception is a count of 2^56 hits or misses.
//
// This file is only here for its proofs. What it leaves out is the code that makes those calls,
// which is the ports in ink.stet, the loop in `workers.run`, and all the sleeping and waking.

import ./brush/brush as brushes { Brush }
import ./brush/smoothing { Point, Smoother }
import ./brush/stamping { Mark, Stamper }
import ./brush/step { outputs }
import ./brush/width { Nib, Widener }
import ./ink { Pipeline, Settings }
import ./model/station as stations { Sink, Station, passes_on, sink_of }
import ./sample { Sample }
import ./speculation/score
import ./threads/inlet { Inlet }
import ./threads/link { Link }
import ./threads/outlet { Frame, Outlet }
import ./threads/worker { Worker }

// The marks of the three steps, with no guesses, checkpoints, queues or threads.
spec fn plain_marks(brush: Brush, samples: [Sample]) -> [Mark] {
  points = outputs(brushes.smoother(brush), samples)
  nibs = outputs(brushes.widener(brush), points)
  outputs(brushes.stamper(brush), nibs)
}

pub type System {
  settings: Settings,
  pen: Inlet,
  smoothing: Station<Smoother>,
  points: Link<Point>,
  width: Station<Widener>,
  nibs: Link<Nib>,
  stamping: Station<Stamper>,
  canvas: Outlet,
}
  // Each stage has the brush, and agrees with the queues on either side of it.
  claim identical(@smoothing.worker.stage.initial, brushes.smoother(@settings.brush))
  claim identical(@width.worker.stage.initial, brushes.widener(@settings.brush))
  claim identical(@stamping.worker.stage.initial, brushes.stamper(@settings.brush))
  claim @smoothing.drains(@pen.queue.taken, @pen.is_closed and @pen.backlog() == 0)
  claim @smoothing.feeds(sink_of(@points)) and @width.drains_link(@points)
  claim @width.feeds(sink_of(@nibs)) and @stamping.drains_link(@nibs)
  claim @stamping.feeds(canvas_sink(@canvas))

  // The guesser and every queue have the limits that the app chose.
  claim @pen.max_guesses() == @settings.max_guesses
  claim every capacity in [
    @pen.queue.capacity,
    @points.queue.capacity,
    @nibs.queue.capacity,
    @canvas.capacity,
  ] {
    capacity.real == @settings.reserved_slots and capacity.guesses == @settings.guess_slots
  }

  // No stage stops in this model.
  claim @pen.stopped is none and @canvas.stopped is none
  claim not @points.is_abandoned and not @nibs.is_abandoned

  claim every method { @settings == old @settings }
  claim every method except [push] { @pen.accepted == old @pen.accepted }
  claim every method except [receive] { identical(@canvas.delivered, old @canvas.delivered) }

spec fn canvas_sink(canvas: Outlet) -> Sink<Mark> {
  Sink {
    sent: canvas.heard,
    free_real: canvas.capacity.real - canvas.backlog(),
    free_guesses: canvas.capacity.guesses,
    is_closed: canvas.is_closed,
  }
}

pub fn System.new(settings: Settings) -> System {
  claim result.settings == settings and not result.pen.is_closed
  claim result.pen.accepted.size == 0 and result.canvas.delivered.size == 0

  Pipeline { pen, points, nibs, canvas, .. } = ink.new(settings)
  System {
    settings,
    pen,
    smoothing: Station { worker: Worker(brushes.smoother(settings.brush)) },
    points,
    width: Station { worker: Worker(brushes.widener(settings.brush)) },
    nibs,
    stamping: Station { worker: Worker(brushes.stamper(settings.brush)) },
    canvas,
  }
}

// Returns whether the sample was accepted.
pub fn System.push(edit self, sample: Sample) -> Bool {
  claim never panics except [score.add_to_count]

  // A sample is refused only after a close, or if real samples fill every reserved slot.
  claim result == (not @pen.is_closed and (old @pen).backlog() < @settings.reserved_slots)
  claim if result {
    @pen.accepted == old @pen.accepted + [sample]
  } else {
    identical(self, old self)
  }

  @pen.push(sample) is :accepted(_)
}

pub fn System.close(edit self) {
  claim never panics

  @pen.close()
}

pub fn System.step_smoothing(edit self) {
  claim never panics except [score.add_to_count]

  if @smoothing.has_stopped() { return }
  match @smoothing.call {
    :room => @smoothing.call = :receive(@points.room())
    :receive(free) => stations.turn_from_pen(edit @smoothing, free, edit @pen)
    :send(is_last) => {
      _ = @points.send(edit @smoothing.held, is_last)
      @smoothing.call = :room
    }
  }
}

pub fn System.step_width(edit self) {
  claim never panics

  if @width.has_stopped() { return }
  match @width.call {
    :room => @width.call = :receive(@nibs.room())
    :receive(free) => stations.turn_from_link(edit @width, free, edit @points)
    :send(is_last) => {
      _ = @nibs.send(edit @width.held, is_last)
      @width.call = :room
    }
  }
}

pub fn System.step_stamping(edit self) {
  claim never panics

  if @stamping.has_stopped() { return }
  match @stamping.call {
    :room => @stamping.call = :receive(@canvas.room())
    :receive(free) => stations.turn_from_link(edit @stamping, free, edit @nibs)
    :send(is_last) => {
      _ = @canvas.send(edit @stamping.held, is_last)
      @stamping.call = :room
    }
  }
}

// Returns false after the last frame.
pub fn System.receive(edit self, edit frame: Frame) -> Bool {
  claim never panics
  claim identical(@canvas.delivered, old @canvas.delivered + frame.permanent)
  claim identical(frame.temporary[..], @canvas.temporary())

  // The permanent marks so far are those of the accepted samples, in order and with no guessing.
  // Once there are no more frames, none is missing.
  spec plain = plain_marks(old @settings.brush, old @pen.accepted)
  claim @canvas.delivered.size <= plain.size
  claim identical(@canvas.delivered[..], plain[..@canvas.delivered.size])
  claim if fails or not result {
    @is_finished()
      and @canvas.delivered.size == plain.size
      and @pen.is_closed
      and frame.permanent.is_empty()
      and frame.temporary.is_empty()
  }

  is_open = @canvas.deliver(edit frame).0
  proof real_marks_are_plain(self)
  is_open
}

// The first rule, as the spec puts it. It holds for any two settings that have the same brush, so
// one of them may have `max_guesses: 0`, and their threads may have run in any orders.
pub proof fn guessing_changes_no_mark(one: System, other: System) {
  require one.settings.brush == other.settings.brush and one.pen.accepted == other.pen.accepted
  require one.is_finished() and other.is_finished()

  claim identical(one.canvas.delivered, other.canvas.delivered)

  real_marks_are_plain(one)
  real_marks_are_plain(other)
}

spec fn System.is_finished(self) -> Bool { @canvas.is_closed and @canvas.backlog() == 0 }

proof fn real_marks_are_plain(system: System) {
  spec plain = plain_marks(system.settings.brush, system.pen.accepted)
  spec heard = system.canvas.heard
  claim heard.real_count <= plain.size and identical(heard.real(), plain[..heard.real_count])
  claim if system.canvas.is_closed { system.pen.is_closed and heard.real_count == plain.size }

  brush = system.settings.brush
  points = outputs(brushes.smoother(brush), system.pen.accepted)
  nibs = outputs(brushes.widener(brush), points)
  passes_on(system.smoothing, system.pen.accepted, sink_of(system.points))
  passes_on(system.width, points, sink_of(system.nibs))
  passes_on(system.stamping, nibs, canvas_sink(system.canvas))
}
