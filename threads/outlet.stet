// The drawing app's end of the pipeline. Confirms and squashes are applied as they arrive, so an
// app that looks once a frame never sees the guesses that came and went in between.

import tasks { Notify }
import ../brush/stamping { Mark }
import ../speculation/batch { Batch, Story }
import ../speculation/queue { Slots }
import ../stage as stages { Stage }
import ./stopped as stops { StageStopped }
import ./waiter { Waiter }
import ./wake { Wake }

// What to draw. Keep one and pass it to each `receive`, so that its memory is reused.
pub data Frame {
  // The marks that have become final since the last frame, one for each sample and in their order.
  permanent: List<Mark> = [],

  // The guessed marks that follow those. They replace the last frame's temporary marks.
  temporary: List<Mark> = [],
}

pub port type Outlet {
  pub readonly capacity: Slots,
  marks: Batch<Mark> = Batch {},  // Guesses stay here until they're settled, so it has no confirms.
  sender: Notify,
  receiver: Waiter,  // This is woken when `is_ready` becomes true.
  is_sender_waiting: Bool = false,
  is_changed: Bool = false,
  pub readonly is_ended: Bool = false,
  pub readonly stopped: Stage? = none,
  pub readonly heard: ProofOnly<Story<Mark>>,
  pub readonly delivered: ProofOnly<List<Mark>> = proof_only([]),  // Every frame's permanent marks.
}
  // A mark becomes permanent just when it's confirmed or arrives as real, and is delivered once.
  claim 0 <= @heard.real_count <= @heard.items.size and @marks.confirms == 0
  claim identical(@delivered + @marks.real, @heard.real())
  claim identical(@marks.guesses[..], @temporary())

  // While there's a permanent mark for the app, the outlet is ready to deliver.
  claim @is_changed or @marks.real.is_empty()
  claim @marks.real.size <= @capacity.real

  claim every method except [send, end_early] {
    identical(@heard, old @heard) and @is_ended == old @is_ended
  }
  claim every method except [deliver, deliver_if_ready] { identical(@delivered, old @delivered) }
  claim every method except [stop] { @stopped == old @stopped }
  claim every method { @capacity == old @capacity }

// The open guesses. After the last batch, nothing could ever settle them, so they're dropped.
pub spec fn Outlet.temporary(self) -> [Mark] {
  if @is_ended { [] } else { @heard.open() }
}

// How many permanent marks the app hasn't received.
pub spec fn Outlet.backlog(self) -> Int { @heard.real_count - @delivered.size }

// Whether the frame has brought the app up to date, from when the outlet was `earlier`.
pub spec fn Outlet.has_filled(self, frame: Frame, earlier: Outlet) -> Bool {
  identical(@delivered, earlier.delivered + frame.permanent)
    and @backlog() == 0
    and identical(frame.temporary[..], @temporary())
}

pub fn new(capacity: Slots, sender: Notify, receiver: Notify) -> Outlet {
  claim result.heard.items.size == 0 and result.capacity == capacity and not result.is_ended
  claim result.stopped is none

  Outlet { capacity, sender, receiver: Waiter.new(receiver), heard: proof_only(Story {}) }
}

// Only open guesses are kept, and the guesser limits those, so there's always room for more.
pub fn Outlet.room(edit self) -> Slots {
  claim result.real == @capacity.real - @backlog() and result.guesses == @capacity.guesses

  @is_sender_waiting = @marks.real.size == @capacity.real
  Slots { ..@capacity, real: @capacity.real - @marks.real.size }
}

pub fn Outlet.send(edit self, edit batch: Batch<Mark>, is_last: Bool) -> Wake {
  require not @is_ended and batch.real_count() <= @capacity.real - @marks.real.size
  require batch.confirms <= @marks.guesses.size

  claim identical(@heard, (old @heard).after(old batch)) and batch.is_empty()
  claim @is_ended == is_last and @is_ready()

  // An app that has found nothing may be asleep, so the caller is told to wake it.
  claim if not (old self).is_ready() { result == some(@receiver.key) }

  @heard = proof_only(@heard.after(batch))
  _ = @marks.append(edit batch, open: 0)
  if is_last {
    @marks.guesses.clear()
    @is_ended = true
  }

  if replace(edit @is_changed, true) { none } else { @receiver.key }
}

// Sends an empty last batch, for a sender that has stopped.
pub fn Outlet.end_early(edit self) uses tasks {
  require not @is_ended

  claim @is_ended and identical(@heard, old @heard)

  var nothing = Batch<Mark> {}
  _ = @send(edit nothing, is_last: true)
  @receiver.key.wake_all()
}

pub fn Outlet.has_last_batch(self) -> Bool { @is_ended }

// Marks may still come from the stages after this one, so the app hears only after the last frame.
pub fn Outlet.stop(edit self, stage: Stage) {
  claim @stopped == stage

  @stopped = stage
}

pub fn Outlet.knows_of_stop(self) -> Bool { @stopped is not none }

pub fn Outlet.receiver_copy(self) -> Waiter { @receiver }

pub fn Outlet.store_receiver(edit self, receiver: Waiter) { @receiver = receiver }

fn Outlet.is_ready(self) -> Bool { @is_changed or @is_ended }

// Returns none, and leaves the frame alone, if nothing has changed.
pub fn Outlet.deliver_if_ready(edit self, edit frame: Frame) -> (Bool, Wake)? fails StageStopped {
  claim (fails or result is not none) == (old self).is_ready()
  claim if fails {
    @has_filled(frame, old self)
      and @is_ended
      and frame.permanent.is_empty()
      and @stopped is not none
  } else if result is some((is_open, _)) {
    @has_filled(frame, old self)
      and (is_open or (@is_ended and frame.permanent.is_empty() and @stopped is none))
  } else {
    identical(self, old self) and identical(frame, old frame) and @backlog() == 0
  }

  if @is_ready() { @deliver(edit frame) } else { none }
}

// Returns false if the last frame had already been delivered, or fails then if a stage has stopped.
pub fn Outlet.deliver(edit self, edit frame: Frame) -> (Bool, Wake) fails StageStopped {
  // Nothing is left in the frame from the last one.
  claim @has_filled(frame, old self)
  spec is_over = old @is_ended and not old @is_changed
  claim if is_over { frame.permanent.is_empty() }
  claim if is_over and @stopped is some(stage) {
    fails StageStopped { stage }
  } else {
    succeeds and result.0 == not is_over
  }

  claim not @is_changed

  @delivered = proof_only(@delivered + @marks.real)
  @receiver.note_batch(@marks.real.size)
  frame.permanent.clear()
  swap(edit frame.permanent, edit @marks.real)
  frame.temporary.clear()
  frame.temporary.extend(@marks.guesses)
  is_open = replace(edit @is_changed, false) or not @is_ended
  if not is_open and @stopped is some(stage) { fail StageStopped { stage } }
  (is_open, if replace(edit @is_sender_waiting, false) { @sender } else { none })
}
