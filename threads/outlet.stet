// The drawing app's end of the pipeline. Confirms and squashes are applied as they arrive, so an
// app that looks once a frame never sees the guesses that came and went in between.

import tasks { Notify }
import ../brush/stamping { Mark }
import ../speculation/batch { Batch }
import ../speculation/queue { Slots }
import ./waiter { Waiter }
import ./wake { Wake }

// What to draw. Keep one and pass it to each `receive`, so that its memory is reused.
pub data Frame {
  // The marks that have become final since the last frame, one for each sample and in their order.
  permanent: List<Mark> = [],

  // The guessed marks that follow those. They replace the last frame's temporary marks.
  temporary: List<Mark> = [],
}

pub port type Outlet {
  capacity: Slots,
  marks: Batch<Mark> = Batch {},  // Guesses stay here until they're settled, so it has no confirms.
  sender: Notify,
  receiver: Waiter,  // This is woken when `is_ready` becomes true.
  is_sender_waiting: Bool = false,
  is_changed: Bool = false,
  is_closed: Bool = false,
}

pub fn new(capacity: Slots, sender: Notify, receiver: Notify) -> Outlet {
  Outlet { capacity, sender, receiver: Waiter.new(receiver) }
}

// Only open guesses are kept, and the guesser limits those, so there's always room for more.
pub fn Outlet.room(edit self) -> Slots {
  @is_sender_waiting = @marks.real.size == @capacity.real
  Slots { ..@capacity, real: @capacity.real - @marks.real.size }
}

pub fn Outlet.send(edit self, edit batch: Batch<Mark>, is_last: Bool) -> Wake {
  _ = @marks.append(edit batch, open: 0)
  if is_last {
    @marks.guesses.clear()
    @is_closed = true
  }

  if replace(edit @is_changed, true) { none } else { @receiver.key }
}

pub fn Outlet.receiver_copy(self) -> Waiter { @receiver }

pub fn Outlet.store_receiver(edit self, receiver: Waiter) { @receiver = receiver }

fn Outlet.is_ready(self) -> Bool { @is_changed or @is_closed }

// Returns none, and leaves the frame alone, if nothing has changed.
pub fn Outlet.deliver_if_ready(edit self, edit frame: Frame) -> (Bool, Wake)? {
  if @is_ready() { @deliver(edit frame) } else { none }
}

// Returns false if the last frame had already been delivered.
pub fn Outlet.deliver(edit self, edit frame: Frame) -> (Bool, Wake) {
  @receiver.note_batch(@marks.real.size)
  frame.permanent.clear()
  swap(edit frame.permanent, edit @marks.real)
  frame.temporary.clear()
  frame.temporary.extend(@marks.guesses)
  is_open = replace(edit @is_changed, false) or not @is_closed
  (is_open, if replace(edit @is_sender_waiting, false) { @sender } else { none })
}
