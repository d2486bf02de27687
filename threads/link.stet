// A queue together with what its two threads need to wake each other. Each link has its own lock,
// which is held only while a batch is moved.

import tasks { Notify }
import ../speculation/batch { Batch }
import ../speculation/queue { Queue, Slots }

pub port type Link<T: Plain> {
  queue: Queue<T>,
  sender: Notify,
  receiver: Notify,
  has_worker: Bool = false,
  is_closed: Bool = false,
}

// Two workers for one stage would each get some of its input.
pub data AlreadyStarted {}

AlreadyStarted is Shown {
  fn text(self) -> LogLine { "this stage of the ink pipeline has already been started" }
}

pub fn new<T: Plain>(capacity: Slots, sender: Notify, receiver: Notify) -> Link<T> {
  Link { queue: Queue.new(capacity), sender, receiver }
}

// Registers the link's one worker, and returns the key for it to wait on.
pub fn Link.attach(edit self) -> Notify fails AlreadyStarted {
  if replace(edit @has_worker, true) { fail AlreadyStarted {} }
  @receiver
}

// There's only one sender, so the room can't shrink before it's used.
pub fn Link.room(self) -> Slots { @queue.free() }

pub fn Link.send(edit self, edit batch: Batch<T>, is_last: Bool) uses tasks {
  // A receiver that has left something here is either awake or waiting for room further on.
  was_empty = @queue.is_empty()
  @queue.put(edit batch)
  if is_last { @is_closed = true }
  if was_empty { @receiver.wake_all() }
}

// Returns true if this is the last batch.
pub fn Link.receive(edit self, max_real: Size, edit inbox: Batch<T>) -> Bool uses tasks {
  before = @queue.free()
  @queue.take_batch(max_real, edit inbox)
  if (before.real == 0 or before.guesses == 0) and not inbox.is_empty() { @sender.wake_all() }
  @is_closed and @queue.is_empty()
}
