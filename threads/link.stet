// A queue together with what its two threads need to wake each other. Each link has its own lock,
// which is held only while a batch is moved.

import tasks { Notify }
import ../speculation/batch { Batch }
import ../speculation/queue { Queue, Slots }
import ./wake { Wake }

pub port type Link<T: Plain> {
  pub readonly queue: Queue<T>,
  sender: Notify,
  receiver: Notify,
  is_sender_waiting: Bool = false,
  has_worker: Bool = false,
  pub readonly is_ended: Bool = false,
  pub readonly is_abandoned: Bool = false,
}
  claim every method except [send, end_early] {
    identical(@queue.sent, old @queue.sent) and @is_ended == old @is_ended
  }
  claim every method except [send, end_early, receive] { identical(@queue, old @queue) }
  claim every method except [abandon] { @is_abandoned == old @is_abandoned }
  claim every method { @queue.capacity == old @queue.capacity }

// How many confirms and real items are waiting.
pub spec fn Link.backlog(self) -> Int { @queue.sent.real_count - @queue.taken.real_count }

// What's left after a receive.
pub type Supply =
  | more     // Something is still there, so the receiver won't be woken for it.
  | drained  // The receiver will be woken by whatever comes next.
  | filling  // The receiver will be woken when there's a lot, so it has to look again soon.
  | ended    // That was the last batch, or the last that's wanted.

// Two workers for one stage would each get some of its input.
pub data AlreadyStarted {}

AlreadyStarted is Shown {
  fn text(self) -> LogLine { "this stage of the ink pipeline has already been started" }
}

pub fn new<T: Plain>(capacity: Slots, sender: Notify, receiver: Notify) -> Link<T> {
  claim result.queue.sent.items.size == 0 and result.queue.taken.items.size == 0
  claim result.queue.capacity == capacity and not result.is_ended and not result.is_abandoned

  Link { queue: Queue.new(capacity), sender, receiver }
}

// Registers the link's one worker, and returns the key for it to wait on.
pub fn Link.attach(edit self) -> Notify fails AlreadyStarted {
  if replace(edit @has_worker, true) { fail AlreadyStarted {} }
  @receiver
}

// There's only one sender, so the room can't shrink before it's used. If either kind of slot has
// run out, the sender will be woken by the next receive that takes something.
pub fn Link.room(edit self) -> Slots {
  // Every reserved slot that's free is on offer, however many guesses there are.
  claim result == @queue.free() and result.real == @queue.capacity.real - @backlog()

  free = @queue.free()
  @is_sender_waiting = free.real == 0 or free.guesses == 0
  free
}

pub fn Link.send(edit self, edit batch: Batch<T>, is_last: Bool) -> Wake {
  require not @is_ended and @queue.accepts(batch)

  claim identical(@queue.sent, (old @queue.sent).after(old batch)) and batch.is_empty()
  claim identical(@queue.taken, old @queue.taken) and @is_ended == is_last

  // A receiver that has left something here is either awake or waiting for room further on.
  was_empty = @queue.is_empty()
  @queue.put(edit batch)
  if is_last { @is_ended = true }
  if was_empty { @receiver } else { none }
}

// Sends an empty last batch, for a sender that has stopped.
pub fn Link.end_early(edit self) uses tasks {
  require not @is_ended

  claim @is_ended
  claim identical(@queue.sent, old @queue.sent) and identical(@queue.taken, old @queue.taken)

  var nothing = Batch<T> {}
  _ = @send(edit nothing, is_last: true)
  @receiver.wake_all()
}

pub fn Link.has_last_batch(self) -> Bool { @is_ended }

// Makes the receiver's next batch its last, since a stage after it has stopped.
pub fn Link.abandon(edit self) uses tasks {
  claim @is_abandoned

  @is_abandoned = true
  @receiver.wake_all()
}

pub fn Link.knows_of_stop(self) -> Bool { @is_abandoned }

pub inline fn Link.receive(edit self, max_real: Size, edit inbox: Batch<T>) -> (Supply, Wake) {
  claim identical(@queue.taken, (old @queue.taken).after(inbox))
  claim inbox.confirms <= (old @queue.taken).open_count()
  claim inbox.real_count() == min(max_real, (old self).backlog())
  claim @queue.free().guesses >= (old @queue).free().guesses
  claim (result.0 is :ended) == (@is_abandoned or (@is_ended and @backlog() == 0))

  // A receiver that has caught up has every guess too, and one that hasn't is told so.
  claim if @backlog() == 0 {
    identical(@queue.taken, @queue.sent)
  } else {
    (@is_abandoned or result.0 is :more) and @queue.taken.is_part_of(old @queue.taken)
  }

  @queue.take_batch(max_real, edit inbox)
  supply: Supply = if @is_abandoned {
    :ended
  } else if not @queue.is_empty() {
    :more
  } else if @is_ended {
    :ended
  } else {
    :drained
  }

  is_due = not inbox.is_empty() and replace(edit @is_sender_waiting, false)
  (supply, if is_due { @sender } else { none })
}
