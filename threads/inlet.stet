// The pen's end of the pipeline. A push only adds its sample to a list, and the samples are judged
// together later. The guesser shares a lock with the first queue, so that judging samples and
// queuing the verdicts are one step, whichever threads push.

import tasks { Notify }
import ../sample { Sample }
import ../speculation/batch { Batch }
import ../speculation/guesser { Guesser, Stats }
import ../speculation/queue { Queue, Slots }
import ./link { AlreadyStarted, Supply }

pub port type Inlet {
  room: Size,  // The reserved slots that are free, once the unjudged samples have theirs.
  is_closed: Bool = false,
  is_receiver_waiting: Bool = true,
  unjudged: List<Sample> = [],
  guesser: Guesser,
  outbox: Batch<Sample> = Batch {},  // This is empty between calls, and is kept for its memory.
  queue: Queue<Sample>,
  sender: Notify,  // This is woken when a push that found no room might get a different answer.
  receiver: Notify,
  has_worker: Bool = false,
}

// Why a sample wasn't accepted. `full` means that real samples fill every reserved slot.
pub type Refusal = full | closed

Refusal is Shown {
  fn text(self) -> LogLine {
    match self {
      :full => "the ink pipeline is full: receive marks more often, or raise reserved_slots"
      :closed => "the ink pipeline has been closed"
    }
  }
}

pub fn new(max_guesses: u8, capacity: Slots, sender: Notify, receiver: Notify) -> Inlet {
  Inlet {
    room: capacity.real,
    guesser: Guesser.new(max_guesses),
    queue: Queue.new(capacity),
    sender,
    receiver,
  }
}

pub fn Inlet.push(edit self, sample: Sample) -> Refusal? uses tasks {
  if @is_closed { return :closed }
  if @room == 0 { return :full }
  @unjudged.push(sample)
  @room -= 1
  if replace(edit @is_receiver_waiting, false) { @receiver.wake_all() }
  none
}

fn Inlet.judge(edit self) {
  @outbox.confirms = @guesser.judge(@unjudged)
  @outbox.real.extend(@unjudged[@outbox.confirms..])
  @unjudged.clear()
  @queue.put(edit @outbox)
}

pub fn Inlet.receive(edit self, max_real: Size, edit inbox: Batch<Sample>) -> Supply uses tasks {
  @judge()

  // Any guess made before now would have been settled without being seen.
  if not @is_closed { @send_guesses() }
  may_have_more_guesses = @queue.free().guesses == 0
  @queue.take_batch(max_real, edit inbox)
  if @room == 0 and max_real > 0 { @sender.wake_all() }
  @room = @queue.free().real
  @is_receiver_waiting = @queue.is_empty()
  if not @queue.is_empty() { return :more }
  if @is_closed { :ended } else if may_have_more_guesses { :more } else { :drained }
}

fn Inlet.send_guesses(edit self) {
  for _ in 0..@queue.free().guesses {
    guess = @guesser.guess() else break
    @outbox.guesses.push(guess)
  }

  @queue.put(edit @outbox)
}

pub fn Inlet.close(edit self) uses tasks {
  @is_closed = true
  @receiver.wake_all()
  @sender.wake_all()
}

// Registers the inlet's one worker, and returns the key for it to wait on.
pub fn Inlet.attach(edit self) -> Notify fails AlreadyStarted {
  if replace(edit @has_worker, true) { fail AlreadyStarted {} }
  @receiver
}

pub fn Inlet.stats(edit self) -> Stats {
  @judge()
  @guesser.stats
}
