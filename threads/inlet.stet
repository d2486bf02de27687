// The pen's end of the pipeline. A push only adds its sample to a list, and the samples are judged
// together later. The guesser shares a lock with the first queue, so that judging samples and
// queuing the verdicts are one step, whichever threads push.
//
// Sharing that lock with a busy pen would slow both threads down several times. So in a flood, the
// first stage stays away until the pen has filled the queue, or has gone quiet.

import tasks { Notify }
import ../brush/sized { SizedSample, Widths, add_with_widths, samples_of, with_widths }
import ../sample { Sample }
import ../speculation/batch { Batch, Story }
import ../speculation/guesser { Guesser, is_within, open_is_within, part_is_within }
import ../speculation/policy as policies { Policy }
import ../speculation/queue { Queue, Slots }
import ../speculation/score { Stats }
import ../speculation/tally { tally_carries_on, tally_for, tally_of }
import ../stage as stages { Stage }
import ./link { AlreadyStarted, Supply }
import ./waiter { Waiter, flood_size }
import ./wake { Wake }

// An app that pushes until the queue is full and then receives can fall into step with the stages,
// and wait for every batch to pass through all three. Taking this one in so many batches at half
// size lets the pen get ahead again. It's rare because that receive does compete for the lock.
const early_batch_period = 16

// However large the queue is, this keeps the pen's list in its cache, and `stats` quick.
const max_unjudged = 256

pub port type Inlet {
  room: Size,  // The reserved slots that are free, once the unjudged samples have theirs.
  pub readonly is_closed: Bool = false,
  pub readonly stopped: Stage? = none,
  no_room: Answer = :refused(:full),
  wake_at: Size,  // A push that leaves no more room than this wakes the receiver.
  unjudged: List<Sample> = [],
  pub readonly widths: Widths,  // Those of the unjudged samples, and of the next to be accepted.
  guess_widths: Widths,         // Those of the newest judged sample, which the guesses carry on.
  pub readonly guesser: Guesser,
  // This is empty between calls, and is kept for its memory.
  outbox: Batch<SizedSample> = Batch {},
  pub readonly queue: Queue<SizedSample>,
  sender: Waiter,  // This is woken when a push that found no room might get a different answer.
  receiver: Notify,
  has_worker: Bool = false,
  flood_batches: Size = 0,  // This wraps around at `early_batch_period`.
  pub readonly accepted: ProofOnly<List<SizedSample>> = proof_only([]),
}
  // Every reserved slot that's free is on offer to the pen, however many guesses there are. A close
  // or a stop takes them all away.
  claim @unjudged.size <= @queue.free().real and @outbox.is_empty()
  claim @room
    == if not @is_closed and @stopped is none { @queue.free().real - @unjudged.size } else { 0 }

  // With this answer ready, `push` makes one test, and is small enough to be inlined under its
  // lock.
  claim @no_room
    == if @is_closed {
      :refused(:closed)
    } else if @stopped is some(stage) {
      :stopped(stage)
    } else {
      :refused(:full)
    }

  // The confirms and real items that have been queued stand for just the samples that were
  // accepted, in their order. So a guess is confirmed only if it's what the pen really did.
  claim @accepted == @queue.sent.real() + with_widths(@unjudged, @widths)
  claim @queue.sent.open() == with_widths(@guesser.open.items(), @guess_widths)

  // Guesses carry on the widths of the newest real sample.
  claim if @queue.sent.real().last() is some(newest) { newest.widths == @guess_widths }

  // Each of those samples has been scored once.
  claim if @policy().max_guesses > 0 {
    tally_of(@guesser.score) == tally_for(@policy(), samples_of(@queue.sent.real()))
  }

  // The guesses that the first stage has are within the limits, however far behind it is.
  claim is_within(@policy(), @queue.taken)

  claim every method except [push] { @accepted == old @accepted }
  claim every method except [resize] { @widths == old @widths }
  claim every method except [receive, take_batch] { identical(@queue.taken, old @queue.taken) }
  claim every method except [close] { @is_closed == old @is_closed }
  claim every method except [stop] { @stopped == old @stopped }
  claim every method {
    @queue.capacity == old @queue.capacity and @policy() == (old self).policy()
  }

pub spec fn Inlet.policy(self) -> Policy { @guesser.score.policy }

// How many accepted samples the first stage hasn't taken.
pub spec fn Inlet.backlog(self) -> Int { @accepted.size - @queue.taken.real_count }

// Why a sample wasn't accepted. `full` means that real samples fill every reserved slot.
pub type Refusal = full | closed

Refusal is Shown {
  fn text(self) -> LogLine {
    match self {
      :full => "the ink pipeline is full: receive marks more often, or raise reserved_slots"
      :closed => "the ink pipeline has been closed"
    }
  }
}

pub fn new(
  policy: Policy,
  widths: Widths,
  capacity: Slots,
  sender: Notify,
  receiver: Notify,
) -> Inlet {
  claim result.accepted.size == 0 and result.queue.taken.items.size == 0 and not result.is_closed
  claim result.queue.capacity == capacity and result.policy() == policy
  claim result.stopped is none and result.widths == widths

  Inlet {
    room: capacity.real,
    wake_at: capacity.real,
    widths,
    guess_widths: widths,
    guesser: Guesser.new(policy),
    queue: Queue.new(capacity),
    sender: Waiter.new(sender),
    receiver,
  }
}

pub type Answer = accepted(Wake) | refused(Refusal) | stopped(Stage)

pub fn Inlet.push(edit self, sample: Sample) -> Answer {
  // Only real samples can crowd a sample out. One that's accepted is kept, and one that's refused
  // changes nothing.
  claim if old @is_closed {
    result == :refused(:closed)
  } else if old @stopped is some(stage) {
    result == :stopped(stage)
  } else if (old self).backlog() == @queue.capacity.real {
    result == :refused(:full)
  } else {
    result is :accepted(_)
  }

  claim if result is :accepted(_) {
    @accepted == old @accepted + [SizedSample { sample, widths: @widths }]
  } else {
    identical(self, old self)
  }

  if @room == 0 { return @no_room }
  @unjudged.push(sample)
  @accepted = proof_only(@accepted + [SizedSample { sample, widths: @widths }])
  @room -= 1
  if @room <= @wake_at {
    @judge()
    @wake_at = 0
    return :accepted(@receiver)
  }

  if @unjudged.size == max_unjudged { @judge() }
  :accepted(none)
}

pub fn Inlet.resize(edit self, widths: Widths) {
  claim if @is_closed or @stopped is not none {
    identical(self, old self)
  } else {
    @widths == widths
  }

  if @is_closed or @stopped is not none { return }

  // This gives the samples that are waiting their widths, before those change.
  @judge()
  @widths = widths
}

fn Inlet.judge(edit self) {
  claim @unjudged.is_empty() and @room == old @room

  // Unless the widths have changed, right guesses leave the later ones open.
  spec open = (old @guesser.open).items()
  spec count = (old @unjudged).size
  claim if old @guess_widths == @widths and count <= open.size and old @unjudged == open[..count] {
    @guesser.open.items() == open[count..]
  }

  if @unjudged.is_empty() { return }

  // A guess that was drawn with other widths mustn't become permanent, even if it's in the right
  // place.
  if @guess_widths != @widths {
    @guesser.drop_guesses()
    @guess_widths = @widths
  }

  proof tally_carries_on(@policy(), samples_of(@queue.sent.real()), @unjudged)
  @outbox.confirms = @guesser.judge(@unjudged)

  // This copies so that the pen can keep its list in its own core's cache. Each push would
  // otherwise wait for memory that the first stage had read, since taking a lock waits for earlier
  // writes.
  add_with_widths(edit @outbox.real, @unjudged[@outbox.confirms..], @widths)
  @unjudged.clear()
  @queue.put(edit @outbox)
  prove @queue.sent.real() == @accepted
}

// Gives the first stage its next batch. Returns what's left, and the pen's key if it may be waiting
// for room.
pub fn Inlet.receive(edit self, max_real: Size, edit inbox: Batch<SizedSample>) -> (Supply, Wake) {
  claim identical(@queue.taken, (old @queue.taken).after(inbox))
  claim inbox.confirms <= (old @queue.taken).open_count()
  claim inbox.real_count() == min(max_real, (old self).backlog())
  claim (result.0 is :ended) == (@stopped is not none or (@is_closed and @backlog() == 0))

  // A stage that has caught up with the pen gets every guess that may be made, or as many as fit.
  claim if @backlog() == 0 and not @is_closed and @stopped is none {
    @queue.taken.open() == with_widths(@guesser.open.items(), @guess_widths)
      and (not @guesser.has_more()
        or (inbox.guesses.size == @queue.capacity.guesses and result.0 is :more | :filling))
  }

  @judge()

  // Any guess made before now would have been settled without being seen.
  if not @is_closed { @send_guesses() }

  // Taking the batch frees its slots, so these have to come first.
  may_have_more_guesses = @queue.free().guesses == 0
  pen: Wake = if @room == 0 and max_real > 0 { @sender.key } else { none }
  @take_batch(max_real, edit inbox)
  if @stopped is not none { return (:ended, none) }

  @sender.note_batch(inbox.real_count())
  supply = @supply_after(inbox.real_count(), may_have_more_guesses)
  @plan_receiver_wake(supply)
  (supply, pen)
}

// Fills the inbox, and offers the slots that this frees to the pen.
inline fn Inlet.take_batch(edit self, max_real: Size, edit inbox: Batch<SizedSample>) {
  proved require @unjudged.is_empty()

  proof open_is_within(@guesser, @queue.sent)
  @queue.take_batch(max_real, edit inbox)
  proof part_is_within(
    @policy(),
    @queue.taken,
    if @queue.is_empty() { @queue.sent } else { old @queue.taken },
  )
  if not @is_closed and @stopped is none { @room = @queue.free().real }
}

// What's left for a first stage that has just taken this many samples.
fn Inlet.supply_after(self, real_count: Int, may_have_more_guesses: Bool) -> Supply {
  if real_count >= flood_size and not @is_closed { return :filling }
  if not @queue.is_empty() { return :more }
  if @is_closed { :ended } else if may_have_more_guesses { :more } else { :drained }
}

// Chooses which push will wake the first stage. In a flood that's the one that fills the queue, and
// otherwise it's the next, unless the stage has left something here and so needs no wake.
fn Inlet.plan_receiver_wake(edit self, supply: Supply) {
  if supply is :filling {
    @flood_batches = (@flood_batches + 1) % early_batch_period
    @wake_at = if @flood_batches == 0 { @room / 2 } else { 0 }
  } else {
    @wake_at = if @queue.is_empty() { @room } else { 0 }
  }
}

fn Inlet.send_guesses(edit self) {
  claim not @guesser.has_more() or @queue.free().guesses == 0
  claim @unjudged == old @unjudged and @room == old @room

  for made in 0..@queue.free().guesses {
    // Each open guess has been sent already, or is waiting in the outbox.
    invariant with_widths(@guesser.open.items(), @guess_widths)
      == @queue.sent.open() + @outbox.guesses
    invariant @outbox.guesses.size == made and identical(@guesser.score, old @guesser.score)

    guess = @guesser.guess() else break
    @outbox.guesses.push(SizedSample { sample: guess, widths: @guess_widths })
  }

  @queue.put(edit @outbox)
}

pub fn Inlet.close(edit self) uses tasks {
  claim @is_closed

  @is_closed = true
  @room = 0
  @no_room = :refused(:closed)
  @receiver.wake_all()
  @sender.key.wake_all()
}

// Takes no more samples, and makes the first stage's next batch its last.
pub fn Inlet.stop(edit self, stage: Stage) uses tasks {
  claim @stopped == stage

  @stopped = stage
  @room = 0
  if not @is_closed { @no_room = :stopped(stage) }
  @receiver.wake_all()
  @sender.key.wake_all()
}

pub fn Inlet.knows_of_stop(self) -> Bool { @stopped is not none }

pub fn Inlet.sender_copy(self) -> Waiter { @sender }

pub fn Inlet.store_sender(edit self, sender: Waiter) { @sender = sender }

// Registers the inlet's one worker, and returns the key for it to wait on.
pub fn Inlet.attach(edit self) -> Notify fails AlreadyStarted {
  if replace(edit @has_worker, true) { fail AlreadyStarted {} }
  @receiver
}

pub fn Inlet.stats(self) -> Stats {
  claim if @policy().max_guesses > 0 {
    tally_for(@policy(), samples_of(@accepted)).shows(result)
  } else {
    result == Stats { lookahead: 0 }
  }

  @guesser.stats_after(@unjudged)
}
