// A stage's thread, as the proofs see it. A turn makes three locked calls, and the other threads
// can run between any two. So this runs the real turn, but gives it room that was asked for at an
// earlier step, and holds on to what it sends until a later one.

import ../brush/smoothing { Smoother }
import ../brush/step { Step, outputs, outputs_of_first }
import ../speculation/batch { Batch, Story }
import ../speculation/queue { Slots }
import ../speculation/score
import ../threads/inlet { Inlet }
import ../threads/link { Link, Supply }
import ../threads/wake { Wake }
import ../threads/worker as workers { Next, Worker }

// The locked call that the thread makes next.
pub type Call =
  | room
  | receive(Slots)  // With the answer that `room` gave.
  | send(Bool)      // With whether the batch is the last.

pub data Station<S: Step> {
  worker: Worker<S>,
  call: Call = :room,
  held: Batch<S.Output> = Batch {},  // The batch for `send`.
  next: Next = :carry_on,            // What the latest turn returned.
  is_stopped: Bool = false,          // The thread ended early, and makes no more of these calls.
}

pub fn Station.has_finished(self) -> Bool { @call is :room and @next is :finish }

pub fn Station.is_running(self) -> Bool { not @is_stopped and not @has_finished() }

pub spec fn Station.heard(self) -> Story<S.Input> { @worker.speculator.heard }

pub spec fn Station.told(self) -> Story<S.Output> { @worker.speculator.told }

// What a turn does, given the room after it and the number of real items that were waiting before.
// A station is cut off once a later one has stopped.
pub spec fn Station.has_turned(
  self,
  earlier: Station<S>,
  free: Slots,
  backlog: Int,
  is_ended: Bool,
  is_cut_off: Bool,
) -> Bool {
  moved = min(free.real, backlog)
  is_last = is_cut_off or (is_ended and moved == backlog)
  has_unsent_guesses = @told().items.size < @heard().items.size

  // It sends all that its stage has made, and nothing else.
  is_faithful = identical(@worker.speculator.initial, earlier.worker.speculator.initial)
    and identical(@told(), earlier.told().after(@held))
    and @held.confirms <= earlier.told().open_count()
    and @call == if is_last or not @held.is_empty() { :send(is_last) } else { :room }

  // It moves as many real items and guesses as there's room for, and no more.
  fills_the_room = @held.real_count() == moved
    and @held.guesses.size <= free.guesses
    and (@held.guesses.size == free.guesses or not has_unsent_guesses)

  // It finishes just after the last batch, and only sleeps on unfinished work if room has run out.
  rests_in_time = (@next is :finish) == is_last
    and (@next is not :sleep
      or (moved == backlog and not has_unsent_guesses)
      or min(free.real, free.guesses) == 0)

  is_faithful and fills_the_room and rests_in_time and @is_stopped == earlier.is_stopped
}

pub fn turn_from_link<S: Step>(edit station: Station<S>, free: Slots, edit source: Link<S.Input>) {
  proved require identical(station.heard(), source.queue.taken) and station.held.is_empty()

  claim never panics
  claim identical(station.heard(), source.queue.taken)
  claim station.has_turned(
    old station,
    free,
    (old source).backlog(),
    source.is_ended,
    source.is_abandoned,
  )
  claim source.backlog() == (old source).backlog() - station.held.real_count()
  claim if source.backlog() == 0 {
    identical(station.heard(), source.queue.sent)
  } else {
    station.heard().is_part_of((old station).heard())
  }

  claim identical(source.queue.sent, old source.queue.sent)
    and source.is_ended == old source.is_ended
    and source.is_abandoned == old source.is_abandoned
  claim source.queue.capacity == old source.queue.capacity
  claim source.queue.free().guesses >= (old source.queue).free().guesses

  station.turn(free, (max_real, edit inbox) => source.receive(max_real, edit inbox))
}

pub fn turn_from_pen(edit station: Station<Smoother>, free: Slots, edit pen: Inlet) {
  proved require identical(station.heard(), pen.queue.taken) and station.held.is_empty()

  claim never panics except [score.add_to_count]
  claim identical(station.heard(), pen.queue.taken)
  claim station.has_turned(
    old station,
    free,
    (old pen).backlog(),
    pen.is_closed,
    pen.stopped is not none,
  )
  claim pen.backlog() == (old pen).backlog() - station.held.real_count()
  claim pen.accepted == old pen.accepted and pen.is_closed == old pen.is_closed
  claim pen.stopped == old pen.stopped
  claim pen.queue.capacity == old pen.queue.capacity and pen.policy() == (old pen).policy()
  claim pen.widths == old pen.widths

  station.turn(free, (max_real, edit inbox) => pen.receive(max_real, edit inbox))
}

fn Station.turn(edit self, free: Slots, receive: fn(Size, edit Batch<S.Input>) -> (Supply, Wake)) {
  @call = :room
  @next = @worker.turn(
    receive,
    () => free,
    (edit batch, is_last) => {
      swap(edit batch, edit @held)
      @call = :send(is_last)
      none
    },
  )
}

// The queue after a station, as its sender sees it.
pub spec data Sink<T: Plain> { sent: Story<T>, free_real: Int, free_guesses: Int, is_ended: Bool }

pub spec fn sink_of<T: Plain>(link: Link<T>) -> Sink<T> {
  free = link.queue.free()
  Sink {
    sent: link.queue.sent,
    free_real: free.real,
    free_guesses: free.guesses,
    is_ended: link.is_ended,
  }
}

// Whether the queue after a station has been sent all that the station has made, apart from a batch
// that it's holding, and still has the room that the station is counting on.
pub spec fn Station.feeds(self, sink: Sink<S.Output>) -> Bool {
  if @is_stopped and @has_finished() { return false }
  if not @is_stopped and sink.is_ended != @has_finished() { return false }
  match @call {
    :room => @held.is_empty() and identical(sink.sent, @told())
    :receive(asked) => @held.is_empty()
      and identical(sink.sent, @told())
      and @next is not :finish
      and asked.real <= sink.free_real
      and asked.guesses <= sink.free_guesses
    :send(is_last) => identical(sink.sent.after(@held), @told())
      and @held.confirms <= sink.sent.open_count()
      and is_last == (@next is :finish)
      and @held.real_count() <= sink.free_real
      and @held.guesses.size <= sink.free_guesses
  }
}

// Whether a station has heard just what was taken from the queue before it, and has only ended
// its turns if its input is over.
pub spec fn Station.drains(self, taken: Story<S.Input>, is_over: Bool) -> Bool {
  identical(@heard(), taken) and (@next is not :finish or is_over)
}

pub spec fn Station.drains_link(self, link: Link<S.Input>) -> Bool {
  @drains(link.queue.taken, link.is_abandoned or (link.is_ended and link.backlog() == 0))
}

// If a station has been hearing these inputs, the real items that it has sent are their outputs.
pub proof fn passes_on<S: Step>(station: Station<S>, inputs: [S.Input], sink: Sink<S.Output>) {
  require station.feeds(sink) and 0 <= sink.sent.real_count <= sink.sent.items.size
  require station.heard().real_count <= inputs.size
  require identical(station.heard().real(), inputs[..station.heard().real_count])

  spec initial = station.worker.speculator.initial
  claim sink.sent.real_count <= station.heard().real_count
  claim identical(sink.sent.real(), outputs(initial, inputs)[..sink.sent.real_count])
  claim if station.has_finished() { sink.sent.real_count == station.heard().real_count }

  // The inputs that it hasn't heard yet make no difference.
  outputs_of_first(initial, inputs, station.heard().real_count)
}
