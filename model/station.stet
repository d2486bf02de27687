// A stage's thread, as the proofs see it. A turn makes three locked calls, and the other threads
// can run between any two. So this runs the real turn, but gives it room that was asked for at an
// earlier step, and holds on to what it sends until a later one.

import ../brush/step { Step }
import ../brush/smoothing { Smoother }
import ../speculation/batch { Batch, Story }
import ../speculation/queue { Slots }
import ../threads/inlet { Inlet }
import ../threads/link { Link, Supply }
import ../threads/wake { Wake }
import ../threads/worker as workers { Next, Worker }

// The locked call that the thread makes next.
pub type Call =
  | room
  | receive(Slots)  // With the answer that `room` gave.
  | send(Bool)      // With whether the batch is the last.

pub data Station<S: Step> {
  worker: Worker<S>,
  call: Call = :room,
  held: Batch<S.Output> = Batch {},  // The batch for `send`.
  next: Next = :carry_on,            // What the latest turn returned.
}

pub fn Station.has_stopped(self) -> Bool { @call is :room and @next is :stop }

pub spec fn Station.heard(self) -> Story<S.Input> { @worker.stage.heard }

pub spec fn Station.told(self) -> Story<S.Output> { @worker.stage.told }

// What a turn does, given the room after it and the number of real items that were waiting before.
pub spec fn Station.has_turned(
  self,
  earlier: Station<S>,
  free: Slots,
  backlog: Int,
  is_closed: Bool,
) -> Bool {
  moved = min(free.real, backlog)
  is_last = is_closed and moved == backlog
  has_unsent_guesses = @told().items.size < @heard().items.size

  // It sends all that its stage has made, and nothing else.
  is_faithful = identical(@worker.stage.initial, earlier.worker.stage.initial)
    and identical(@told(), earlier.told().after(@held))
    and @held.confirms <= earlier.told().open_count()
    and @call == if is_last or not @held.is_empty() { :send(is_last) } else { :room }

  // It moves as many real items and guesses as there's room for, and no more.
  fills_the_room = @held.real_count() == moved
    and @held.guesses.size <= free.guesses
    and (@held.guesses.size == free.guesses or not has_unsent_guesses)

  // It stops just after the last batch, and only sleeps on unfinished work if room has run out.
  rests_in_time = (@next is :stop) == is_last
    and (@next is not :sleep
      or (moved == backlog and not has_unsent_guesses)
      or min(free.real, free.guesses) == 0)

  is_faithful and fills_the_room and rests_in_time
}

pub fn turn_from_link<S: Step>(edit station: Station<S>, free: Slots, edit source: Link<S.Input>) {
  proved require identical(station.heard(), source.queue.taken) and station.held.is_empty()

  claim identical(station.heard(), source.queue.taken)
  claim station.has_turned(old station, free, (old source).backlog(), source.is_closed)
  claim source.backlog() == (old source).backlog() - station.held.real_count()
  claim if source.backlog() == 0 { identical(station.heard(), source.queue.sent) }
  claim identical(source.queue.sent, old source.queue.sent)
    and source.is_closed == old source.is_closed
  claim source.queue.capacity == old source.queue.capacity
  claim source.queue.free().guesses >= (old source.queue).free().guesses

  station.turn(free, (max_real, edit inbox) => source.receive(max_real, edit inbox))
}

pub fn turn_from_pen(edit station: Station<Smoother>, free: Slots, edit pen: Inlet) {
  proved require identical(station.heard(), pen.queue.taken) and station.held.is_empty()

  claim identical(station.heard(), pen.queue.taken)
  claim station.has_turned(old station, free, (old pen).backlog(), pen.is_closed)
  claim pen.backlog() == (old pen).backlog() - station.held.real_count()
  claim pen.accepted == old pen.accepted and pen.is_closed == old pen.is_closed
  claim pen.queue.capacity == old pen.queue.capacity

  station.turn(free, (max_real, edit inbox) => pen.receive(max_real, edit inbox))
}

fn Station.turn(edit self, free: Slots, receive: fn(Size, edit Batch<S.Input>) -> (Supply, Wake)) {
  @call = :room
  @next = @worker.turn(
    receive,
    () => free,
    (edit batch, is_last) => {
      swap(edit batch, edit @held)
      @call = :send(is_last)
      none
    },
  )
}
