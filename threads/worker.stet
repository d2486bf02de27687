// The loop that a stage's thread runs.

import tasks { CancelReason, Notify }
import ../brush/step { Step }
import ../speculation/batch { Batch }
import ../speculation/queue { Slots }
import ../speculation/speculator { Speculator }
import ./link { Supply }
import ./waiter as waiters { Waiter }
import ./wake as wakes { Wake, wake }

// The batches are kept between turns so that their memory is reused.
pub type Worker<S: Step> {
  pub readonly speculator: Speculator<S>,
  inbox: Batch<S.Input>,
  outbox: Batch<S.Output>,
}

pub fn Worker.new(step: S) -> Worker<S> {
  claim identical(result.speculator.initial, step) and result.speculator.heard.items.size == 0

  Worker { speculator: Speculator.new(step), inbox: Batch {}, outbox: Batch {} }
}

// How long the first stage leaves a flood's last samples waiting, if they don't fill its queue.
const nap_time = 20us

// What a worker has to do after a turn. A nap is a sleep that ends by itself.
pub type Next = carry_on | nap | sleep | finish

// Moves one batch through the stage without waiting.
pub fn Worker.turn(
  edit self,
  receive: fn(Size, edit Batch<S.Input>) -> (Supply, Wake),
  room: fn() -> Slots,
  send: fn(edit Batch<S.Output>, Bool) -> Wake,
) -> Next {
  free = room()
  (supply, sender) = receive(free.real, edit @inbox)
  wake(sender)
  @speculator.process(@inbox, free.guesses, edit @outbox)

  has_moved = not (@inbox.is_empty() and @outbox.is_empty())
  if supply is :ended or not @outbox.is_empty() { wake(send(edit @outbox, supply is :ended)) }
  if supply is :ended { return :finish }
  if supply is :filling { return :nap }

  // If there's work left and none moved, then `room` found no slot for it, and so asked for a wake.
  has_work = supply is :more or @speculator.has_unsent_guesses()
  if has_work and has_moved { :carry_on } else { :sleep }
}

// Takes turns until the last batch has been passed on, and sleeps on `key` whenever it's idle.
pub fn run<S: Step>(step: S, key: Notify, turn: nonblocking fn(edit Worker<S>) -> Next)
    fails CancelReason {
  var worker = Worker.new(step), waiter = Waiter.new(key), next = Next.carry_on
  while next is not :finish {
    yield_or_fail()
    key.watch(watch => {
      next = turn(edit worker)
      waiter.note_batch(worker.inbox.real_count())
      if next is :carry_on | :finish { return }
      waiter.spin(watch)
      if next is :sleep {
        _ = watch.wait()
      } else if not watch.was_woken() {
        // A timeout on the wait would be rounded up to a millisecond.
        _ = tasks.cancel_on_wake(key, () => tasks.sleep(nap_time))
      }
    })
  }
}

// Lets this thread's other tasks run if they're due a turn, and fails if the caller is canceled. A
// cancel from another task or thread only arrives at a wait, which the yield counts as.
pub fn yield_or_fail() fails CancelReason {
  if not tasks.yield_now() and tasks.cancel_reason() is some(reason) { fail reason }
}
