// The loop that a stage's thread runs.

import tasks { CancelReason, Notify }
import ../brush/step { Step }
import ../speculation/batch { Batch }
import ../speculation/queue { Slots }
import ../speculation/stage { Stage }

// The batches are kept between turns so that their memory is reused.
pub type Worker<S: Step> {
  stage: Stage<S>,
  inbox: Batch<S.Input>,
  outbox: Batch<S.Output>,
  is_finished: Bool = false,
}

pub fn Worker.new(step: S) -> Worker<S> {
  Worker { stage: Stage.new(step), inbox: Batch {}, outbox: Batch {} }
}

// Moves one batch through the stage without waiting, and returns false if there was nothing to do.
pub fn Worker.turn(
  edit self,
  receive: fn(Size, edit Batch<S.Input>) -> Bool,
  room: fn() -> Slots,
  send: fn(edit Batch<S.Output>, Bool),
) -> Bool {
  free = room()
  @is_finished = receive(free.real, edit @inbox)
  @stage.process(@inbox, free.guesses, edit @outbox)

  has_output = @is_finished or not @outbox.is_empty()
  if has_output { send(edit @outbox, @is_finished) }
  has_output or not @inbox.is_empty()
}

// Takes turns until the last batch has been passed on, and sleeps on `key` whenever it's idle.
pub fn run<S: Step>(step: S, key: Notify, turn: nonblocking fn(edit Worker<S>) -> Bool)
    fails CancelReason {
  var worker = Worker.new(step)
  while not worker.is_finished {
    // The yield is for an app that runs other tasks on this thread.
    if not (tasks.yield_now() and key.wait_until(() => turn(edit worker))) { fail_if_canceled() }
  }
}

pub fn fail_if_canceled() fails CancelReason {
  if tasks.cancel_reason() is some(reason) { fail reason }
}
