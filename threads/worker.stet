// The loop that a stage's thread runs.

import tasks { CancelReason, Notify }
import ../brush/step { Step }
import ../speculation/message { Message }
import ../speculation/queue { Slots }
import ../speculation/stage { Stage }

// The lists are kept between turns so that their memory is reused.
pub type Worker<S: Step> {
  stage: Stage<S>,
  inbox: List<Message<S.Input>>,
  outbox: List<Message<S.Output>>,
  is_finished: Bool = false,
}

pub fn Worker.new(step: S) -> Worker<S> { Worker { stage: Stage.new(step), inbox: [], outbox: [] } }

// Moves one batch through the stage without waiting, and returns false if there was nothing to do.
pub fn Worker.turn(
  edit self,
  receive: fn(Size, edit List<Message<S.Input>>) -> Bool,
  room: fn() -> Slots,
  send: fn([Message<S.Output>], Bool),
) -> Bool {
  @inbox.clear()
  free = room()
  @is_finished = receive(free.real, edit @inbox)
  @stage.process(@inbox, free.guesses, edit @outbox)

  has_output = @is_finished or not @outbox.is_empty()
  if has_output { send(@outbox, @is_finished) }
  has_output or not @inbox.is_empty()
}

// Takes turns until the last message has been passed on, and sleeps on `key` whenever it's idle.
pub fn run<S: Step>(step: S, key: Notify, turn: nonblocking fn(edit Worker<S>) -> Bool)
    fails CancelReason {
  var worker = Worker.new(step)
  while not worker.is_finished {
    // The yield is for an app that runs other tasks on this thread.
    if not (tasks.yield_now() and key.wait_until(() => turn(edit worker))) { fail_if_canceled() }
  }
}

pub fn fail_if_canceled() fails CancelReason {
  if tasks.cancel_reason() is some(reason) { fail reason }
}
