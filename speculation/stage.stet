// Runs a step on guesses as well as on real items, and keeps a checkpoint after each guess.

import ../brush/step { Step }
import ./message { Message }

pub type Stage<S: Step> {
  committed: S,  // Only real items and confirmed guesses have gone into this.
  checkpoints: Deque<Checkpoint<S>>,  // There's one for each open guess, oldest first.
  forwarded: Size = 0,  // The next stage has been sent this many of them. The rest wait for room.
}

type Checkpoint<S: Step> { state: S, output: S.Output }

pub fn Stage.new(step: S) -> Stage<S> { Stage { committed: step, checkpoints: Deque() } }

// Handles a batch of messages, and adds those for the next stage to the outbox: one for each real
// message, and then at most `guess_room` guesses. A guess that's settled within the batch is never
// sent, so a stage that has fallen behind spares the later ones that work.
pub fn Stage.process(
  edit self,
  inbox: [Message<S.Input>],
  guess_room: Size,
  edit outbox: List<Message<S.Output>>,
) {
  for message in inbox {
    match message {
      :guess(input) => @speculate(input)
      :confirm => outbox.push(@confirm())
      :squash(input) => outbox.push(@squash(input))
    }
  }

  for _ in 0..min(guess_room, @checkpoints.size - @forwarded) { outbox.push(@forward()) }
}

fn Stage.speculate(edit self, input: S.Input) {
  latest = @checkpoints.last()?.state else @committed
  (state, output) = latest.advance(input)
  @checkpoints.push_back(Checkpoint { state, output })
}

fn Stage.confirm(edit self) -> Message<S.Output> {
  checkpoint = @checkpoints.pop_front() else panic("a confirm came with no open guess")
  @committed = checkpoint.state

  // If the next stage never saw this guess, it has none open, and needs the item itself.
  if @forwarded == 0 { return :squash(checkpoint.output) }
  @forwarded -= 1
  :confirm
}

fn Stage.squash(edit self, input: S.Input) -> Message<S.Output> {
  (state, output) = @committed.advance(input)
  @committed = state
  @checkpoints.clear()
  @forwarded = 0
  :squash(output)
}

fn Stage.forward(edit self) -> Message<S.Output> {
  require @forwarded < @checkpoints.size

  @forwarded += 1
  :guess(@checkpoints[@forwarded - 1].output)
}
