// Runs a step on guesses as well as on real items, and keeps a checkpoint after each guess.

import ../brush/step { Step, output_at, state_after }
import ./message { Message, Story }

pub type Stage<S: Step> {
  committed: S,  // Only real items and confirmed guesses have gone into this.
  checkpoints: Deque<Checkpoint<S>>,  // There's one for each open guess, oldest first.
  forwarded: Size = 0,  // The next stage has been sent this many of them. The rest wait for room.
  initial: ProofOnly<S>,
  heard: ProofOnly<Story<S.Input>>,
  told: ProofOnly<Story<S.Output>>,
}
  // What the next stage has been told is just what a run without guessing would make of what this
  // one has heard, and the same items are real. So a squashed guess leaves no trace.
  claim @told.real_count == @heard.real_count >= 0 and @forwarded <= @checkpoints.size
  claim @heard.items.size == @heard.real_count + @checkpoints.size
  claim @told.items.size == @told.real_count + @forwarded
  claim every index, output in @told.items {
    identical(output, output_at(@initial, @heard.items, index))
  }

  // The saved states and outputs are that run's too.
  claim identical(@committed, state_after(@initial, @heard.items[..@heard.real_count]))
  claim every ahead, checkpoint in @checkpoints.items() {
    identical(
      checkpoint.state,
      state_after(@initial, @heard.items[..@heard.real_count + ahead + 1]),
    ) and identical(checkpoint.output, output_at(@initial, @heard.items, @heard.real_count + ahead))
  }

type Checkpoint<S: Step> { state: S, output: S.Output }

pub fn Stage.new(step: S) -> Stage<S> {
  claim identical(result.initial, step) and result.heard.items.size == 0

  Stage {
    committed: step,
    checkpoints: Deque(),
    initial: proof_only(step),
    heard: proof_only(Story {}),
    told: proof_only(Story {}),
  }
}

// Handles a batch of messages, and fills the outbox with those for the next stage: one for each
// real message, and then at most `guess_room` guesses. A guess that's settled within the batch is
// never sent, so a stage that has fallen behind spares the later ones that work.
pub fn Stage.process(
  edit self,
  inbox: [Message<S.Input>],
  guess_room: Size,
  edit outbox: List<Message<S.Output>>,
) {
  claim identical(@heard, (old @heard).after_all(inbox))
  claim identical(@told, (old @told).after_all(outbox))
  claim identical(@initial, old @initial)
  claim outbox.count(message => message.is_real()) == inbox.count(message => message.is_real())
  claim outbox.count(message => message is :guess(_)) <= guess_room

  outbox.clear()
  for at, message in inbox {
    invariant identical(@heard, (old @heard).after_all(inbox[..at]))
    invariant identical(@told, (old @told).after_all(outbox))

    match message {
      :guess(input) => @speculate(input)
      :confirm => outbox.push(@confirm())
      :squash(input) => outbox.push(@squash(input))
    }
  }

  for sent in 0..min(guess_room, @checkpoints.size - @forwarded) {
    invariant outbox.count(message => message is :guess(_)) == sent
    invariant identical(@told, (old @told).after_all(outbox))

    outbox.push(@forward())
  }
}

fn Stage.speculate(edit self, input: S.Input) {
  latest = @checkpoints.last()?.state else @committed
  (state, output) = latest.advance(input)
  @checkpoints.push_back(Checkpoint { state, output })
  @heard = proof_only(@heard.after(:guess(input)))
}

fn Stage.confirm(edit self) -> Message<S.Output> {
  checkpoint = @checkpoints.pop_front() else panic("a confirm came with no open guess")
  @committed = checkpoint.state

  // If the next stage never saw this guess, it has none open, and needs the item itself.
  message: Message<S.Output> = if @forwarded == 0 { :squash(checkpoint.output) } else { :confirm }
  if message is :confirm { @forwarded -= 1 }
  @heard = proof_only(@heard.after(:confirm))
  @told = proof_only(@told.after(message))
  message
}

fn Stage.squash(edit self, input: S.Input) -> Message<S.Output> {
  (state, output) = @committed.advance(input)
  @committed = state
  @checkpoints.clear()
  @forwarded = 0
  @heard = proof_only(@heard.after(:squash(input)))
  @told = proof_only(@told.after(:squash(output)))
  :squash(output)
}

fn Stage.forward(edit self) -> Message<S.Output> {
  require @forwarded < @checkpoints.size

  output = @checkpoints[@forwarded].output
  @forwarded += 1
  @told = proof_only(@told.after(:guess(output)))
  :guess(output)
}
