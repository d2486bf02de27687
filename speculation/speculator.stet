// Runs a stage's step on guesses as well as on real items, and keeps a checkpoint after each guess.

import ../brush/step { Step, output_at, state_after, state_after_both }
import ./batch { Batch, Story }

pub type Speculator<S: Step> {
  committed: S,  // Only real items and confirmed guesses have gone into this.
  checkpoints: Deque<Checkpoint<S>>,  // There's one for each open guess, oldest first.
  forwarded: Size = 0,  // The next stage has been sent this many of them. The rest wait for room.
  pub readonly initial: ProofOnly<S>,
  pub readonly heard: ProofOnly<Story<S.Input>>,
  pub readonly told: ProofOnly<Story<S.Output>>,
}
  // What the next stage has been told is just what a run without guessing would make of what this
  // one has heard, and the same items are real. So a squashed guess leaves no trace.
  claim @told.real_count == @heard.real_count >= 0 and @forwarded <= @checkpoints.size
  claim @heard.items.size == @heard.real_count + @checkpoints.size
  claim @told.items.size == @told.real_count + @forwarded
  claim every index, output in @told.items {
    identical(output, output_at(@initial, @heard.items, index))
  }

  // The saved states and outputs are that run's too.
  claim identical(@committed, state_after(@initial, @heard.items[..@heard.real_count]))
  claim every ahead, checkpoint in @checkpoints.items() {
    identical(
      checkpoint.state,
      state_after(@initial, @heard.items[..@heard.real_count + ahead + 1]),
    ) and identical(checkpoint.output, output_at(@initial, @heard.items, @heard.real_count + ahead))
  }

type Checkpoint<S: Step> { state: S, output: S.Output }

pub fn Speculator.new(step: S) -> Speculator<S> {
  claim identical(result.initial, step) and result.heard.items.size == 0

  Speculator {
    committed: step,
    checkpoints: Deque(),
    initial: proof_only(step),
    heard: proof_only(Story {}),
    told: proof_only(Story {}),
  }
}

pub fn Speculator.has_unsent_guesses(self) -> Bool {
  claim result == (@told.items.size < @heard.items.size)

  @forwarded < @checkpoints.size
}

// Handles a batch, and overwrites the outbox with the one for the next stage: a confirm or a real
// item for each that came in, and then at most `guess_room` guesses.
pub fn Speculator.process(
  edit self,
  inbox: Batch<S.Input>,
  guess_room: Size,
  edit outbox: Batch<S.Output>,
) {
  require inbox.confirms <= @checkpoints.size, "a confirm came with no open guess"

  claim identical(@heard, (old @heard).after(inbox))
  claim identical(@told, (old @told).after(outbox))
  claim identical(@initial, old @initial)
  claim outbox.confirms <= (old @told).open_count()
  claim outbox.real_count() == inbox.real_count() and outbox.guesses.size <= guess_room

  // A guess is held back only for lack of room.
  claim outbox.guesses.size == guess_room or @told.items.size == @heard.items.size

  outbox.clear()
  for confirmed in 0..inbox.confirms {
    // Each confirm makes one more of the items that it has heard real.
    invariant identical(@heard, Story {
      ..old @heard,
      real_count: (old @heard).real_count + confirmed,
    })

    // Each is passed on exactly once, and no guess is sent until they all have been.
    invariant outbox.real_count() == confirmed and outbox.guesses.is_empty()

    // Confirms are passed on until the guesses that were sent run out, and real items follow.
    invariant outbox.confirms + @forwarded == old @forwarded
    invariant outbox.real.is_empty() or (@forwarded == 0 and outbox.confirms == old @forwarded)

    // Only a guess that was never sent adds an item to what it has told.
    invariant identical(@told.items, (old @told).items + outbox.real)

    @confirm(edit outbox)
  }

  if not inbox.real.is_empty() { @squash(inbox.real, edit outbox.real) }

  for input in inbox.guesses { @speculate(input) }

  for _ in 0..min(guess_room, @checkpoints.size - @forwarded) { outbox.guesses.push(@forward()) }
}

fn Speculator.speculate(edit self, input: S.Input) {
  latest = @checkpoints.last()?.state else @committed
  (state, output) = latest.advance(input)
  @checkpoints.push_back(Checkpoint { state, output })
  @heard = proof_only(Story { ..@heard, items: @heard.items + [input] })
}

fn Speculator.confirm(edit self, edit outbox: Batch<S.Output>) {
  require not @checkpoints.is_empty() and outbox.confirms < Size.largest()

  checkpoint = @checkpoints.pop_front() else never
  @committed = checkpoint.state

  // If the next stage never saw this guess, it has none open, and needs the item itself.
  if @forwarded == 0 {
    outbox.real.push(checkpoint.output)
    @told = proof_only(Story { ..@told, items: @told.items + [checkpoint.output] })
  } else {
    @forwarded -= 1
    outbox.confirms += 1
  }

  @heard = proof_only(Story { ..@heard, real_count: @heard.real_count + 1 })
  @told = proof_only(Story { ..@told, real_count: @told.real_count + 1 })
}

fn Speculator.squash(edit self, inputs: [S.Input], edit outputs: List<S.Output>) {
  claim identical(@heard, (old @heard).squashed_by(inputs))
  claim identical(outputs[..(old outputs).size], (old outputs)[..])
  claim outputs.size == (old outputs).size + inputs.size
  claim identical(@told, (old @told).squashed_by(outputs[(old outputs).size..]))
  claim identical(@initial, old @initial) and @forwarded == 0

  @checkpoints.clear()
  @forwarded = 0
  @heard = proof_only(@heard.squashed_by(inputs))
  spec first = outputs.size
  @committed = advance_all(@committed, inputs, edit outputs)
  @told = proof_only(@told.squashed_by(outputs[first..]))

  // Carrying on from the committed state is the same as running from the start.
  spec earlier = (old @heard).items[..(old @heard).real_count]
  prove every count in 0..=inputs.size {
    identical(
      state_after(@initial, @heard.items[..earlier.size + count]),
      state_after(old @committed, inputs[..count]),
    )
  } by {
    // This holds for any step.
    state_after_both(@initial, earlier, inputs[..count])
  }
}

// This is the hot loop. The state is a local, so that it can stay in registers.
fn advance_all<S: Step>(start: S, inputs: [S.Input], edit outputs: List<S.Output>) -> S {
  spec first = (old outputs).size
  claim identical(result, state_after(start, inputs))
  claim outputs.size == first + inputs.size and identical(outputs[..first], (old outputs)[..])
  claim every index in 0..inputs.size {
    identical(outputs[first + index], output_at(start, inputs, index))
  }

  var state = start
  for at, input in inputs {
    invariant outputs.size == first + at and identical(outputs[..first], (old outputs)[..])

    (next, output) = state.advance(input)
    state = next
    outputs.push(output)
  }

  state
}

fn Speculator.forward(edit self) -> S.Output {
  require @forwarded < @checkpoints.size

  output = @checkpoints[@forwarded].output
  @forwarded += 1
  @told = proof_only(Story { ..@told, items: @told.items + [output] })
  output
}
