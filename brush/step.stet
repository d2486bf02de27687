// One step on the way from a sample to its mark. A step is a small plain value, and advancing it
// makes a new one, so a checkpoint is just a copy and there's nothing else to undo.
pub trait Step: Plain {
  type Input: Plain
  type Output: Plain

  advance(self, input: Self.Input) -> (Self, Self.Output) uses nothing
}

// The step after it has been given the inputs one by one, with no guessing.
pub spec fn state_after<S: Step>(initial: S, inputs: [S.Input]) -> S {
  last = inputs.last() else return initial
  state_after(initial, inputs[..inputs.size - 1]).advance(last).0
}

// What that run makes of the input at `index`.
pub spec fn output_at<S: Step>(initial: S, inputs: [S.Input], index: Int) -> S.Output {
  state_after(initial, inputs[..index]).advance(inputs[index]).1
}

// A run can be stopped, and carried on from the state that it had reached.
pub proof fn state_after_both<S: Step>(initial: S, earlier: [S.Input], later: [S.Input]) {
  claim identical(
    state_after(initial, earlier + later),
    state_after(state_after(initial, earlier), later),
  )

  if later.size > 0 { state_after_both(initial, earlier, later[..later.size - 1]) }
}
