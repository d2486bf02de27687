// One step on the way from a sample to its mark. A step is a small plain value, and advancing it
// makes a new one, so a checkpoint is just a copy and there's nothing else to undo.
pub trait Step: Plain {
  type Input: Plain
  type Output: Plain

  advance(self, input: Self.Input) -> (Self, Self.Output) uses nothing
}

// The step after it has been given the inputs one by one, with no guessing.
pub spec fn state_after<S: Step>(initial: S, inputs: [S.Input]) -> S {
  last = inputs.last() else return initial
  state_after(initial, inputs[..inputs.size - 1]).advance(last).0
}

// What that run makes of the input at `index`.
pub spec fn output_at<S: Step>(initial: S, inputs: [S.Input], index: Int) -> S.Output {
  state_after(initial, inputs[..index]).advance(inputs[index]).1
}

// A run can be stopped, and carried on from the state that it had reached.
pub proof fn state_after_both<S: Step>(initial: S, earlier: [S.Input], later: [S.Input]) {
  claim identical(
    state_after(initial, earlier + later),
    state_after(state_after(initial, earlier), later),
  )

  if later.size > 0 { state_after_both(initial, earlier, later[..later.size - 1]) }
}

// All that a run without guessing makes of the inputs.
pub spec fn outputs<S: Step>(initial: S, inputs: [S.Input]) -> [S.Output] {
  claim result.size == inputs.size
  claim every index, output in result { identical(output, output_at(initial, inputs, index)) }

  if inputs.size == 0 { return [] }
  outputs(initial, inputs[..inputs.size - 1]) + [output_at(initial, inputs, inputs.size - 1)]
}

// Later inputs don't change the earlier outputs.
pub proof fn outputs_of_first<S: Step>(initial: S, inputs: [S.Input], count: Int) {
  require 0 <= count <= inputs.size

  claim identical(outputs(initial, inputs[..count]), outputs(initial, inputs)[..count])
}
