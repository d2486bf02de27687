// One step on the way from a sample to its mark. A step is a small plain value, and advancing it
// makes a new one, so a checkpoint is just a copy and there's nothing else to undo.
pub trait Step: Plain {
  type Input: Plain
  type Output: Plain

  advance(self, input: Self.Input) -> (Self, Self.Output) uses nothing
}
