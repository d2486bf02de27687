// The failure that both ends of the pipeline report once a stage has stopped.

import ../stage as stages { Stage }

// This stage's `work` started, and then ended before it had passed on its last batch.
pub data StageStopped { stage: Stage }

StageStopped is Shown {
  fn text(self) -> LogLine {
    "the ink pipeline's {@stage} stage has stopped: make a new pipeline"
  }
}
