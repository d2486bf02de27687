// Follows guesses down the pipeline, to show that those behind a frame are within the reach and the
// swell. Only the first queue holds samples. So each later story has an origin, which is what the
// first stage had heard when the story's open guesses set out.

import ../brush/brush as brushes { Brush }
import ../brush/sized { SizedSample }
import ../brush/smoothing { Point }
import ../brush/stamping { Mark }
import ../brush/step { Step, outputs, outputs_of_first }
import ../brush/width { Nib }
import ../speculation/batch { Story }
import ../speculation/guesser { is_within }
import ../speculation/policy { Policy }
import ../speculation/speculator { Speculator }

pub spec data Origins {
  points_sent: Story<SizedSample> = Story {},
  points_taken: Story<SizedSample> = Story {},
  nibs_sent: Story<SizedSample> = Story {},
  nibs_taken: Story<SizedSample> = Story {},
  marks: Story<SizedSample> = Story {},
}

pub spec fn Origins.are_within(self, policy: Policy) -> Bool {
  every origin in [@points_sent, @points_taken, @nibs_sent, @nibs_taken, @marks] {
    is_within(policy, origin)
  }
}

// What the plain steps make of an origin.
pub spec fn points_of(brush: Brush, origin: Story<SizedSample>) -> Story<Point> {
  through(brushes.smoother(brush), origin)
}

pub spec fn nibs_of(brush: Brush, origin: Story<SizedSample>) -> Story<Nib> {
  through(brushes.widener(brush), points_of(brush, origin))
}

pub spec fn marks_of(brush: Brush, origin: Story<SizedSample>) -> Story<Mark> {
  through(brushes.stamper(brush), nibs_of(brush, origin))
}

spec fn through<S: Step>(initial: S, story: Story<S.Input>) -> Story<S.Output> {
  Story { items: outputs(initial, story.items), real_count: story.real_count }
}

pub proof fn keeps_origin<S: Step>(speculator: Speculator<S>, origin: Story<S.Input>) {
  require speculator.heard.is_part_of(origin)

  claim speculator.told.is_part_of(through(speculator.initial, origin))
}
