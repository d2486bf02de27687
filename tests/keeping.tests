// A pipeline that's kept, and lent to one `with` block after another, carries on where it was.

import ink { Brush, Frame, Ink, Mark, Pipeline, Sample, Stage }
import ./plain { touch }

const line: List<Sample> = [touch(0, 0, 8191), touch(100, 0, 8191), touch(200, 0, 8191)]

// Runs the stages of a closed pipeline, and returns the permanent marks.
fn finish() -> List<Mark> {
  for stage in Stage.all { ink.work(stage) }
  var frame = Frame {}, marks = List<Mark>()
  while ink.receive(edit frame, forever) { marks.extend(frame.permanent) }
  marks
}

test "samples that are pushed in one block are drawn in the next" {
  var pipeline = ink.new()
  with Ink = edit pipeline {
    for sample in line { ink.push(sample) }
  }

  with Ink = edit pipeline {
    ink.close()
    expect finish() == plain.marks(Brush {}, line)
    expect ink.stats().hits == 1
  }
}

type App { pipeline: Pipeline }

fn App.on_sample(edit self, sample: Sample) {
  with Ink = edit @pipeline { ink.push(sample) }
}

fn App.on_quit(edit self) -> (List<Mark>, Size) {
  with Ink = edit @pipeline {
    ink.close()
    (finish(), ink.stats().hits)
  }
}

test "handlers can share a pipeline that's kept in a field" {
  var app = App { pipeline: ink.new() }
  for sample in line { app.on_sample(sample) }
  expect app.on_quit() == (plain.marks(Brush {}, line), 1)
}

test "a resize and a close outlast their blocks" {
  var pipeline = ink.new()
  with Ink = edit pipeline { ink.resize(8, 100) }
  with Ink = edit pipeline { ink.push(line[0]) }
  with Ink = edit pipeline { ink.close() }
  with Ink = edit pipeline {
    expect ink.push(line[1]) fails :closed
    expect finish().map(mark => (mark.dab_count, mark.dab(0).radius)) == [(1, 50.0)]
  }
}
