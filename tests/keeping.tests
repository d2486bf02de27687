// A pipeline that's kept, and lent to one `with` block after another, carries on where it was.
// test/misuse.sh has the ways of holding one that are refused.

import cores
import ink { Brush, Frame, Ink, Mark, Pipeline, Sample, Settings, Stage, Width }
import tasks
import ./helpers/inputs { FewSlots, at, touch }
import ./helpers/running { close_and_drain }
import ./plain

const line: List<Sample> = [at(0), at(100), at(200)]

test "samples that are pushed in one block are drawn in the next" {
  var pipeline = ink.new()
  with Ink = edit pipeline {
    for sample in line { ink.push(sample) }
  }

  with Ink = edit pipeline {
    expect close_and_drain() == plain.marks(Brush {}, line)
    expect ink.stats().hits == 1
  }
}

test "samples wait between blocks, until they fill the reserved slots" {
  var pipeline = ink.new()
  for n in 0..256 {
    with Ink = edit pipeline { ink.push(at(n * 10)) }
  }

  with Ink = edit pipeline { expect ink.push(at(2560)) fails :full }
  with Ink = edit pipeline {
    expect close_and_drain().size == 256
    expect ink.stats().hits == 254 and ink.stats().misses == 0
  }
}

type App { pipeline: Pipeline }

fn App.on_sample(edit self, sample: Sample) {
  with Ink = edit @pipeline { ink.push(sample) }
}

fn App.on_quit(edit self) -> (List<Mark>, Size) {
  with Ink = edit @pipeline { (close_and_drain(), ink.stats().hits) }
}

test "handlers can share a pipeline that's kept in a field" {
  var app = App { pipeline: ink.new() }
  for sample in line { app.on_sample(sample) }
  expect app.on_quit() == (plain.marks(Brush {}, line), 1)
}

test "a resize and a close outlast their blocks" {
  var pipeline = ink.new()
  with Ink = edit pipeline { ink.resize(8, 100) }
  with Ink = edit pipeline { ink.push(line[0]) }
  with Ink = edit pipeline { ink.close() }
  with Ink = edit pipeline {
    expect ink.push(line[1]) fails :closed
    expect close_and_drain().map(mark => (mark.dab_count, mark.dab(0).radius)) == [(1, 50.0)]
  }
}

type Call = push(i8, i8, u16) | resize(Width, Width) | receive | close | work(Stage)

// Returns all that the app can see of the call. A stage that can't finish is stopped.
fn outcome(call: Call) -> (Text, Frame, ink.Stats) {
  var frame = Frame {}, answer = ""
  match call {
    :push(x, y, pressure) => ink.push(touch(x, y, pressure))
    :resize(light, heavy) => ink.resize(light, heavy)
    :receive => answer = "{ink.receive(edit frame)}"
    :close => ink.close()
    :work(stage) => tasks.limit_waits(1s, () => ink.work(stage))
  } catch failure {
    answer = "{failure}"
  }

  (answer, frame, ink.stats())
}

test "any calls have the same outcomes, however they're divided into blocks" (
  blocks: List<List<Call>>,
  reserved: FewSlots,
) {
  // These bring out whatever is still in the queues.
  ending: List<Call> = [
    :close,
    :work(:smoothing),
    :work(:width),
    :work(:stamping),
    :receive,
    :receive,
  ]
  all_blocks = blocks + ending.map(call => [call].list())
  settings = Settings { reserved_slots: reserved }

  var pipeline = ink.new(settings), divided = List<(Text, Frame, ink.Stats)>()
  for block in all_blocks {
    with Ink = edit pipeline { divided.extend(block.map(outcome)) }
  }

  with Ink = ink.new(settings) {
    expect divided == all_blocks.flat_map(block => block.map(outcome))
  }
}

test "threads take up what an earlier block pushed, and leave their marks for a later one" {
  var pipeline = ink.new()
  with Ink = edit pipeline { ink.push(line[0]) }
  with Ink = edit pipeline {
    cores.each(4, core => if core < 3 {
      ink.work(Stage.all[core])
    } else {
      for sample in line[1..] { ink.push(sample) }
      ink.close()
    })
  }

  var frame = Frame {}
  with Ink = edit pipeline { expect ink.receive(edit frame) }
  expect frame.permanent == plain.marks(Brush {}, line)
}
