// Takes the threads' turns one at a time, so that a test can choose their order, and any of them
// can stall for as long as it likes. The app's turn checks all that's on the screen.

import ../../ink { Frame, Mark, Sample, Settings, Stage, Width, Workers }
import ../plain

pub type Turn = pen | stage(Stage) | app

pub type Rig {
  settings: Settings,
  pub readonly script: List<Sample>,
  workers: Workers,
  pub readonly pushed: Size = 0,
  pub readonly calls: List<plain.Call> = [],  // The resizes, and the pushes that were accepted.
  pub marks: List<Mark> = [],
}

pub fn Rig.new(settings: Settings, take script: List<Sample>) -> Rig {
  Rig { settings, script, workers: Workers.new(settings.brush) }
}

pub fn Rig.play(edit self, turn: Turn) {
  match turn {
    :pen => @push_next()
    :stage(stage) => @workers.take_turn(stage)
    :app => @draw()
  }
}

fn Rig.push_next(edit self) {
  sample = @script.get(@pushed) else return
  ink.push(sample) catch :full { return }
  @pushed += 1
  @calls.push(:push(sample))
}

pub fn Rig.resize(edit self, light: Width, heavy: Width) {
  ink.resize(light, heavy)
  @calls.push(:resize(light, heavy))
}

// The calls up to the push of the last sample that has its mark.
fn Rig.drawn_calls(self) -> [plain.Call] {
  var end = 0, pushes = 0
  while pushes < @marks.size {
    if @calls[end] is :push(_) { pushes += 1 }
    end += 1
  }

  @calls[..end]
}

fn Rig.draw(edit self) {
  var frame = Frame {}
  expect ink.receive(edit frame)
  @marks.extend(frame.permanent)
  expect frame.temporary.size <= @settings.max_guesses

  // The screen shows the real samples so far, and then the guesses that follow from those. Ink that
  // was left over from a wrong guess wouldn't fit.
  var path = copy @script[..@marks.size]
  for _ in frame.temporary {
    path.push(plain.next_guess(@settings.span, path) else panic("there was nothing to guess"))
  }

  guessed = path.last_items(frame.temporary.size + 1)
  if @settings.reach is some(reach) { expect plain.path_length(guessed) <= reach }
  if @settings.swell is some(swell) { expect plain.climb(guessed) <= swell }

  calls = @drawn_calls() + plain.pushes(path[@marks.size..])
  expect @marks + frame.temporary == plain.marks_of(@settings.brush, calls)
}

pub const round: List<Turn> = [:pen, :stage(:smoothing), :stage(:width), :stage(:stamping), :app]
