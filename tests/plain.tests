// The plain versions that other tests compare with.

import ../brush/brush as brushes { Brush }
import ../brush/sized { SizedSample, Width }
import ../brush/stamping { Dab, Mark }
import ../sample { Sample }
import ../speculation/batch { Batch }

pub fn path_length(path: [Sample]) -> Int {
  var length = 0
  for n in 1..path.size {
    length += (Int(path[n].x) - path[n - 1].x).abs() + (Int(path[n].y) - path[n - 1].y).abs()
  }

  length
}

pub fn climb(path: [Sample]) -> Int {
  var total = 0
  for n in 1..path.size {
    if path[n].pressure > path[n - 1].pressure { total += path[n].pressure - path[n - 1].pressure }
  }

  total
}

// The guess that follows a path, worked out in floats, which are exact enough to find each half.
pub fn next_guess(span: Int, path: [Sample]) -> Sample? {
  stroke = path[(path.find_last_where(sample => sample.pressure == 0) else -1) + 1..]
  if stroke.size < 2 { return none }
  steps = min(span, stroke.size - 1)
  (older, newer) = (stroke[stroke.size - 1 - steps], stroke[stroke.size - 1])
  Sample {
    x: try i32.of(carry_on(older.x, newer.x, steps)),
    y: try i32.of(carry_on(older.y, newer.y, steps)),
    pressure: u16(carry_on(older.pressure, newer.pressure, steps).clamp(1, 65535)),
  }
}

fn carry_on(older: Int, newer: Int, steps: Int) -> Int {
  newer + ((F64(newer - older) / F64(steps)).round().to_int() else panic("it's finite"))
}

// What an app does to a pipeline.
pub type Call = push(Sample) | resize(Width, Width)

pub fn pushes(samples: [Sample]) -> List<Call> { samples.map(sample => Call.push(sample)) }

// Each sample, and the brush that it's drawn with.
fn with_brushes(first: Brush, calls: [Call]) -> List<(Sample, Brush)> {
  var brush = first, drawn = List<(Sample, Brush)>()
  for call in calls {
    match call {
      :push(sample) => drawn.push((sample, brush))
      :resize(light_width, heavy_width) => brush = Brush { ..brush, light_width, heavy_width }
    }
  }

  drawn
}

pub fn marks(brush: Brush, samples: [Sample]) -> List<Mark> { marks_of(brush, pushes(samples)) }

// The three steps in one loop, with no guesses, checkpoints, queues or threads.
pub fn marks_of(brush: Brush, calls: [Call]) -> List<Mark> {
  var steps = (brushes.smoother(brush), brushes.widener(brush), brushes.stamper(brush))
  with_brushes(brush, calls).map(((sample, resized)) => {
    (smoother, point) = steps.0.advance(SizedSample { sample, widths: brushes.widths(resized) })
    (widener, nib) = steps.1.advance(point)
    (stamper, mark) = steps.2.advance(nib)
    steps = (smoother, widener, stamper)
    mark
  })
}

// What a receiver makes of its batches, taking one confirm, squash or guess at a time.
pub data Listener { real: List<Int> = [], open: List<Int> = [] }

pub fn Listener.hear(edit self, heard: Batch<Int>) {
  for _ in 0..heard.confirms { @real.push(@open.remove(0)) }
  for item in heard.real {
    @open.clear()
    @real.push(item)
  }

  for item in heard.guesses { @open.push(item) }
}

// A model of the brush that shares no code with it, and lays one dab at a time. A place is an x, a
// y and a width, each in 256ths.
pub fn dabs(first: Brush, calls: [Call]) -> List<Dab> {
  var laid = List<Dab>(), last_touch: Sample? = none, here = [0, 0, 0], traveled = 0
  for (sample, brush) in with_brushes(first, calls) {
    before = replace(edit last_touch, if sample.pressure > 0 { sample } else { none })
    pen = last_touch else before else continue
    pressure = Int(min(pen.pressure, brush.full_pressure))
    width_range = (Int(brush.heavy_width) - Int(brush.light_width)) * 256
    width = Int(brush.light_width) * 256 + width_range * pressure / Int(brush.full_pressure)
    var there = [Int(pen.x) * 256, Int(pen.y) * 256, width]
    if before is none {
      laid.push(dab_between(there, there, 0.0))
      (here, traveled) = (there, 0)
      continue
    }

    lag = if sample.pressure > 0 { brush.smoothing } else { 0 }
    for axis, percent in [lag, lag, 50] {
      there[axis] += (here[axis] - there[axis]) * percent / 100
    }

    squares = [0, 1, 2].map(axis => F64(there[axis] - here[axis]).powi(2))
    length = (squares[0] + squares[1] + squares[2]).sqrt().to_int() else panic("too long")
    gap = min(here[2], there[2]) * Int(brush.spacing) / 100
    var next = max(gap - traveled, 0)
    traveled += length
    while next <= length {
      laid.push(dab_between(here, there, F64(next) / F64(max(length, 1))))
      traveled = length - next
      next += gap
    }

    here = there
  }

  laid
}

fn dab_between(here: [Int; 3], there: [Int; 3], along: F64) -> Dab {
  place = [0, 1, 2].map(axis => (F64(here[axis]) + F64(there[axis] - here[axis]) * along) / 256.0)
  Dab { x: place[0], y: place[1], radius: place[2] / 2.0 }
}
