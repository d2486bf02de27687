// Compares settings for guessing on a made-up hand, whose ink is shown 20 ms late. The tablet has
// 200 units to the millimeter, and each sample is off by up to a unit in x and in y.

import ink { Frame, Ink, Mark, Sample, Settings }
import random
import tasks

const delay = 0.02  // In seconds.
const units_per_mm = 200.0

// A stroke lasts two seconds.
type Stroke =
  | curve    // A winding line, at about 75 mm a second.
  | hairpin  // Out and straight back, at 200 mm a second.

fn main() {
  for (rate, settings) in [
    (1000, Settings { max_guesses: 0 }),
    (1000, Settings { max_guesses: 21 }),
    (1000, Settings { max_guesses: 21, tolerance: 8 }),
    (1000, Settings { max_guesses: 21, tolerance: 8, span: 8 }),
    (1000, Settings { max_guesses: 21, tolerance: 8, span: 8, reach: 500 }),
    (1000, Settings { max_guesses: 21, tolerance: 8, span: 8, reach: 500, swell: 500 }),
    (240, Settings { max_guesses: 0 }),
    (240, Settings { max_guesses: 6 }),
    (240, Settings { max_guesses: 6, tolerance: 12 }),
    (240, Settings { max_guesses: 6, tolerance: 12, span: 2 }),
    (240, Settings { max_guesses: 6, tolerance: 12, span: 2, reach: 600 }),
    (240, Settings { max_guesses: 6, tolerance: 12, span: 2, reach: 600, swell: 500 }),
  ] {
    compare(rate, settings)
  }
}

fn compare(rate: Int, settings: Settings) {
  tips = ink_tips(:curve, rate, settings)
  gaps = List.filled_by(tips.size, n => {
    (x, y) = place(:curve, F64(n) / F64(rate) + delay)
    (x - tips[n].0, y - tips[n].1)
  })

  gap = gaps.sum(((x, y)) => x.hypot(y)) / F64(gaps.size)
  shakes =
    List.filled_by(gaps.size - 1, n => (gaps[n + 1].0 - gaps[n].0).hypot(gaps[n + 1].1 - gaps[n].1))
  shake = shakes.sum() / F64(shakes.size)

  var overshoot = 0.0
  for (x, _) in ink_tips(:hairpin, rate, settings) { overshoot = max(overshoot, x) }

  Console.print("{rate} a second, {describe(settings)}")
  Console.print(
    "  gap {gap.to_fixed(2)} mm, shake {shake.to_fixed(2)} mm, overshoot {overshoot.to_fixed(1)} mm"
  )
}

fn describe(settings: Settings) -> Text {
  var text = "max_guesses {settings.max_guesses}, span {settings.span}"
  if settings.tolerance is some(tolerance) { text.add(", tolerance {tolerance}") }
  if settings.reach is some(reach) { text.add(", reach {reach}") }
  if settings.swell is some(swell) { text.add(", swell {swell}") }
  text
}

// Where the pen is, in millimeters. The hairpin turns at an x of 0.
fn place(stroke: Stroke, seconds: F64) -> (F64, F64) {
  match stroke {
    :curve => (25.0 * (3.0 * seconds).sin(), 20.0 * (4.0 * seconds).cos())
    :hairpin => (-200.0 * (seconds - 1.0).abs(), 0.0)
  }
}

// Where the ink ends after each sample, in millimeters.
fn ink_tips(stroke: Stroke, rate: Int, settings: Settings) -> List<(F64, F64)> {
  with Ink = ink.new(settings) {
    tasks.all(
      () => draw(stroke, rate),
      () => tasks.each_index(3, n => ink.work(ink.Stage.all[n])),
    ).0
  }
}

fn draw(stroke: Stroke, rate: Int) -> List<(F64, F64)> {
  var rng = random.new(2027), frame = Frame {}, tips = List<(F64, F64)>(), tip = (0.0, 0.0)
  for n in 0..2 * rate {
    (x, y) = place(stroke, F64(n) / F64(rate))
    ink.push(Sample {
      x: i32(units(x) + rng.between(-1, 1)),
      y: i32(units(y) + rng.between(-1, 1)),
      pressure: u16(4000 + rng.between(-20, 20)),
    })

    while ink.receive(edit frame, forever) and frame.permanent.is_empty() {}
    tip = ink_end(frame.temporary) else ink_end(frame.permanent) else tip
    tips.push(tip)
  }

  ink.close()
  tips
}

fn ink_end(marks: [Mark]) -> (F64, F64)? {
  var end: (F64, F64)? = none
  for mark in marks {
    mark.each_dab(dab => end = (dab.x / units_per_mm, dab.y / units_per_mm))
  }

  end
}

fn units(mm: F64) -> Int {
  (mm * units_per_mm).round().to_int() else panic("the stroke is finite")
}
