// A made-up day of drawing. Four strokes in five are freehand, and nearly every guess at those
// misses. The fifth is ruled or held still at an even pressure, and nearly every guess is right.

import ink { Sample }
import math { pi, tau }
import random { Rng }

// The same count always gives the same samples.
pub fn samples(count: Size) -> List<Sample> {
  var rng = random.new(2027), drawn = List<Sample>()
  while drawn.size < count {
    length = rng.between(200, 2000)
    if rng.below(5) == 0 {
      add_ruled(edit drawn, length, edit rng)
    } else {
      add_freehand(edit drawn, length, edit rng)
    }

    drawn.grow_by(rng.between(1, 20), Sample { x: 0, y: 0, pressure: 0 })
  }

  drawn.truncate(count)
  drawn
}

fn add_ruled(edit drawn: List<Sample>, length: Int, edit rng: Rng) {
  (x, y, pressure) = (rng.below(40_000), rng.below(30_000), u16(rng.between(1000, 8000)))
  (across, down) = if rng.chance(0.5) {
    (0, 0)
  } else {
    (rng.between(-28, 28), rng.between(-28, 28))
  }

  for step in 0..length {
    drawn.push(Sample { x: i32(x + across * step), y: i32(y + down * step), pressure })
  }
}

fn add_freehand(edit drawn: List<Sample>, length: Int, edit rng: Rng) {
  var x = 40_000.0 * rng.float(), y = 30_000.0 * rng.float(), heading = tau * rng.float()
  (top_speed, top_pressure) = (10.0 + 30.0 * rng.float(), 3000.0 + 5000.0 * rng.float())
  (bend, waves) = (0.03 * rng.float(), 2.0 + 10.0 * rng.float())
  for step in 0..length {
    along = F64(step) / F64(length)
    effort = (pi * along).sin()
    speed = top_speed * (0.2 + 0.8 * effort)
    heading += bend * (waves * along).cos()
    (x, y) = (x + speed * heading.cos(), y + speed * heading.sin())
    drawn.push(Sample {
      x: i32(nearest(x) + rng.between(-2, 2)),
      y: i32(nearest(y) + rng.between(-2, 2)),
      pressure: u16(nearest(top_pressure * effort) + rng.between(1, 80)),
    })
  }
}

fn nearest(number: F64) -> Int { number.round().to_int() else panic("the drawing is finite") }
