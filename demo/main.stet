// Draws a compass rose with a simulated pen, and prints it as an SVG. Permanent ink is black. Every
// temporary mark is left beneath it in red, so the red that shows is ink that was taken back.

import cores
import ink { Brush, Frame, Ink, Mark, Sample, Settings }
import math { pi, tau }
import tasks

const settings = Settings { brush: Brush { light_width: 10, heavy_width: 44 }, max_guesses: 8 }
const lift = Sample { x: 0, y: 0, pressure: 0 }

fn main() {
  with Ink = ink.new(settings) {
    cores.each(5, core => match core {
      0 => Console.print(draw())
      1 => move_pen()
      else => ink.work(ink.Stage.all[core - 2])
    })

    stats = ink.stats()
    Log.line("{stats.hits} guesses were confirmed, and {stats.misses} missed")
  }
}

fn move_pen() {
  for sample in star() + wreath() {
    ink.push(sample, forever)
    _ = tasks.sleep(1ms)
  }

  ink.close()
}

fn draw() -> Text {
  var frame = Frame {}, black = "", red = ""
  while ink.receive(edit frame, forever) {
    add_circles(edit black, frame.permanent)
    add_circles(edit red, frame.temporary)
  }

  """
    <svg xmlns="http://www.w3.org/2000/svg" width="800" height="800" viewBox="0 0 4000 4000">
    <rect width="4000" height="4000" fill="#f6eadb"/>
    <g fill="#e0301e">{red}</g>
    <g fill="#14141c">{black}</g>
    </svg>
    """
}

fn add_circles(edit svg: Text, marks: [Mark]) {
  for mark in marks {
    mark.each_dab(dab => {
      [x, y, radius] = [dab.x.to_fixed(1), dab.y.to_fixed(1), dab.radius.to_fixed(1)]
      svg.add("<circle cx='{x}' cy='{y}' r='{radius}'/>\n")
    })
  }
}

// Ruled lines at a steady speed, where the guesses miss only at the corners.
fn star() -> List<Sample> {
  var samples = List<Sample>(), x: i32 = 2000, y: i32 = 800
  headings: List<(i32, i32)> = [
    (8, 32),
    (32, 8),
    (-32, 8),
    (-8, 32),
    (-8, -32),
    (-32, -8),
    (32, -8),
    (8, -32),
  ]
  samples.push(Sample { x, y, pressure: 6000 })
  for (across, down) in headings {
    for _ in 0..30 {
      (x, y) = (x + across, y + down)
      samples.push(Sample { x, y, pressure: 6000 })
    }
  }

  samples + [lift]
}

// Curves that widen and taper, where the guesses keep missing and soon shorten.
fn wreath() -> List<Sample> {
  var samples = List<Sample>()
  for leaf in 0..16 {
    for step in 0..=40 {
      along = F64(step) / 40.0
      angle = tau * (F64(leaf) + 2.0 * along) / 16.0
      distance = 1700.0 + 130.0 * (tau * along).sin()
      samples.push(Sample {
        x: i32(nearest(2000.0 + distance * angle.cos())),
        y: i32(nearest(2000.0 + distance * angle.sin())),
        pressure: u16(nearest(1.0 + 8000.0 * (pi * along).sin())),
      })
    }

    samples.push(lift)
  }

  samples
}

fn nearest(number: F64) -> Int { number.round().to_int() else panic("the design is finite") }
