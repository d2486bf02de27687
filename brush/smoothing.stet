// The first step, which takes the shake out of the pen's path and divides it into strokes.

import ../sample { Sample }
import ./sized { SizedSample, Widths }
import ./step { Step }

// From here on, lengths are in fixed point, with this many to each of the tablet's units.
pub const subunits = 256

pub type Coordinate = Int where -(subunits << 31) <= it < subunits << 31
pub type Phase = hovering | landing | drawing
pub data Point { phase: Phase, x: Coordinate, y: Coordinate, pressure: u16, widths: Widths }

// The percentage of the gap to the pen that's left after a sample. At 100 the line wouldn't move.
pub type Strength = Int where 0 <= it < 100

// Where the line has got to, and the latest sample. A stroke is under way while that's touching.
pub type Smoother {
  strength: Strength,
  x: Coordinate = 0,
  y: Coordinate = 0,
  pen: Sample = Sample { x: 0, y: 0, pressure: 0 },
}

pub fn Smoother.new(strength: Strength) -> Smoother { Smoother { strength } }

pub Smoother is Step {
  Input = SizedSample
  Output = Point

  fn advance(self, input: SizedSample) -> (Smoother, Point) {
    claim never panics
    claim never allocates

    point = @point_for(input.sample, input.widths)
    (Smoother { ..self, x: point.x, y: point.y, pen: input.sample }, point)
  }
}

fn Smoother.point_for(self, sample: Sample, widths: Widths) -> Point {
  if not @pen.is_touching() {
    return point_at(sample, widths, if sample.is_touching() { :landing } else { :hovering })
  }

  // The line trails the pen, so a lift takes it on to where the pen last touched.
  if not sample.is_touching() { return point_at(@pen, widths, :drawing) }

  pen = point_at(sample, widths, :drawing)
  Point { ..pen, x: @follow(@x, pen.x), y: @follow(@y, pen.y) }
}

// The gap is rounded toward 0, so that the line reaches a pen that's held still.
fn Smoother.follow(self, line: Coordinate, pen: Coordinate) -> Coordinate {
  pen + (line - pen) * @strength / 100
}

fn point_at(sample: Sample, widths: Widths, phase: Phase) -> Point {
  Point {
    phase,
    x: Int(sample.x) * subunits,
    y: Int(sample.y) * subunits,
    pressure: sample.pressure,
    widths,
  }
}
