// The second step, which turns pressure into the width of the line.

import ./sized { Widths }
import ./smoothing { Coordinate, Phase, Point, subunits }
import ./step { Step }

pub type FullPressure = u16 where it > 0

// In subunits.
pub type Diameter = Int where subunits <= it < subunits << 16
pub data Disc { x: Coordinate, y: Coordinate, diameter: Diameter }
pub data Nib { phase: Phase, disc: Disc }

pub type Widener {
  full_pressure: FullPressure,
  diameter: Diameter = subunits,  // The first landing replaces this.
}

pub fn Widener.new(full_pressure: FullPressure) -> Widener { Widener { full_pressure } }

pub Widener is Step {
  Input = Point
  Output = Nib

  fn advance(self, input: Point) -> (Widener, Nib) {
    claim never panics
    claim never allocates

    target = @diameter_at(input.pressure, input.widths)

    // Within a stroke, the width goes halfway each time, so that a jolt leaves no step in the edge.
    diameter = if input.phase is :drawing { target + (@diameter - target) / 2 } else { target }
    disc = Disc { x: input.x, y: input.y, diameter }
    (Widener { ..self, diameter }, Nib { phase: input.phase, disc })
  }
}

fn Widener.diameter_at(self, pressure: u16, widths: Widths) -> Diameter {
  (light, heavy) = (Int(widths.light) * subunits, Int(widths.heavy) * subunits)
  light + (heavy - light) * Int(min(pressure, @full_pressure)) / Int(@full_pressure)
}
