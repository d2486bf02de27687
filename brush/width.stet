// The second step, which turns pressure into the width of the line.

import ./smoothing { Coordinate, Phase, Point, subunits }
import ./step { Step }

// In the tablet's units.
pub type Width = u16 where it > 0
pub type FullPressure = u16 where it > 0

// In subunits.
pub type Diameter = Int where subunits <= it < subunits << 16
pub data Disc { x: Coordinate, y: Coordinate, diameter: Diameter }
pub data Nib { phase: Phase, disc: Disc }

pub type Widener {
  light: Diameter,
  heavy: Diameter,
  full_pressure: FullPressure,
  diameter: Diameter,
}

pub fn Widener.new(light_width: Width, heavy_width: Width, full_pressure: FullPressure) -> Widener {
  light = Int(light_width) * subunits
  Widener { light, heavy: Int(heavy_width) * subunits, full_pressure, diameter: light }
}

pub Widener is Step {
  Input = Point
  Output = Nib

  fn advance(self, input: Point) -> (Widener, Nib) {
    claim never panics
    claim never allocates

    target = @diameter_at(input.pressure)

    // Within a stroke, the width goes halfway each time, so that a jolt leaves no step in the edge.
    diameter = if input.phase is :drawing { target + (@diameter - target) / 2 } else { target }
    disc = Disc { x: input.x, y: input.y, diameter }
    (Widener { ..self, diameter }, Nib { phase: input.phase, disc })
  }
}

fn Widener.diameter_at(self, pressure: u16) -> Diameter {
  @light + (@heavy - @light) * Int(min(pressure, @full_pressure)) / Int(@full_pressure)
}
