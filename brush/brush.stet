// The settings of the three steps. Lengths are in the tablet's units.

import ./smoothing { Smoother, Strength }
import ./stamping { Spacing, Stamper }
import ./width { FullPressure, Widener, Width }

pub data Brush {
  smoothing: Strength = 50,
  light_width: Width = 8,
  heavy_width: Width = 64,
  full_pressure: FullPressure = 8191,
  spacing: Spacing = 20,
}

pub fn smoother(brush: Brush) -> Smoother { Smoother.new(brush.smoothing) }

pub fn widener(brush: Brush) -> Widener {
  Widener.new(brush.light_width, brush.heavy_width, brush.full_pressure)
}

pub fn stamper(brush: Brush) -> Stamper { Stamper.new(brush.spacing) }
