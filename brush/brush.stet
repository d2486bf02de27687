// The settings of the three steps. Lengths are in the tablet's units.

import ./sized { Width, Widths }
import ./smoothing { Smoother, Strength }
import ./stamping { Spacing, Stamper }
import ./width { FullPressure, Widener }

pub data Brush {
  smoothing: Strength = 50,
  light_width: Width = 8,
  heavy_width: Width = 64,
  full_pressure: FullPressure = 8191,
  spacing: Spacing = 20,
}

pub fn widths(brush: Brush) -> Widths {
  Widths { light: brush.light_width, heavy: brush.heavy_width }
}

pub fn smoother(brush: Brush) -> Smoother { Smoother.new(brush.smoothing) }

pub fn widener(brush: Brush) -> Widener { Widener.new(brush.full_pressure) }

pub fn stamper(brush: Brush) -> Stamper { Stamper.new(brush.spacing) }
