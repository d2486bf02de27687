// The last step, which spaces round dabs of ink along the line.

import ./smoothing { subunits }
import ./step { Step }
import ./width { Disc, Nib }

// The distance between dabs, as a percentage of the line's width.
pub type Spacing = u16 where it > 0

// A filled circle, in the tablet's units.
pub data Dab { x: F64, y: F64, radius: F64 }

// The ink that one sample adds, which is a row of evenly spaced dabs and may be empty. A mark has
// the same size however far the pen jumped, so it always fits in one slot of a queue.
pub type Mark {
  start: Disc,
  end: Disc,
  length: Size,
  first_offset: Size,
  gap: Size,
  pub readonly dab_count: Size,
}

Mark is Equal

pub fn Mark.dab(self, index: Int) -> Dab {
  require 0 <= index < @dab_count

  along = if @length == 0 { 0.0 } else { F64(@first_offset + index * @gap) / F64(@length) }
  Dab {
    x: units_between(@start.x, @end.x, along),
    y: units_between(@start.y, @end.y, along),
    radius: units_between(@start.diameter, @end.diameter, along) / 2.0,
  }
}

// Visits the dabs in the order that the pen passed them.
pub fn Mark.each_dab<E>(self, visit: fn(Dab) fails E) fails E {
  for index in 0..@dab_count { visit(@dab(index)) }
}

fn units_between(start: Int, end: Int, along: F64) -> F64 {
  (F64(start) + (F64(end) - F64(start)) * along) / F64(subunits)
}

pub type Stamper {
  spacing: Spacing,
  previous: Disc = Disc { x: 0, y: 0, diameter: subunits },  // The first landing replaces this.
  since_last_dab: Size = 0,
}

pub fn Stamper.new(spacing: Spacing) -> Stamper { Stamper { spacing } }

pub Stamper is Step {
  Input = Nib
  Output = Mark

  fn advance(self, input: Nib) -> (Stamper, Mark) {
    claim never panics except [distance]
    claim never allocates

    match input.phase {
      :hovering => @jump_to(input.disc, dab_count: 0)
      :landing => @jump_to(input.disc, dab_count: 1)
      :drawing => @draw_to(input.disc)
    }
  }
}

fn Stamper.jump_to(self, disc: Disc, dab_count: Size) -> (Stamper, Mark) {
  mark = Mark { start: disc, end: disc, length: 0, first_offset: 0, gap: 0, dab_count }
  (Stamper { ..self, previous: disc, since_last_dab: 0 }, mark)
}

fn Stamper.draw_to(self, end: Disc) -> (Stamper, Mark) {
  length = distance(@previous, end)
  gap = min(@previous.diameter, end.diameter) * Int(@spacing) / 100

  // If the line has narrowed, a dab may be overdue.
  first_offset = max(gap - @since_last_dab, 0)
  rest = length - first_offset
  (dab_count, since_last_dab) = if rest < 0 {
    (0, @since_last_dab + length)
  } else {
    (rest / gap + 1, rest % gap)
  }

  mark = Mark { start: @previous, end, length, first_offset, gap, dab_count }
  (Stamper { ..self, previous: end, since_last_dab }, mark)
}

// A change of width counts as travel, so that a dot grows when the pen presses without moving.
fn distance(start: Disc, end: Disc) -> Size {
  x = F64(end.x - start.x)
  y = F64(end.y - start.y)
  growth = F64(end.diameter - start.diameter)
  (x * x + y * y + growth * growth).sqrt().to_int(0, 1 << 41) else panic("a disc is off the tablet")
}
