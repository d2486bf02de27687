// The last step, which spaces round dabs of ink along the line.

import ./packed { Packed }
import ./smoothing { subunits }
import ./step { Step }
import ./width { Disc, Nib }

// The distance between dabs, as a percentage of the line's width.
pub type Spacing = u16 where it > 0

// A filled circle, in the tablet's units.
pub data Dab { x: F64, y: F64, radius: F64 }

// The ink that one sample adds, which is a row of evenly spaced dabs and may be empty. A mark has
// the same size however far the pen jumped, so it always fits in one slot of a queue.
//
// Marks are most of what the threads pass on, so this packs into 48 bytes what would take 80.
pub type Mark {
  start_x_and_diameter: Packed,
  start_y_and_spacing: Packed,
  end_x_and_diameter: Packed,
  end_y_and_offset: Packed,  // With the low 24 bits of the first dab's distance from the start.
  length_and_offset: Int,    // The mark's length, above the other 10 bits of that distance.
  pub readonly dab_count: Size,
}

Mark is Equal

type Length = Int where 0 <= it <= 1 << 41
type Gap = Int where 0 <= it < 1 << 34

inline fn new_mark(
  start: Disc,
  end: Disc,
  spacing: u16,
  length: Length,
  first_offset: Gap,
  dab_count: Size,
) -> Mark {
  // Packing loses nothing.
  claim result.dab_count == dab_count
  claim identical(result.unpack(), Row {
    start: in_units(start.x, start.y, start.diameter),
    change: in_units(end.x - start.x, end.y - start.y, end.diameter - start.diameter),
    length: F64(max(length, 1)),
    first_offset: F64(first_offset),
    gap: F64(gap_between(start.diameter, end.diameter, spacing)),
  })

  Mark {
    start_x_and_diameter: Packed(start.x, start.diameter),
    start_y_and_spacing: Packed(start.y, spacing),
    end_x_and_diameter: Packed(end.x, end.diameter),
    end_y_and_offset: Packed(end.y, first_offset & 0xff_ffff),
    length_and_offset: (length << 10) + (first_offset >> 24),
    dab_count,
  }
}

pub fn Mark.dab(self, index: Int) -> Dab {
  require 0 <= index < @dab_count

  row = @unpack()
  row.dab_at(row.first_offset + F64(index) * row.gap)
}

// Visits the dabs in the order that the pen passed them.
pub inline fn Mark.each_dab<E>(self, visit: fn(Dab) fails E) fails E {
  row = @unpack()
  var offset = row.first_offset
  for _ in 0..@dab_count {
    visit(row.dab_at(offset))
    offset += row.gap
  }
}

// What a mark's dabs have in common. The distances are whole numbers of subunits, small enough for
// their sums to be exact.
type Row { start: Dab, change: Dab, length: F64, first_offset: F64, gap: F64 }

inline fn Mark.unpack(self) -> Row {
  (start_x, start_y) = (@start_x_and_diameter.high(), @start_y_and_spacing.high())
  (end_x, end_y) = (@end_x_and_diameter.high(), @end_y_and_offset.high())
  (start_diameter, end_diameter) = (@start_x_and_diameter.low(), @end_x_and_diameter.low())
  Row {
    start: in_units(start_x, start_y, start_diameter),
    change: in_units(end_x - start_x, end_y - start_y, end_diameter - start_diameter),

    // If there's no length, the only dab is at offset 0.
    length: F64(max(@length_and_offset >> 10, 1)),
    first_offset: F64(((@length_and_offset & 0x3ff) << 24) + @end_y_and_offset.low()),
    gap: F64(gap_between(start_diameter, end_diameter, @start_y_and_spacing.low())),
  }
}

// Dividing by a power of two doesn't round, so it can be done once for all of a mark's dabs.
inline fn in_units(x: Int, y: Int, diameter: Int) -> Dab {
  unit = F64(subunits)
  Dab { x: F64(x) / unit, y: F64(y) / unit, radius: F64(diameter) / (2.0 * unit) }
}

inline fn Row.dab_at(self, offset: F64) -> Dab {
  along = offset / @length
  Dab {
    x: @start.x + @change.x * along,
    y: @start.y + @change.y * along,
    radius: @start.radius + @change.radius * along,
  }
}

inline fn gap_between(start_diameter: Int, end_diameter: Int, spacing: Int) -> Int {
  min(start_diameter, end_diameter) * spacing / 100
}

pub type Stamper {
  spacing: Spacing,
  previous: Disc = Disc { x: 0, y: 0, diameter: subunits },  // The first landing replaces this.
  since_last_dab: Size = 0,
}

pub fn Stamper.new(spacing: Spacing) -> Stamper { Stamper { spacing } }

pub Stamper is Step {
  Input = Nib
  Output = Mark

  fn advance(self, input: Nib) -> (Stamper, Mark) {
    claim never panics
    claim never allocates

    // With the usual case first and the state built once, the hot loop moves fewer registers.
    (since_last_dab, mark) = match input.phase {
      :drawing => @draw_to(input.disc)
      :hovering => (0, mark_at(input.disc, dab_count: 0))
      :landing => (0, mark_at(input.disc, dab_count: 1))
    }

    (Stamper { ..self, previous: input.disc, since_last_dab }, mark)
  }
}

fn mark_at(disc: Disc, dab_count: Size) -> Mark {
  new_mark(disc, disc, spacing: 0, length: 0, first_offset: 0, dab_count: dab_count)
}

// Returns how far the end is past the last dab, and the mark.
fn Stamper.draw_to(self, end: Disc) -> (Size, Mark) {
  length = distance(@previous, end)
  gap = gap_between(@previous.diameter, end.diameter, @spacing)

  // If the line has narrowed, a dab may be overdue.
  first_offset = max(gap - @since_last_dab, 0)
  rest = length - first_offset
  (dab_count, since_last_dab) = if rest < 0 {
    (0, @since_last_dab + length)
  } else {
    (rest / gap + 1, rest % gap)
  }

  mark = new_mark(@previous, end, @spacing, length, first_offset, dab_count)
  (since_last_dab, mark)
}

// A change of width counts as travel, so that a still pen lays a new dab once its width has
// changed by the spacing.
fn distance(start: Disc, end: Disc) -> Length {
  claim never panics

  x = F64(end.x - start.x)
  y = F64(end.y - start.y)
  growth = F64(end.diameter - start.diameter)
  length = (x * x + y * y + growth * growth).sqrt()
  prove 0.0 <= length <= 2e12  // The largest tablet's diagonal is about 1.6e12 subunits.
  length.to_int(0, 1 << 41) else panic("a disc is off the tablet")
}
