// One report from the tablet, in the tablet's own units. A pressure of 0 means that the pen is
// lifted.
pub data Sample { x: i32, y: i32, pressure: u16 }

pub fn Sample.is_touching(self) -> Bool { @pressure > 0 }

// Pressure doesn't count.
pub fn Sample.distance_to(self, other: Sample) -> Int {
  claim result == max(@x - other.x, other.x - @x) + max(@y - other.y, other.y - @y)

  (Int(@x) - other.x).abs() + (Int(@y) - other.y).abs()
}
