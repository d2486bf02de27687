// One report from the tablet, in the tablet's own units. A pressure of 0 means that the pen is
// lifted.
pub data Sample { x: i32, y: i32, pressure: u16 }

pub fn Sample.is_touching(self) -> Bool { @pressure > 0 }

// Pressure doesn't count.
pub fn Sample.distance_to(self, other: Sample) -> Int {
  claim result == max(@x - other.x, other.x - @x) + max(@y - other.y, other.y - @y)

  (Int(@x) - other.x).abs() + (Int(@y) - other.y).abs()
}

// A fall counts as 0.
pub fn Sample.rise_to(self, other: Sample) -> Int {
  claim result == max(other.pressure - @pressure, 0)

  max(Int(other.pressure) - @pressure, 0)
}

// The sum of the distances from each sample to the next.
pub spec fn path_length(path: [Sample]) -> Int {
  claim result >= 0

  if path.size < 2 { return 0 }
  path_length(path[..path.size - 1]) + path[path.size - 2].distance_to(path[path.size - 1])
}

// The sum of the rises in pressure from each sample to the next.
pub spec fn climb(path: [Sample]) -> Int {
  claim result >= 0

  if path.size < 2 { return 0 }
  climb(path[..path.size - 1]) + path[path.size - 2].rise_to(path[path.size - 1])
}

pub proof fn part_is_no_further(path: [Sample], from: Int, to: Int) {
  require 0 <= from <= to <= path.size

  claim path_length(path[from..to]) <= path_length(path) and climb(path[from..to]) <= climb(path)

  if from < path.size {
    part_is_no_further(path[..path.size - 1], from, min(to, path.size - 1))
  }
}
