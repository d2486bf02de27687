// One report from the tablet, in the tablet's own units. A pressure of 0 means that the pen is
// lifted.
pub data Sample { x: i32, y: i32, pressure: u16 }

pub fn Sample.is_touching(self) -> Bool { @pressure > 0 }
