// Two numbers in one word. Moving memory between cores costs more than unpacking it does.

pub type High = Int where -(1 << 39) <= it < 1 << 39
pub type Low = Int where 0 <= it < 1 << 24

pub type Packed { bits: Int }

Packed is Equal

pub fn Packed.new(high: High, low: Low) -> Packed {
  claim result.high() == high and result.low() == low

  Packed { bits: high * (1 << 24) + low }
}

pub fn Packed.high(self) -> High { @bits >> 24 }

pub fn Packed.low(self) -> Low { @bits & 0xff_ffff }
