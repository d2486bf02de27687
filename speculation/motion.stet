// How the pen is moving, and where that would take it next.

import ../sample { Sample }

const max_span = 16
const lifted = Sample { x: 0, y: 0, pressure: 0 }

// How many of a stroke's last steps a guess takes its rate from.
pub type Span = u8 where 1 <= it <= max_span

// Each method has a short way for the default span, which needs no loop, large copy or division.
pub type Motion {
  pub readonly span: Span,

  // Newest first. Only the samples that the span covers are kept up to date.
  recent: [Sample; max_span + 1] = [lifted; max_span + 1],
  pub readonly seen: ProofOnly<List<Sample>> = proof_only([]),
}
  claim every age in 0..=@span { @recent[age] == look_back(@seen, age) }

pub fn Motion.new(span: Span) -> Motion {
  claim result.span == span and result.seen.size == 0

  Motion { span }
}

pub inline fn Motion.add(edit self, samples: [Sample]) {
  claim @seen == old @seen + samples and @span == old @span

  if @span == 1 {
    newest = samples.last() else return
    @recent[1] = if samples.size == 1 { @recent[0] } else { samples[samples.size - 2] }
    @recent[0] = newest
  } else {
    for age in reverse 0..Int(@span) + 1 {
      @recent[age] = if age < samples.size {
        samples[samples.size - 1 - age]
      } else {
        @recent[age - samples.size]
      }
    }
  }

  @seen = proof_only(@seen + samples)
}

pub inline fn Motion.copy_from(edit self, other: Motion) {
  require @span == other.span

  claim @seen == other.seen and @span == old @span

  if @span == 1 { (@recent[1], @recent[0]) = other.newest_two() } else { @recent = other.recent }

  @seen = other.seen
}

pub fn Motion.newest(self) -> Sample { @recent[0] }

pub fn Motion.newest_two(self) -> (Sample, Sample) { (@recent[1], @newest()) }

pub inline fn Motion.guess(self) -> Sample? {
  claim result == guess_after(@span, @seen)

  if @span == 1 or not @recent[1].is_touching() { return extrapolate(@recent[1], @recent[0], 1) }

  var steps: Span = 1
  while steps < @span and @recent[steps + 1].is_touching() { steps += 1 }
  extrapolate(@recent[steps], @recent[0], steps)
}

// Assumes that the position and the pressure keep changing at their average rate over the steps
// between the two samples. It never guesses a landing or a lift.
pub inline fn extrapolate(older: Sample, newer: Sample, steps: Span) -> Sample? {
  // There's a guess whenever the pen is down, unless it would be off the tablet.
  spec x = newer.x + average(newer.x - older.x, steps)
  spec y = newer.y + average(newer.y - older.y, steps)
  spec pressure = newer.pressure + average(newer.pressure - older.pressure, steps)
  spec is_on_tablet = -(1 << 31) <= min(x, y) and max(x, y) < 1 << 31
  claim (result is not none) == (older.pressure > 0 and newer.pressure > 0 and is_on_tablet)
  claim if result is some(guess) {
    guess.x == x and guess.y == y and guess.pressure == min(max(pressure, 1), 65_535)
  }

  if not (older.is_touching() and newer.is_touching()) { return none }
  Sample {
    x: try i32.of(carry_on(older.x, newer.x, steps)),
    y: try i32.of(carry_on(older.y, newer.y, steps)),
    pressure: u16(carry_on(older.pressure, newer.pressure, steps).clamp(1, u16.max_value())),
  }
}

inline fn carry_on(older: i32, newer: i32, steps: Span) -> Int {
  claim result == newer + average(newer - older, steps)

  change = Int(newer) - older
  newer + (change + change.sign() * (steps / 2)) / steps
}

spec fn average(change: Int, steps: Span) -> Int {
  // It's the nearest whole number, and a half goes away from zero.
  claim -steps <= 2 * (result * steps - change) <= steps
  claim 2 * (result * steps - change) != if change >= 0 { -steps } else { steps }

  if change >= 0 {
    (2 * change + steps) / (2 * steps)
  } else {
    -((steps - 2 * change) / (2 * steps))
  }
}

// The sample that came `age` before the newest. The pen starts off lifted.
pub spec fn look_back(seen: [Sample], age: Int) -> Sample {
  if 0 <= age < seen.size { seen[seen.size - 1 - age] } else { lifted }
}

// How many samples have come since the last lift.
spec fn stroke_size(seen: [Sample]) -> Int {
  claim 0 <= result <= seen.size and look_back(seen, result).pressure == 0
  claim every age in 0..result { look_back(seen, age).pressure > 0 }

  if look_back(seen, 0).pressure == 0 { 0 } else { stroke_size(seen[..seen.size - 1]) + 1 }
}

// The guess that these samples lead to, from the stroke's last `span` steps or all that it has.
pub spec fn guess_after(span: Span, seen: [Sample]) -> Sample? {
  claim if span == 1 {
    result == extrapolate(look_back(seen, 1), look_back(seen, 0), 1)
  }

  steps = min(stroke_size(seen) - 1, span)
  if steps < 1 {
    none
  } else {
    extrapolate(look_back(seen, steps), look_back(seen, 0), u8(steps))
  }
}

// Whether each sample of the run is the guess that the samples before it lead to.
pub spec fn foresees(span: Span, seen: [Sample], run: [Sample]) -> Bool {
  every index, sample in run { guess_after(span, seen + run[..index]) == sample }
}
