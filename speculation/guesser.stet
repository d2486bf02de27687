// Guesses the pen's next samples, judges the guesses as the real ones arrive, and decides how far
// ahead to look.

import ../sample { Sample }

pub data Stats {
  hits: Size = 0,    // Real samples that confirmed a guess.
  misses: Size = 0,  // Real samples that squashed at least one.
  lookahead: u8,     // How many guesses may be open now.
}

type Verdict = hit | miss

pub type Guesser {
  max_guesses: u8,
  open: Deque<Sample>,       // Oldest first.
  real: Motion = Motion {},  // The two newest real samples.

  // The two newest samples, counting the open guesses. The next guess carries on from these.
  tip: Motion = Motion {},
  last_verdict: Verdict? = none,
  pub readonly stats: Stats,
}
  tested claim @open.size <= @max_guesses
    and min(@max_guesses, 1) <= @stats.lookahead <= @max_guesses

const lifted = Sample { x: 0, y: 0, pressure: 0 }

type Motion { older: Sample = lifted, newer: Sample = lifted }

pub fn Guesser.new(max_guesses: u8) -> Guesser {
  Guesser { max_guesses, open: Deque(), stats: Stats { lookahead: max_guesses } }
}

// Takes in the next real samples, and returns how many of them confirm open guesses. A miss
// squashes the later guesses too, even one that would have turned out right, since its work was
// built on a wrong one.
pub fn Guesser.judge(edit self, samples: [Sample]) -> Size {
  spec before = (old @open).items()
  tested claim result <= min(samples.size, before.size) and samples[..result] == before[..result]
  tested claim if result == samples.size {
    @open.items() == before[result..]
  } else {
    @open.is_empty() and before.get(result) != some(samples[result])
  }

  @score(samples)
  var confirms = 0
  while confirms < samples.size and @open.pop_front() == some(samples[confirms]) { confirms += 1 }
  if confirms < samples.size {
    @open.clear()
    @tip = @real
  }

  confirms
}

// Counts each sample as a hit or a miss, as if a guess had been opened just before it came. That
// guess would have carried on from the two samples before it, since those confirmed any earlier
// guesses. Hits and misses come in long runs, so it records a run at a time.
fn Guesser.score(edit self, samples: [Sample]) {
  if @max_guesses == 0 { return }

  var at = 0
  while at < samples.size {
    verdict = @real.verdict_on(samples[at])
    length = 1 + run_length(@real.newer, samples[at..], verdict)
    if verdict is some(repeated) { @record(repeated, length) }
    at += length
    @real = Motion {
      older: if length == 1 { @real.newer } else { samples[at - 2] },
      newer: samples[at - 1],
    }
  }
}

// How many samples in a row have this verdict, starting with the second.
fn run_length(before: Sample, samples: [Sample], verdict: Verdict?) -> Size {
  var motion = Motion { older: before, newer: samples[0] }
  for length, sample in samples[1..] {
    if motion.verdict_on(sample) != verdict { return length }
    motion = Motion { older: motion.newer, newer: sample }
  }

  samples.size - 1
}

inline fn Motion.verdict_on(self, sample: Sample) -> Verdict? {
  guess = try @extrapolate()

  // With `==`, each part would be a branch, and a shaky pen makes those hard to predict.
  difference = (guess.x ^ sample.x) | (guess.y ^ sample.y) | i32(guess.pressure ^ sample.pressure)
  if difference == 0 { :hit } else { :miss }
}

// One miss may be just a corner or a lift, and one hit may be luck, so only a repeat changes the
// lookahead. It stays above 0, since without a guess there could never be another hit.
fn Guesser.record(edit self, verdict: Verdict, count: Size) {
  require count > 0 and @max_guesses > 0

  // A second miss in a row shortens the guessing, if it can be any shorter.
  tested claim @last_verdict == verdict
  tested claim if verdict == :miss
      and (count > 1 or old @last_verdict == :miss)
      and old @stats.lookahead > 1 {
    @stats.lookahead < old @stats.lookahead
  }

  repeats = if @last_verdict == verdict { count } else { count - 1 }
  @last_verdict = verdict
  match verdict {
    :hit => {
      @stats.hits += count
      @stats.lookahead = u8(min(Int(@stats.lookahead) + repeats, Int(@max_guesses)))
    }
    :miss => {
      @stats.misses += count
      @stats.lookahead = u8(max(Int(@stats.lookahead) >> min(repeats, 8), 1))
    }
  }
}

// Opens one more guess, unless enough are open or there's nothing to go on. The caller has to send
// each guess that it gets.
pub fn Guesser.guess(edit self) -> Sample? {
  claim if result is some(guess) {
    @open.items() == (old @open).items() + [guess] and @open.size <= @stats.lookahead
  } else {
    @open.items() == (old @open).items()
  }

  claim @stats == old @stats and @last_verdict == old @last_verdict

  if @open.size >= @stats.lookahead { return none }
  next = try @tip.extrapolate()
  @open.push_back(next)
  @tip = Motion { older: @tip.newer, newer: next }
  next
}

// Assumes that the position and the pressure keep changing at the same rate. It never guesses a
// landing or a lift.
inline fn Motion.extrapolate(self) -> Sample? {
  if not (@older.is_touching() and @newer.is_touching()) { return none }
  Sample {
    x: try i32.of(carry_on(@older.x, @newer.x)),
    y: try i32.of(carry_on(@older.y, @newer.y)),
    pressure: u16(carry_on(@older.pressure, @newer.pressure).clamp(1, u16.max_value())),
  }
}

fn carry_on(older: Int, newer: Int) -> Int { newer + (newer - older) }
