// Guesses the pen's next samples, judges the guesses as the real ones arrive, and decides how far
// ahead to look.

import ../sample { Sample }

pub data Stats {
  hits: Size = 0,    // Real samples that confirmed a guess.
  misses: Size = 0,  // Real samples that squashed at least one.
  lookahead: u8,     // How many guesses may be open now.
}

type Verdict = hit | miss

pub type Guesser {
  max_guesses: u8,
  open: Deque<Sample>,  // Oldest first.

  // The two newest samples, counting the open guesses. The next guess carries on from these.
  tip: Motion = Motion {},
  last_real: Sample = lifted,
  last_verdict: Verdict? = none,
  pub readonly stats: Stats,
}
  claim @open.size <= @max_guesses and min(@max_guesses, 1) <= @stats.lookahead <= @max_guesses

const lifted = Sample { x: 0, y: 0, pressure: 0 }

type Motion { older: Sample = lifted, newer: Sample = lifted }

pub fn Guesser.new(max_guesses: u8) -> Guesser {
  Guesser { max_guesses, open: Deque(), stats: Stats { lookahead: max_guesses } }
}

// Returns whether a real sample confirms the oldest open guess. A miss squashes the later guesses
// too, even one that would have turned out right, since its work was built on a wrong one.
pub fn Guesser.judge(edit self, sample: Sample) -> Bool {
  claim if (old @open).first() == some(sample) {
    result and @open.items() == (old @open).items()[1..]
  } else {
    not result and @open.is_empty()
  }

  // A second miss in a row shortens the guessing, if it can be any shorter.
  spec is_miss = old @open.size > 0 and (old @open).first() != some(sample)
  claim if is_miss { @last_verdict == :miss }
  claim if is_miss and old @last_verdict == :miss and old @stats.lookahead > 1 {
    @stats.lookahead < old @stats.lookahead
  }

  previous = replace(edit @last_real, sample)
  if @open.pop_front() is some(guess) {
    if guess == sample {
      @record(:hit)
      return true
    }

    @record(:miss)
  }

  @open.clear()
  @tip = Motion { older: previous, newer: sample }
  false
}

// One miss may be just a corner or a lift, and one hit may be luck, so only a repeat changes the
// lookahead. It stays above 0, since without a guess there could never be another hit.
fn Guesser.record(edit self, verdict: Verdict) {
  is_repeat = @last_verdict == verdict
  @last_verdict = verdict
  match verdict {
    :hit => {
      @stats.hits += 1
      if is_repeat and @stats.lookahead < @max_guesses { @stats.lookahead += 1 }
    }
    :miss => {
      @stats.misses += 1
      if is_repeat and @stats.lookahead > 1 { @stats.lookahead /= 2 }
    }
  }
}

// Opens one more guess, unless enough are open or there's nothing to go on. The caller has to send
// each guess that it gets.
pub fn Guesser.guess(edit self) -> Sample? {
  claim if result is some(guess) {
    @open.items() == (old @open).items() + [guess] and @open.size <= @stats.lookahead
  } else {
    @open.items() == (old @open).items()
  }

  claim @stats == old @stats and @last_verdict == old @last_verdict

  if @open.size >= @stats.lookahead { return none }
  next = try @tip.extrapolate()
  @open.push_back(next)
  @tip = Motion { older: @tip.newer, newer: next }
  next
}

// Assumes that the position and the pressure keep changing at the same rate. It never guesses a
// landing or a lift.
fn Motion.extrapolate(self) -> Sample? {
  if not (@older.is_touching() and @newer.is_touching()) { return none }
  Sample {
    x: try i32.of(carry_on(@older.x, @newer.x)),
    y: try i32.of(carry_on(@older.y, @newer.y)),
    pressure: u16(carry_on(@older.pressure, @newer.pressure).clamp(1, u16.max_value())),
  }
}

fn carry_on(older: Int, newer: Int) -> Int { newer + (newer - older) }
