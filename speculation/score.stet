// Counts the hits, the near samples and the misses, and decides from those how far ahead to look.
//
// `add_each` is the ordinary way, and runs.stet has a fast way for the default settings. Both are
// proved to give what tally.stet specifies.

part runs

import ../sample { Sample }
import ./motion as motions { Motion, extrapolate, look_back }
import ./policy as policies { Policy }
import ./tally as tallies { Tally, after_both, tally_of }

pub data Stats {
  hits: Size = 0,    // Real samples that were just as guessed.
  near: Size = 0,    // Real samples that weren't, but were touching and within the tolerance.
  misses: Size = 0,  // The other real samples that could have been guessed.
  lookahead: u8,     // How many guesses may be open now.
}

pub type Verdict = hit | near | miss

pub type Score {
  pub readonly policy: Policy,
  pub readonly motion: Motion,  // The newest real samples.
  pub readonly last_verdict: Verdict? = none,
  pub readonly stats: Stats,
}
  claim @motion.span == @policy.span
  claim min(@policy.max_guesses, 1) <= @stats.lookahead <= @policy.max_guesses
  claim if @policy.max_guesses == 0 { @stats == Stats { lookahead: 0 } }

pub fn Score.new(policy: Policy) -> Score {
  Score { policy, motion: Motion.new(policy.span), stats: Stats { lookahead: policy.max_guesses } }
}

// Gives each sample a verdict, as if a guess had been opened just before it came. That guess would
// have carried on from the samples before it, since those confirmed any earlier guesses.
pub inline fn Score.add(edit self, samples: [Sample]) {
  claim @follows(old self, samples)

  if @policy.max_guesses == 0 { return }
  if @policy.tolerance is none and @policy.span == 1 {
    @add_runs(samples)
  } else {
    @add_each(samples)
  }
}

fn Score.add_each(edit self, samples: [Sample]) {
  require @policy.max_guesses > 0

  claim @follows(old self, samples)

  for sample in samples {
    if @motion.guess() is some(guess) { @record(@verdict_for(guess, sample), 1) }
    @motion.add([sample])
  }
}

fn Score.verdict_for(self, guess: Sample, sample: Sample) -> Verdict {
  if guess == sample { return :hit }
  tolerance = @policy.tolerance else return :miss
  if sample.is_touching() and guess.distance_to(sample) <= tolerance { :near } else { :miss }
}

// One miss may be just a corner or a lift, and one hit may be luck, so only a repeat changes the
// lookahead, for which near counts as a hit. It stays above 0, since without a guess there could
// never be another hit.
fn Score.record(edit self, verdict: Verdict, count: Size) {
  require count > 0 and @policy.max_guesses > 0

  // A second miss in a row shortens the guessing, if it can be any shorter.
  claim @last_verdict == verdict
  claim if verdict == :miss
      and (count > 1 or old @last_verdict == :miss)
      and old @stats.lookahead > 1 {
    @stats.lookahead < old @stats.lookahead
  }

  is_repeat = @last_verdict is some(last) and (last == :miss) == (verdict == :miss)
  repeats = if is_repeat { count } else { count - 1 }
  @last_verdict = verdict
  match verdict {
    :hit => @stats.hits = add_to_count(@stats.hits, count)
    :near => @stats.near = add_to_count(@stats.near, count)
    :miss => @stats.misses = add_to_count(@stats.misses, count)
  }

  @stats.lookahead = if verdict == :miss {
    u8(max(Int(@stats.lookahead) >> min(repeats, 8), 1))
  } else {
    u8(min(Int(@stats.lookahead) + repeats, Int(@policy.max_guesses)))
  }
}

// This panics past 2^56. It's a function so that the claims about panics can let off just that.
fn add_to_count(total: Size, more: Size) -> Size { total + more }

// Whether this is what the earlier score becomes when the samples are scored one at a time.
pub spec fn Score.follows(self, earlier: Score, samples: [Sample]) -> Bool {
  if earlier.policy.max_guesses == 0 { return identical(self, earlier) }
  tally_of(self) == tally_of(earlier).after_all(samples)
}
