// Counts the hits and the misses, and decides from those how far ahead to look.

import hint
import ../sample { Sample }
import ./motion as motions { Motion }

pub data Stats {
  hits: Size = 0,    // Real samples that confirmed a guess.
  misses: Size = 0,  // Real samples that squashed at least one.
  lookahead: u8,     // How many guesses may be open now.
}

type Verdict = hit | miss

pub type Score {
  pub readonly max_guesses: u8,
  pub readonly motion: Motion = Motion {},  // The two newest real samples.
  last_verdict: Verdict? = none,
  pub readonly stats: Stats,
}
  claim min(@max_guesses, 1) <= @stats.lookahead <= @max_guesses

pub fn Score.new(max_guesses: u8) -> Score {
  Score { max_guesses, stats: Stats { lookahead: max_guesses } }
}

// Counts each sample as a hit or a miss, as if a guess had been opened just before it came. That
// guess would have carried on from the two samples before it, since those confirmed any earlier
// guesses. Hits and misses come in long runs, so it records a run at a time.
pub fn Score.add(edit self, samples: [Sample]) {
  if @max_guesses == 0 { return }

  var at = 0
  while at < samples.size {
    verdict = verdict_on(@motion, samples[at])
    length = 1 + run_length(@motion.newer, samples[at..], verdict)
    if verdict is some(repeated) { @record(repeated, length) }
    at += length
    @motion = Motion {
      older: if length == 1 { @motion.newer } else { samples[at - 2] },
      newer: samples[at - 1],
    }
  }
}

// How many samples in a row have this verdict, starting with the second.
fn run_length(before: Sample, samples: [Sample], verdict: Verdict?) -> Size {
  hint.no_inline()
  var motion = Motion { older: before, newer: samples[0] }
  for length, sample in samples[1..] {
    if verdict_on(motion, sample) != verdict { return length }
    motion = motion.then(sample)
  }

  samples.size - 1
}

inline fn verdict_on(motion: Motion, sample: Sample) -> Verdict? {
  guess = try motion.extrapolate()

  // With `==`, each part would be a branch, and a shaky pen makes those hard to predict.
  difference = (guess.x ^ sample.x) | (guess.y ^ sample.y) | i32(guess.pressure ^ sample.pressure)
  if difference == 0 { :hit } else { :miss }
}

// One miss may be just a corner or a lift, and one hit may be luck, so only a repeat changes the
// lookahead. It stays above 0, since without a guess there could never be another hit.
fn Score.record(edit self, verdict: Verdict, count: Size) {
  require count > 0 and @max_guesses > 0

  // A second miss in a row shortens the guessing, if it can be any shorter.
  claim @last_verdict == verdict
  claim if verdict == :miss
      and (count > 1 or old @last_verdict == :miss)
      and old @stats.lookahead > 1 {
    @stats.lookahead < old @stats.lookahead
  }

  repeats = if @last_verdict == verdict { count } else { count - 1 }
  @last_verdict = verdict
  match verdict {
    :hit => {
      @stats.hits += count
      @stats.lookahead = u8(min(Int(@stats.lookahead) + repeats, Int(@max_guesses)))
    }
    :miss => {
      @stats.misses += count
      @stats.lookahead = u8(max(Int(@stats.lookahead) >> min(repeats, 8), 1))
    }
  }
}
