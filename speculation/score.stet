// Counts the hits, the near samples and the misses, and decides from those how far ahead to look.

import ../sample { Sample }
import ./motion as motions { Motion, extrapolate, foresees, guess_after, look_back }
import ./policy as policies { Policy }

pub data Stats {
  hits: Size = 0,    // Real samples that were just as guessed.
  near: Size = 0,    // Real samples that weren't, but were touching and within the tolerance.
  misses: Size = 0,  // The other real samples that could have been guessed.
  lookahead: u8,     // How many guesses may be open now.
}

pub type Verdict = hit | near | miss

pub type Score {
  pub readonly policy: Policy,
  pub readonly motion: Motion,  // The newest real samples.
  pub readonly last_verdict: Verdict? = none,
  pub readonly stats: Stats,
}
  claim @motion.span == @policy.span
  claim min(@policy.max_guesses, 1) <= @stats.lookahead <= @policy.max_guesses
  claim if @policy.max_guesses == 0 { @stats == Stats { lookahead: 0 } }

pub fn Score.new(policy: Policy) -> Score {
  Score { policy, motion: Motion.new(policy.span), stats: Stats { lookahead: policy.max_guesses } }
}

// Gives each sample a verdict, as if a guess had been opened just before it came. That guess would
// have carried on from the samples before it, since those confirmed any earlier guesses.
pub inline fn Score.add(edit self, samples: [Sample]) {
  claim @follows(old self, samples)

  if @policy.max_guesses == 0 { return }
  if @policy.tolerance is none and @policy.span == 1 {
    @add_runs(samples)
  } else {
    @add_each(samples)
  }
}

fn Score.add_each(edit self, samples: [Sample]) {
  require @policy.max_guesses > 0

  claim @follows(old self, samples)

  for at, sample in samples {
    invariant tally_of(self) == tally_of(old self).after_all(samples[..at])

    if @motion.guess() is some(guess) { @record(@verdict_for(guess, sample), 1) }
    @motion.add([sample])
  }
}

fn Score.verdict_for(self, guess: Sample, sample: Sample) -> Verdict {
  if guess == sample { return :hit }
  tolerance = @policy.tolerance else return :miss
  if sample.is_touching() and guess.distance_to(sample) <= tolerance { :near } else { :miss }
}

// The fast way, for the default settings. Hits and misses then come in long runs, so it records a
// run at a time.
fn Score.add_runs(edit self, samples: [Sample]) {
  require @policy.max_guesses > 0 and @policy.tolerance is none and @policy.span == 1

  claim @follows(old self, samples)

  var at = 0, last_two = @motion.newest_two()
  while at < samples.size {
    invariant Tally { ..tally_of(self), seen: @motion.seen + samples[..at] }
      == tally_of(old self).after_all(samples[..at])
    invariant last_two == newest_two(@motion.seen + samples[..at])

    spec before = tally_of(old self).after_all(samples[..at])
    verdict = verdict_on(last_two, samples[at])

    // A loop that's compiled for one verdict has much less to do for each sample.
    length = 1 + match verdict {
      none => run_length(last_two.1, samples[at..], none)
      some(:hit) => run_length(last_two.1, samples[at..], :hit)
      else => run_length(last_two.1, samples[at..], :miss)
    }

    proof run_adds_up(before, samples[at..at + length], verdict)
    proof after_both(tally_of(old self), samples[..at], samples[at..at + length])
    if verdict is some(repeated) { @record(repeated, length) }
    at += length
    last_two = (if length == 1 { last_two.1 } else { samples[at - 2] }, samples[at - 1])
  }

  @motion.add(samples)
}

spec fn newest_two(seen: [Sample]) -> (Sample, Sample) { (look_back(seen, 1), look_back(seen, 0)) }

// How many samples in a row have this verdict, starting with the second.
inline fn run_length(previous: Sample, samples: [Sample], verdict: Verdict?) -> Size {
  claim result < samples.size
  claim every index in 1..=result {
    verdict_on(two_before(previous, samples, index), samples[index]) == verdict
  }

  var last_two = (previous, samples[0])
  for length, sample in samples[1..] {
    invariant last_two == two_before(previous, samples, length + 1)

    if verdict_on(last_two, sample) != verdict { return length }
    last_two = (last_two.1, sample)
  }

  samples.size - 1
}

spec fn two_before(previous: Sample, samples: [Sample], index: Int) -> (Sample, Sample) {
  (if index == 1 { previous } else { samples[index - 2] }, samples[index - 1])
}

inline fn verdict_on(last_two: (Sample, Sample), sample: Sample) -> Verdict? {
  claim result == extrapolate(last_two.0, last_two.1, 1)
    .map(guess => if guess == sample { Verdict.hit } else { Verdict.miss })

  guess = try extrapolate(last_two.0, last_two.1, 1)

  // With `==`, x and y would each be a branch, and a shaky pen makes those hard to predict. It
  // seldom matches both, so a miss seldom has to work out the guess's pressure.
  difference = (guess.x ^ sample.x) | (guess.y ^ sample.y)
  prove (difference == 0) == (guess.x == sample.x and guess.y == sample.y) by bits
  if difference == 0 and guess.pressure == sample.pressure { :hit } else { :miss }
}

// One miss may be just a corner or a lift, and one hit may be luck, so only a repeat changes the
// lookahead, for which near counts as a hit. It stays above 0, since without a guess there could
// never be another hit.
fn Score.record(edit self, verdict: Verdict, count: Size) {
  require count > 0 and @policy.max_guesses > 0

  // A second miss in a row shortens the guessing, if it can be any shorter.
  claim @last_verdict == verdict
  claim if verdict == :miss
      and (count > 1 or old @last_verdict == :miss)
      and old @stats.lookahead > 1 {
    @stats.lookahead < old @stats.lookahead
  }

  is_repeat = @last_verdict is some(last) and (last == :miss) == (verdict == :miss)
  repeats = if is_repeat { count } else { count - 1 }
  @last_verdict = verdict
  match verdict {
    :hit => @stats.hits = add_to_count(@stats.hits, count)
    :near => @stats.near = add_to_count(@stats.near, count)
    :miss => @stats.misses = add_to_count(@stats.misses, count)
  }

  @stats.lookahead = if verdict == :miss {
    u8(max(Int(@stats.lookahead) >> min(repeats, 8), 1))
  } else {
    u8(min(Int(@stats.lookahead) + repeats, Int(@policy.max_guesses)))
  }
}

// This panics past 2^56. It's a function so that the claims about panics can let off just that.
fn add_to_count(total: Size, more: Size) -> Size { total + more }

// Whether this is what the earlier score becomes when the samples are scored one at a time.
pub spec fn Score.follows(self, earlier: Score, samples: [Sample]) -> Bool {
  if earlier.policy.max_guesses == 0 { return identical(self, earlier) }
  tally_of(self) == tally_of(earlier).after_all(samples)
}

// A score whose samples are taken one at a time.
pub spec data Tally {
  policy: Policy,
  seen: List<Sample>,
  last: Verdict?,
  hits: Int,
  near: Int,
  misses: Int,
  lookahead: Int,
}

// The tally of a pipeline that has been given these samples.
pub spec fn tally_for(policy: Policy, samples: [Sample]) -> Tally {
  lookahead = Int(policy.max_guesses)
  Tally { policy, seen: [], last: none, hits: 0, near: 0, misses: 0, lookahead }.after_all(samples)
}

pub spec fn tally_of(score: Score) -> Tally {
  stats = score.stats
  Tally {
    policy: score.policy,
    seen: score.motion.seen,
    last: score.last_verdict,
    hits: stats.hits,
    near: stats.near,
    misses: stats.misses,
    lookahead: stats.lookahead,
  }
}

pub spec fn Tally.shows(self, stats: Stats) -> Bool {
  stats.hits == @hits
    and stats.near == @near
    and stats.misses == @misses
    and stats.lookahead == @lookahead
}

spec fn Tally.after(self, sample: Sample) -> Tally {
  moved = Tally { ..self, seen: @seen + [sample] }
  guess = guess_after(@policy.span, @seen) else return moved
  longer = if @was_close() { min(@lookahead + 1, @policy.max_guesses) } else { @lookahead }
  if guess == sample {
    Tally { ..moved, last: :hit, hits: @hits + 1, lookahead: longer }
  } else if is_near(@policy, guess, sample) {
    Tally { ..moved, last: :near, near: @near + 1, lookahead: longer }
  } else {
    lookahead = if @last == :miss { max(@lookahead / 2, 1) } else { @lookahead }
    Tally { ..moved, last: :miss, misses: @misses + 1, lookahead }
  }
}

spec fn Tally.was_close(self) -> Bool { @last == :hit or @last == :near }

pub spec fn is_near(policy: Policy, guess: Sample, sample: Sample) -> Bool {
  tolerance = policy.tolerance else return false
  sample != guess and sample.pressure > 0 and guess.distance_to(sample) <= tolerance
}

// Whether this is the earlier tally with one more near sample or miss, as suits a wrong guess.
pub spec fn Tally.has_squashed(self, earlier: Tally, guess: Sample, sample: Sample) -> Bool {
  @hits == earlier.hits
    and if is_near(@policy, guess, sample) {
      @last == :near
        and @near == earlier.near + 1
        and @misses == earlier.misses
        and @lookahead >= min(earlier.lookahead, @policy.max_guesses)
    } else {
      @last == :miss and @near == earlier.near and @misses == earlier.misses + 1
    }
}

pub spec fn Tally.after_all(self, samples: [Sample]) -> Tally {
  claim result.seen == @seen + samples and result.policy == @policy

  last = samples.last() else return self
  @after_all(samples[..samples.size - 1]).after(last)
}

proof fn after_both(tally: Tally, earlier: [Sample], later: [Sample]) {
  claim tally.after_all(earlier + later) == tally.after_all(earlier).after_all(later)

  if later.size > 0 { after_both(tally, earlier, later[..later.size - 1]) }
}

pub proof fn tally_carries_on(policy: Policy, earlier: [Sample], later: [Sample]) {
  claim tally_for(policy, earlier + later) == tally_for(policy, earlier).after_all(later)
}

proof fn run_adds_up(tally: Tally, run: [Sample], verdict: Verdict?) {
  require run.size > 0 and 1 <= tally.lookahead <= tally.policy.max_guesses
  require tally.policy.tolerance is none and tally.policy.span == 1
  require every index in 0..run.size {
    verdict_on(newest_two(tally.seen + run[..index]), run[index]) == verdict
  }

  spec moved = Tally { ..tally, seen: tally.seen + run }
  spec is_repeat = if verdict == :miss { tally.last == :miss } else { tally.was_close() }
  spec repeats = if is_repeat { run.size } else { run.size - 1 }
  claim tally.after_all(run) == match verdict {
    none => moved
    some(:hit) => Tally {
      ..moved,
      last: verdict,
      hits: tally.hits + run.size,
      lookahead: min(tally.lookahead + repeats, tally.policy.max_guesses),
    }
    else => Tally {
      ..moved,
      last: verdict,
      misses: tally.misses + run.size,
      lookahead: max(tally.lookahead >> min(repeats, 8), 1),
    }
  }

  if run.size > 1 { run_adds_up(tally, run[..run.size - 1], verdict) }
}

// Samples that match the guesses are all hits, and the first that doesn't is near or a miss.
pub proof fn hits_then_squash(tally: Tally, guesses: [Sample], samples: [Sample], hits: Int) {
  require foresees(tally.policy.span, tally.seen, guesses)
  require 0 <= hits <= min(guesses.size, samples.size) and samples[..hits] == guesses[..hits]

  spec confirmed = tally.after_all(samples[..hits])
  claim confirmed.hits == tally.hits + hits and confirmed.misses == tally.misses
  claim confirmed.near == tally.near
  claim if hits < min(guesses.size, samples.size) and samples[hits] != guesses[hits] {
    tally.after_all(samples[..=hits]).has_squashed(confirmed, guesses[hits], samples[hits])
  }

  if hits > 0 { hits_then_squash(tally, guesses, samples, hits - 1) }
}
