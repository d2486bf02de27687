// The spec of a score, which takes its samples one at a time. It's only for proofs, and is kept
// apart from the code that scores, so that one slip can't change both.

import ../sample { Sample }
import ./motion { foresees, guess_after }
import ./policy as policies { Policy }
import ./score as scores { Score, Stats, Verdict }

pub spec data Tally {
  policy: Policy,
  seen: List<Sample>,
  last: Verdict?,
  hits: Int,
  near: Int,
  misses: Int,
  lookahead: Int,
}

// The tally of a pipeline that has been given these samples.
pub spec fn tally_for(policy: Policy, samples: [Sample]) -> Tally {
  lookahead = Int(policy.max_guesses)
  Tally { policy, seen: [], last: none, hits: 0, near: 0, misses: 0, lookahead }.after_all(samples)
}

pub spec fn tally_of(score: Score) -> Tally {
  stats = score.stats
  Tally {
    policy: score.policy,
    seen: score.motion.seen,
    last: score.last_verdict,
    hits: stats.hits,
    near: stats.near,
    misses: stats.misses,
    lookahead: stats.lookahead,
  }
}

pub spec fn Tally.shows(self, stats: Stats) -> Bool {
  stats.hits == @hits
    and stats.near == @near
    and stats.misses == @misses
    and stats.lookahead == @lookahead
}

spec fn Tally.after(self, sample: Sample) -> Tally {
  moved = Tally { ..self, seen: @seen + [sample] }
  guess = guess_after(@policy.span, @seen) else return moved
  longer = if @was_close() { min(@lookahead + 1, @policy.max_guesses) } else { @lookahead }
  if guess == sample {
    Tally { ..moved, last: :hit, hits: @hits + 1, lookahead: longer }
  } else if is_near(@policy, guess, sample) {
    Tally { ..moved, last: :near, near: @near + 1, lookahead: longer }
  } else {
    lookahead = if @last == :miss { max(@lookahead / 2, 1) } else { @lookahead }
    Tally { ..moved, last: :miss, misses: @misses + 1, lookahead }
  }
}

pub spec fn Tally.was_close(self) -> Bool { @last == :hit or @last == :near }

pub spec fn is_near(policy: Policy, guess: Sample, sample: Sample) -> Bool {
  tolerance = policy.tolerance else return false
  sample != guess and sample.pressure > 0 and guess.distance_to(sample) <= tolerance
}

// Whether this is the earlier tally with one more near sample or miss, as suits a wrong guess.
pub spec fn Tally.has_squashed(self, earlier: Tally, guess: Sample, sample: Sample) -> Bool {
  @hits == earlier.hits
    and if is_near(@policy, guess, sample) {
      @last == :near
        and @near == earlier.near + 1
        and @misses == earlier.misses
        and @lookahead >= min(earlier.lookahead, @policy.max_guesses)
    } else {
      @last == :miss and @near == earlier.near and @misses == earlier.misses + 1
    }
}

pub spec fn Tally.after_all(self, samples: [Sample]) -> Tally {
  claim result.seen == @seen + samples and result.policy == @policy

  last = samples.last() else return self
  @after_all(samples[..samples.size - 1]).after(last)
}

pub proof fn after_both(tally: Tally, earlier: [Sample], later: [Sample]) {
  claim tally.after_all(earlier + later) == tally.after_all(earlier).after_all(later)

  if later.size > 0 { after_both(tally, earlier, later[..later.size - 1]) }
}

pub proof fn tally_carries_on(policy: Policy, earlier: [Sample], later: [Sample]) {
  claim tally_for(policy, earlier + later) == tally_for(policy, earlier).after_all(later)
}

// Samples that match the guesses are all hits, and the first that doesn't is near or a miss.
pub proof fn hits_then_squash(tally: Tally, guesses: [Sample], samples: [Sample], hits: Int) {
  require foresees(tally.policy.span, tally.seen, guesses)
  require 0 <= hits <= min(guesses.size, samples.size) and samples[..hits] == guesses[..hits]

  spec confirmed = tally.after_all(samples[..hits])
  claim confirmed.hits == tally.hits + hits and confirmed.misses == tally.misses
  claim confirmed.near == tally.near
  claim if hits < min(guesses.size, samples.size) and samples[hits] != guesses[hits] {
    tally.after_all(samples[..=hits]).has_squashed(confirmed, guesses[hits], samples[hits])
  }

  if hits > 0 { hits_then_squash(tally, guesses, samples, hits - 1) }
}
