// The fast way to score, for the default span and no tolerance. No sample is then near, and hits
// and misses come in long runs, so it records a run at a time.

part of score

fn Score.add_runs(edit self, samples: [Sample]) {
  require @policy.max_guesses > 0 and @policy.tolerance is none and @policy.span == 1

  claim @follows(old self, samples)

  var at = 0, last_two = @motion.newest_two()
  while at < samples.size {
    invariant Tally { ..tally_of(self), seen: @motion.seen + samples[..at] }
      == tally_of(old self).after_all(samples[..at])
    invariant last_two == newest_two(@motion.seen + samples[..at])

    spec before = tally_of(old self).after_all(samples[..at])
    verdict = hit_or_miss(last_two, samples[at])

    // A loop that's compiled for one verdict has much less to do for each sample.
    length = 1 + match verdict {
      none => run_length(last_two.1, samples[at..], none)
      some(:hit) => run_length(last_two.1, samples[at..], :hit)
      else => run_length(last_two.1, samples[at..], :miss)
    }

    proof run_adds_up(before, samples[at..at + length], verdict)
    proof after_both(tally_of(old self), samples[..at], samples[at..at + length])
    if verdict is some(repeated) { @record(repeated, length) }
    at += length
    last_two = (if length == 1 { last_two.1 } else { samples[at - 2] }, samples[at - 1])
  }

  @motion.add(samples)
}

spec fn newest_two(seen: [Sample]) -> (Sample, Sample) { (look_back(seen, 1), look_back(seen, 0)) }

// How many samples in a row have this verdict, starting with the second.
inline fn run_length(previous: Sample, samples: [Sample], verdict: Verdict?) -> Size {
  claim result < samples.size
  claim every index in 1..=result {
    hit_or_miss(two_before(previous, samples, index), samples[index]) == verdict
  }

  var last_two = (previous, samples[0])
  for length, sample in samples[1..] {
    invariant last_two == two_before(previous, samples, length + 1)

    if hit_or_miss(last_two, sample) != verdict { return length }
    last_two = (last_two.1, sample)
  }

  samples.size - 1
}

spec fn two_before(previous: Sample, samples: [Sample], index: Int) -> (Sample, Sample) {
  (if index == 1 { previous } else { samples[index - 2] }, samples[index - 1])
}

// It's none if the last two samples lead to no guess.
inline fn hit_or_miss(last_two: (Sample, Sample), sample: Sample) -> Verdict? {
  claim result == extrapolate(last_two.0, last_two.1, 1)
    .map(guess => if guess == sample { Verdict.hit } else { Verdict.miss })

  guess = try extrapolate(last_two.0, last_two.1, 1)

  // With `==`, x and y would each be a branch, and a shaky pen makes those hard to predict. It
  // seldom matches both, so a miss seldom has to work out the guess's pressure.
  difference = (guess.x ^ sample.x) | (guess.y ^ sample.y)
  prove (difference == 0) == (guess.x == sample.x and guess.y == sample.y) by bits
  if difference == 0 and guess.pressure == sample.pressure { :hit } else { :miss }
}

// Recording a run at once is the same as tallying its samples one at a time.
proof fn run_adds_up(tally: Tally, run: [Sample], verdict: Verdict?) {
  require run.size > 0 and 1 <= tally.lookahead <= tally.policy.max_guesses
  require tally.policy.tolerance is none and tally.policy.span == 1
  require every index in 0..run.size {
    hit_or_miss(newest_two(tally.seen + run[..index]), run[index]) == verdict
  }

  spec moved = Tally { ..tally, seen: tally.seen + run }
  spec is_repeat = if verdict == :miss { tally.last == :miss } else { tally.was_close() }
  spec repeats = if is_repeat { run.size } else { run.size - 1 }
  claim tally.after_all(run) == match verdict {
    none => moved
    some(:hit) => Tally {
      ..moved,
      last: verdict,
      hits: tally.hits + run.size,
      lookahead: min(tally.lookahead + repeats, tally.policy.max_guesses),
    }
    else => Tally {
      ..moved,
      last: verdict,
      misses: tally.misses + run.size,
      lookahead: max(tally.lookahead >> min(repeats, 8), 1),
    }
  }

  if run.size > 1 { run_adds_up(tally, run[..run.size - 1], verdict) }
}
