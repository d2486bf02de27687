// Guesses the pen's next samples, and judges the guesses as the real ones arrive.

import ../brush/sized { SizedSample, samples_of }
import ../sample { Sample, part_is_no_further }
import ./batch { Story }
import ./budget as budgets { Budget }
import ./motion { Motion, foresees, guess_after, look_back }
import ./policy as policies { Policy }
import ./score { Score, Stats }
import ./tally { hits_then_squash, is_near, tally_of }

pub type Guesser {
  pub readonly open: Deque<Sample>,  // Oldest first.

  // The newest samples, counting the open guesses. The next guess carries on from these.
  tip: Motion,
  budget: Budget,
  pub readonly score: Score,
}
  claim @open.size <= @score.policy.max_guesses

  // The score works out a guess of its own for each sample. The open guesses are those same ones,
  // and so will the next be.
  claim foresees(@score.policy.span, @score.motion.seen, @open.items())
  claim @tip.seen == @score.motion.seen + @open.items() and @tip.span == @score.policy.span

  // The guessed path keeps to every limit, and the budget is what it leaves of them.
  claim @score.policy.allows(@path()) and @budget.is_left_by(@score.policy, @path())

// The newest real sample, and then the open guesses.
pub spec fn Guesser.path(self) -> [Sample] { [look_back(@score.motion.seen, 0)] + @open.items() }

pub fn Guesser.new(policy: Policy) -> Guesser {
  claim result.open.is_empty() and result.score.stats == Stats { lookahead: policy.max_guesses }
  claim identical(result.score, Score.new(policy))

  Guesser {
    open: Deque(),
    tip: Motion.new(policy.span),
    budget: Budget.new(policy),
    score: Score.new(policy),
  }
}

// What the stats will be once these samples have been judged.
pub fn Guesser.stats_after(self, samples: [Sample]) -> Stats {
  claim if @score.policy.max_guesses > 0 {
    tally_of(@score).after_all(samples).shows(result)
  } else {
    result == Stats { lookahead: 0 }
  }

  if samples.is_empty() { return @score.stats }
  var later = @score
  later.add(samples)
  later.stats
}

// Takes in the next real samples, and returns how many of them confirm open guesses. A wrong
// guess, however near, takes the later ones with it, even one that would have turned out right,
// since its work was built on a wrong one.
pub inline fn Guesser.judge(edit self, samples: [Sample]) -> Size {
  spec before = (old @open).items()
  claim result <= min(samples.size, before.size) and samples[..result] == before[..result]
  claim if result == samples.size {
    @open.items() == before[result..]
  } else {
    @open.is_empty() and before.get(result) != some(samples[result])
  }

  claim @score.follows(old @score, samples)

  // A sample that confirms an open guess is a hit, and one that squashes it is near or a miss.
  // These are the scores just after those samples, since the rest of a burst changes them again.
  spec was = tally_of(old @score)
  spec confirmed = was.after_all(samples[..result])
  spec squashed = was.after_all(samples[..min(result + 1, samples.size)])
  spec is_squash = result < min(samples.size, before.size)
  spec is_miss = is_squash and not is_near(was.policy, before[result], samples[result])
  claim confirmed.hits == was.hits + result and confirmed.misses == was.misses
  claim confirmed.near == was.near
  claim if is_squash {
    squashed.has_squashed(confirmed, before[result], samples[result])
  }

  // A second such miss in a row shortens the guessing, if it can be any shorter.
  spec is_repeat = is_miss and confirmed.last == :miss and confirmed.lookahead > 1
  claim if is_repeat { squashed.lookahead < confirmed.lookahead }

  // When samples come one at a time, that's what the score itself shows.
  claim if samples.size == 1 and is_squash {
    @score.last_verdict == if is_miss { :miss } else { :near }
  }

  claim if samples.size == 1 and is_repeat { @score.stats.lookahead < was.lookahead }

  @score.add(samples)
  var confirms = 0
  while confirms < samples.size and @open.pop_front() == some(samples[confirms]) { confirms += 1 }
  if confirms < samples.size {
    @open.clear()
    @tip.copy_from(@score.motion)
  }

  // Each guess that stays open still comes after the same samples, so it still follows from them.
  prove every index in 0..@open.size {
    @score.motion.seen + @open.items()[..index]
      == (old @score).motion.seen + before[..confirms + index]
  }

  proof hits_then_squash(was, before, samples, confirms)
  proof part_is_no_further((old self).path(), confirms, before.size + 1)
  @budget.recount(@score.policy, @score.motion.newest(), @open)
  confirms
}

// Drops the open guesses, so that the next sample confirms none. It's scored as it would have been.
pub fn Guesser.drop_guesses(edit self) {
  claim @open.is_empty() and identical(@score, old @score)

  @open.clear()
  @tip.copy_from(@score.motion)
  @budget = Budget.new(@score.policy)
}

// Whether fewer guesses are open than may be, and there's another to make that the policy allows.
pub spec fn Guesser.has_more(self) -> Bool {
  next = guess_after(@score.policy.span, @score.motion.seen + @open.items()) else return false
  @open.size < @score.stats.lookahead and @score.policy.allows(@path() + [next])
}

// Opens one more guess, unless enough are open, there's nothing to go on or it's beyond the reach
// or the swell. The caller has to send each guess that it gets.
pub fn Guesser.guess(edit self) -> Sample? {
  claim (result is not none) == (old self).has_more()
  claim if result is some(guess) {
    @open.items() == (old @open).items() + [guess] and @open.size <= @score.stats.lookahead
  } else {
    @open.items() == (old @open).items()
  }

  claim identical(@score, old @score)

  if @open.size >= @score.stats.lookahead { return none }
  next = try @tip.guess()
  if not @budget.spend(@tip.newest(), next) { return none }
  @open.push_back(next)
  @tip.add([next])
  next
}

// Whether the path from the newest real sample through the open guesses is within the reach and the
// swell.
pub spec fn is_within(policy: Policy, story: Story<SizedSample>) -> Bool {
  story.open_count() <= 0
    or (story.real_count > 0 and policy.allows(samples_of(story.items)[story.real_count - 1..]))
}

pub proof fn open_is_within(guesser: Guesser, story: Story<SizedSample>) {
  require 0 <= story.real_count <= story.items.size
  require samples_of(story.open()) == guesser.open.items()
  require guesser.score.policy.max_guesses == 0
    or samples_of(story.real()) == guesser.score.motion.seen

  claim is_within(guesser.score.policy, story)

  if story.open_count() > 0 {
    // The first guess was made from real samples, so the path has one to start from.
    prove guess_after(
      guesser.score.policy.span,
      guesser.score.motion.seen + guesser.open.items()[..0],
    ) == guesser.open.items()[0]
  }
}

pub proof fn part_is_within(policy: Policy, part: Story<SizedSample>, whole: Story<SizedSample>) {
  require part.is_part_of(whole) and is_within(policy, whole)

  claim is_within(policy, part)

  if part.open_count() > 0 {
    // A confirm takes a step off the path's start, and a guess that's held back takes one off its
    // end.
    start = whole.real_count - 1
    part_is_no_further(
      samples_of(whole.items)[start..],
      part.real_count - 1 - start,
      part.items.size - start,
    )
  }
}
