// Guesses the pen's next samples, and judges the guesses as the real ones arrive.

import ../sample { Sample }
import ./motion { Motion }
import ./score { Score, Stats }

pub type Guesser {
  open: Deque<Sample>,  // Oldest first.

  // The two newest samples, counting the open guesses. The next guess carries on from these.
  tip: Motion = Motion {},
  score: Score,
}
  claim @open.size <= @score.max_guesses

pub fn Guesser.new(max_guesses: u8) -> Guesser {
  Guesser { open: Deque(), score: Score.new(max_guesses) }
}

// What the stats will be once these samples have been judged.
pub fn Guesser.stats_after(self, samples: [Sample]) -> Stats {
  var later = @score
  later.add(samples)
  later.stats
}

// Takes in the next real samples, and returns how many of them confirm open guesses. A miss
// squashes the later guesses too, even one that would have turned out right, since its work was
// built on a wrong one.
pub fn Guesser.judge(edit self, samples: [Sample]) -> Size {
  spec before = (old @open).items()
  claim result <= min(samples.size, before.size) and samples[..result] == before[..result]
  claim if result == samples.size {
    @open.items() == before[result..]
  } else {
    @open.is_empty() and before.get(result) != some(samples[result])
  }

  claim @score.follows(old @score, samples)

  @score.add(samples)
  var confirms = 0
  while confirms < samples.size and @open.pop_front() == some(samples[confirms]) { confirms += 1 }
  if confirms < samples.size {
    @open.clear()
    @tip = @score.motion
  }

  confirms
}

// Opens one more guess, unless enough are open or there's nothing to go on. The caller has to send
// each guess that it gets.
pub fn Guesser.guess(edit self) -> Sample? {
  claim if result is some(guess) {
    @open.items() == (old @open).items() + [guess] and @open.size <= @score.stats.lookahead
  } else {
    @open.items() == (old @open).items()
  }

  claim identical(@score, old @score)

  if @open.size >= @score.stats.lookahead { return none }
  next = try @tip.extrapolate()
  @open.push_back(next)
  @tip = @tip.then(next)
  next
}
