import ../tests/helpers/inputs { Gesture, lift, perform, touch }
import ../tests/plain
import ./motion { Span }

fn Guesser.new_guesses(edit self) -> List<Sample> {
  var guesses = List<Sample>()
  while @guess() is some(guess) { guesses.push(guess) }
  guesses
}

// Returns the lookahead after each sample.
fn Guesser.follow(edit self, xs: [Int]) -> List<Int> {
  xs.map(x => {
    _ = @judge([touch(x, 0)])
    _ = @new_guesses()
    Int(@score.stats.lookahead)
  })
}

fn guesses_after(samples: [Sample]) -> List<Sample> {
  var guesser = Guesser.new(Policy { max_guesses: 2 })
  _ = guesser.judge(samples)
  guesser.new_guesses()
}

test guesses_after {
  [touch(0, 9, 10), touch(3, 7, 15)]             => [touch(6, 5, 20), touch(9, 3, 25)]
  [touch(0, 0, 90), touch(0, 0, 50)]             => [touch(0, 0, 10), touch(0, 0, 1)]
  [touch(0, 0, 1), touch(0, 0, 65535)]           => [touch(0, 0, 65535), touch(0, 0, 65535)]
  [touch(0x7fff_fffd, 0), touch(0x7fff_fffe, 0)] => [touch(0x7fff_ffff, 0)]
  [touch(0, 0)]                                  => []
  [touch(0, 0), touch(1, 1), lift]               => []
  [touch(0, 0), lift, touch(1, 1)]               => []
}

test "a guess that's off by one in any part is squashed" {
  var guesser = Guesser.new(Policy { max_guesses: 4, tolerance: each(none, some(0), some(9)) })
  _ = guesser.follow([0, 10])
  expect guesser.judge([touch(20, 0)]) == 1
  near = each(touch(31, 0), touch(30, 1), touch(30, 0, 4001))
  expect guesser.judge([near]) == 0 and guesser.open.is_empty()
}

test "each span takes its rate from just that many steps, and a half goes away from zero" {
  span = each(1..=16)
  direction = each(1, -1)
  var guesser = Guesser.new(Policy { max_guesses: 1, span: u8(span) })
  _ = guesser.judge(List.filled_by(21, n => touch(direction * n * (n + 1) / 2, 0)))

  // The steps are 1 to 20 long, so the last few average 20.5 less half their number.
  expect guesser.new_guesses() == [touch(direction * (210 + 21 - (span + 1) / 2), 0)]
}

test "a right guess after a wrong one isn't confirmed" {
  var guesser = Guesser.new(Policy { max_guesses: 4 })
  _ = guesser.follow([0, 10])
  expect guesser.open[1] == touch(30, 0)
  expect guesser.judge([touch(21, 0)]) == 0
  expect guesser.judge([touch(30, 0)]) == 0
}

test "repeated misses shorten the guessing, and repeated hits bring it back" {
  var guesser = Guesser.new(Policy { max_guesses: 5 })
  _ = guesser.follow([0, 1])
  expect guesser.follow([4, 9, 16, 25]) == [5, 2, 1, 1]
  expect guesser.open.size == 1
  expect guesser.follow([34, 43, 52, 61, 70, 79]) == [1, 2, 3, 4, 5, 5]
  expect guesser.open.size == 5
  expect guesser.score.stats == Stats { hits: 6, misses: 4, lookahead: 5 }
}

test "a miss now and then shortens nothing" {
  var guesser = Guesser.new(Policy { max_guesses: 4 })
  expect guesser.follow([0, 1, 2, 4, 6, 9, 12]).all(lookahead => lookahead == 4)
  expect guesser.score.stats.misses == 2
}

test "guessing can be turned off" {
  var guesser = Guesser.new(Policy { max_guesses: 0 })
  _ = guesser.follow([0, 1, 2, 3])
  expect guesser.open.is_empty() and guesser.score.stats == Stats { lookahead: 0 }
}

test "in a burst, only the samples before the first miss are confirms" {
  var guesser = Guesser.new(Policy { max_guesses: 4 })
  _ = guesser.follow([0, 10])
  expect guesser.judge([20, 30, 41, 50].map(x => touch(x, 0))) == 2
  expect guesser.open.is_empty()
}

// The plain version, which opens every guess that it may after each sample.
type Eager {
  policy: Policy,
  stats: Stats,
  path: List<Sample> = [lift],  // The real samples, and then the guesses, even those held back.
  real_count: Size = 1,
  was_close: Bool? = none,
}

fn Eager.guesses(self) -> [Sample] { @path[@real_count..] }

fn Eager.open(self) -> [Sample] {
  var end = @path.size
  while @is_too_far(@path[@real_count - 1..end]) { end -= 1 }
  @path[@real_count..end]
}

fn Eager.is_too_far(self, path: [Sample]) -> Bool {
  (@policy.reach is some(reach) and plain.path_length(path) > reach)
    or (@policy.swell is some(swell) and plain.climb(path) > swell)
}

fn Eager.push(edit self, sample: Sample) {
  if @guesses().first() is some(guess) {
    is_close = guess == sample
      or (@policy.tolerance is some(tolerance)
        and sample.pressure > 0
        and plain.path_length([guess, sample]) <= tolerance)
    if guess == sample {
      @stats.hits += 1
    } else if is_close {
      @stats.near += 1
    } else {
      @stats.misses += 1
    }

    if replace(edit @was_close, is_close) == is_close {
      if is_close and @stats.lookahead < @policy.max_guesses { @stats.lookahead += 1 }
      if not is_close and @stats.lookahead > 1 { @stats.lookahead /= 2 }
    }
  }

  if @guesses().first() != some(sample) {
    @path.truncate(@real_count)
    @path.push(sample)
  }

  @real_count += 1
  while @guesses().size < @stats.lookahead {
    @path.push(plain.next_guess(@policy.span, @path) else return)
  }
}

fn expect_same_as_eager(policy: Policy, samples: [Sample], burst_sizes: [u8]) {
  var guesser = Guesser.new(policy), at = 0
  var eager = Eager { policy, stats: Stats { lookahead: policy.max_guesses } }
  for size in burst_sizes.map(n => Int(n % 40)) + [samples.size] {
    burst = samples[at..min(at + size, samples.size)]
    at += burst.size
    for sample in burst { eager.push(sample) }
    _ = guesser.judge(burst)
    _ = guesser.new_guesses()
    expect guesser.score.stats == eager.stats and guesser.open.into_list() == eager.open()
  }
}

test "bursts of a drawing are judged as they would be a sample at a time" (
  max_guesses: u8,
  tolerance: u8?,
  span: Span,
  reach: u8?,
  swell: u8?,
  gestures: List<Gesture>,
  burst_sizes: List<u8>,
) {
  for policy in [
    Policy { max_guesses },
    Policy { max_guesses, span, swell: swell.map(n => u16(n) * 16) },
    Policy {
      max_guesses,
      tolerance: tolerance.map(n => u16(n)),
      span,
      reach: reach.map(n => u16(n)),
      swell: swell.map(n => u16(n) * 16),
    },
  ] {
    expect_same_as_eager(policy, perform(gestures), burst_sizes)
  }
}

test "whatever came before, `span` repeats of a sample make every guess that sample" (
  policy: Policy,
  gestures: List<Gesture>,
  last: Sample,
) {
  var guesser = Guesser.new(policy)
  for sample in perform(gestures) + List.filled(1 + policy.span, last) {
    _ = guesser.judge([sample])
    _ = guesser.new_guesses()
  }

  count = if last.is_touching() { guesser.score.stats.lookahead } else { 0 }
  expect guesser.open.into_list() == List.filled(count, last)
}

test "one repeat fewer may not be enough" {
  span = each(1..=16)
  var guesser = Guesser.new(Policy { max_guesses: 1, span: u8(span) })
  _ = guesser.judge([touch(0, 0)].list() + List.filled(span, touch(100, 0)))
  expect guesser.new_guesses()[0].x > 100
}

// Values at the ends of their ranges make guesses that are off the tablet, or clamped.
type Edge = u8 where it < 4

test "so are bursts at the edges of the tablet" (
  policy: Policy,
  edges: List<(Edge, Edge, Edge)>,
  burst_sizes: List<u8>,
) {
  places = [-(1 << 31), -1, (1 << 31) - 2, (1 << 31) - 1]
  pressures = [0, 1, 40_000, 65535]
  samples = edges.map(((x, y, press)) => touch(places[x], places[y], pressures[press]))
  expect_same_as_eager(Policy { max_guesses: policy.max_guesses }, samples, burst_sizes)
  expect_same_as_eager(policy, samples, burst_sizes)
}
