import ../tests/plain { lift, touch }

fn Guesser.new_guesses(edit self) -> List<Sample> {
  var guesses = List<Sample>()
  while @guess() is some(guess) { guesses.push(guess) }
  guesses
}

// Returns the lookahead after each sample.
fn Guesser.follow(edit self, xs: [Int]) -> List<Int> {
  xs.map(x => {
    _ = @judge(touch(x, 0))
    _ = @new_guesses()
    Int(@stats.lookahead)
  })
}

fn guesses_after(samples: [Sample]) -> List<Sample> {
  var guesser = Guesser.new(2)
  for sample in samples { _ = guesser.judge(sample) }
  guesser.new_guesses()
}

test guesses_after {
  [touch(0, 9, 10), touch(3, 7, 15)]             => [touch(6, 5, 20), touch(9, 3, 25)]
  [touch(0, 0, 90), touch(0, 0, 50)]             => [touch(0, 0, 10), touch(0, 0, 1)]
  [touch(0, 0, 1), touch(0, 0, 65535)]           => [touch(0, 0, 65535), touch(0, 0, 65535)]
  [touch(0x7fff_fffd, 0), touch(0x7fff_fffe, 0)] => [touch(0x7fff_ffff, 0)]
  [touch(0, 0)]                                  => []
  [touch(0, 0), touch(1, 1), lift]               => []
  [touch(0, 0), lift, touch(1, 1)]               => []
}

test "a guess that's off by one in any part is squashed" {
  var guesser = Guesser.new(4)
  _ = guesser.follow([0, 10])
  expect guesser.judge(touch(20, 0))
  near = each(touch(31, 0), touch(30, 1), touch(30, 0, 4001))
  expect not guesser.judge(near)
}

test "a right guess after a wrong one isn't confirmed" {
  var guesser = Guesser.new(4)
  _ = guesser.follow([0, 10])
  expect guesser.open[1] == touch(30, 0)
  expect not guesser.judge(touch(21, 0))
  expect not guesser.judge(touch(30, 0))
}

test "repeated misses shorten the guessing, and repeated hits bring it back" {
  var guesser = Guesser.new(5)
  _ = guesser.follow([0, 1])
  expect guesser.follow([4, 9, 16, 25]) == [5, 2, 1, 1]
  expect guesser.open.size == 1
  expect guesser.follow([34, 43, 52, 61, 70, 79]) == [1, 2, 3, 4, 5, 5]
  expect guesser.open.size == 5
  expect guesser.stats == Stats { hits: 6, misses: 4, lookahead: 5 }
}

test "a miss now and then shortens nothing" {
  var guesser = Guesser.new(4)
  expect guesser.follow([0, 1, 2, 4, 6, 9, 12]).all(lookahead => lookahead == 4)
  expect guesser.stats.misses == 2
}

test "guessing can be turned off" {
  var guesser = Guesser.new(0)
  _ = guesser.follow([0, 1, 2, 3])
  expect guesser.open.is_empty() and guesser.stats == Stats { lookahead: 0 }
}
