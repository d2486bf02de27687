// Worked examples of the settings for guessing. test/trembling.stet has one on real threads.

import ink { Frame, Ink, Mark, Sample, Settings, Stats }
import ./helpers/inputs { touch }
import ./helpers/running { beside_stages, dabs_of, frame_after, last_x_and_radius }
import ./plain

// Lets the stages settle after each push, and returns the last temporary marks and the stats.
fn draw(settings: Settings, samples: [Sample]) -> (List<Mark>, Stats) {
  var frame = Frame {}, marks = List<Mark>()
  with Ink = ink.new(settings) {
    beside_stages(
      () => for sample in samples {
        frame = frame_after([sample])
        marks.extend(frame.permanent)
      }
    )

    expect marks == plain.marks(settings.brush, samples)
    (frame.temporary, ink.stats())
  }
}

fn stats_after(settings: Settings, samples: [Sample]) -> Stats { draw(settings, samples).1 }

fn expect_guesses(settings: Settings, samples: [Sample], guesses: [Sample]) {
  expect draw(settings, samples).0 == plain.marks(settings.brush, samples + guesses)[samples.size..]
}

// Samples at the usual pressure.
fn through(places: [(Int, Int)]) -> List<Sample> { places.map(((x, y)) => touch(x, y)) }

test "a sample within the tolerance is near, and new guesses start from it" {
  line = through([(0, 0), (10, 0), (21, 0), (31, 1)]) + [touch(41, 2, 4500), touch(51, 3, 5000)]
  (loose, strict) = (Settings { tolerance: 2 }, Settings { tolerance: 0 })
  expect_guesses(loose, line[..3], through([(32, 0), (43, 0), (54, 0), (65, 0)]))
  expect stats_after(loose, line) == Stats { hits: 1, near: 3, misses: 0, lookahead: 4 }
  expect stats_after(strict, line) == Stats { hits: 1, near: 1, misses: 2, lookahead: 3 }
  expect stats_after(Settings {}, line) == Stats { hits: 1, near: 0, misses: 3, lookahead: 1 }
}

test "a near sample counts as a hit for the lookahead" {
  line = through([(0, 0), (10, 0), (22, 1), (32, 1), (44, 2)])
    + through([(57, 3), (70, 4), (82, 5), (97, 6), (112, 8)])
  settings = Settings { max_guesses: 8, tolerance: 2 }
  expect List.filled_by(8, n => stats_after(settings, line[..n + 3])) == [
    Stats { hits: 0, near: 0, misses: 1, lookahead: 8 },
    Stats { hits: 0, near: 0, misses: 2, lookahead: 4 },
    Stats { hits: 0, near: 0, misses: 3, lookahead: 2 },
    Stats { hits: 0, near: 1, misses: 3, lookahead: 2 },
    Stats { hits: 1, near: 1, misses: 3, lookahead: 3 },
    Stats { hits: 1, near: 2, misses: 3, lookahead: 4 },
    Stats { hits: 1, near: 2, misses: 4, lookahead: 4 },
    Stats { hits: 1, near: 3, misses: 4, lookahead: 4 },
  ]
}

test "the far side of the tablet isn't near" {
  line = through([(2147483627, 0), (2147483637, 0), (-2147483648, 0)])
  settings = Settings { tolerance: 65_535 }
  expect stats_after(settings, line) == Stats { misses: 1, lookahead: 4 }
  expect_guesses(settings, line, [])
}

test "a guess carries on at the average rate of the span, counting the open guesses" {
  settings = Settings { span: 4, tolerance: 5 }
  var line: List<Sample> = [touch(0, 0, 4000), touch(10, -1, 4010), touch(21, -1, 3995)]
  early = [touch(32, -2, 3992), touch(43, -3, 3989), touch(54, -4, 3986), touch(65, -5, 3980)]
  expect_guesses(settings, line, early)

  line.extend([touch(29, -2, 4005), touch(42, -2, 4002)])
  late = [touch(53, -3, 4003), touch(64, -4, 4001), touch(75, -5, 4003), touch(87, -6, 4002)]
  expect_guesses(settings, line, late)

  line.push(late[0])
  expect_guesses(settings, line, late[1..] + [touch(98, -7, 4002)])
  expect stats_after(settings, line) == Stats { hits: 1, near: 3, misses: 0, lookahead: 4 }
}

test "a lift is never near, and no sample from before it goes into a guess" {
  settings = Settings { span: 4, tolerance: 65_535 }
  first = through([(0, 0), (10, 0), (20, 0)]) + [touch(30, 0, 0)]
  expect stats_after(settings, first).misses == 1
  expect_guesses(settings, first, [])
  expect_guesses(settings, first + [touch(500, 500)], [])

  both = first + through([(500, 500), (500, 507)])
  expect_guesses(settings, both, through([(500, 514), (500, 521), (500, 528), (500, 535)]))
  expect stats_after(settings, both) == Stats { hits: 1, near: 0, misses: 1, lookahead: 4 }
}

test "a span's guesses end at the edge of the tablet, and keep some pressure" {
  settings = Settings { span: 2 }
  line = [touch(-2147483648, 0, 9000), touch(0, 0, 5000), touch(0, 0, 1000)]
  expect_guesses(settings, line[..2], [])
  expect_guesses(settings, line, [touch(1073741824, 0, 1), touch(1610612736, 0, 1)])
  expect stats_after(settings, line) == Stats { lookahead: 4 }
}

test "reach holds guesses back until confirmations make room, and changes no stats" {
  (reach, count) = each((45, 3), (44, 2), (14, 0))
  settings = Settings { reach: u16(reach) }
  line = through([(0, 0), (10, 5), (20, 10), (30, 15), (40, 20), (50, 25)])
  expect_guesses(settings, line[..2], line[2..2 + count])
  expect_guesses(settings, line[..3], line[3..3 + count])
  expect stats_after(settings, line[..3]) == Stats { hits: 1, near: 0, misses: 0, lookahead: 4 }
}

test "reach limits the length of the path, even where that doubles back" {
  line = through([(0, 0), (40, 0), (20, 0)])
  guesses = through([(30, 0), (25, 0), (28, 0), (27, 0)])
  expect_guesses(Settings { span: 2 }, line, guesses)
  expect_guesses(Settings { span: 2, reach: 18 }, line, guesses[..3])
  expect_guesses(Settings { span: 2, reach: 17 }, line, guesses[..2])
}

test "a reach of 0 still lets a pen that stays in one place be guessed" {
  guesses = List.filled_by(4, n => touch(5, 5, 300 + 100 * n))
  expect_guesses(Settings { reach: 0 }, [touch(5, 5, 100), touch(5, 5, 200)], guesses)
}

// README.md's settings for tablets with 1,000 and 240 samples a second.
const fast_tablet = Settings { max_guesses: 21, tolerance: 8, span: 8, reach: 500, swell: 500 }
const slow_tablet = Settings { max_guesses: 6, tolerance: 12, span: 2, reach: 600, swell: 500 }

const landing: List<Sample> = [
  touch(0, 0, 100),
  touch(1, 0, 600),
  touch(2, 0, 900),
  touch(3, 0, 1000),
  touch(4, 0, 1000),
]

test "a light landing flashes no blot" {
  temporary = draw(fast_tablet, landing[..each(1..=landing.size)]).0
  for dab in dabs_of(temporary) { expect dab.radius <= 7.5 }
}

test "swell holds back the guesses that would climb too far, and changes no stats" {
  expect_guesses(fast_tablet, landing[..2], [touch(2, 0, 1100)])
  expect_guesses(fast_tablet, landing[..3], [touch(3, 0, 1300)])
  expect_guesses(fast_tablet, landing[..4], [touch(4, 0, 1300)])
  expect_guesses(fast_tablet, landing, [touch(5, 0, 1225), touch(6, 0, 1450)])

  tighter = Settings { ..fast_tablet, swell: 499 }
  expect_guesses(tighter, landing[..2], [])

  unlimited = Settings { ..fast_tablet, swell: none }
  for count in 2..=landing.size { expect draw(unlimited, landing[..count]).0.size == 21 }
  for settings in [fast_tablet, tighter, unlimited] {
    expect stats_after(settings, landing) == Stats { hits: 0, near: 3, misses: 0, lookahead: 21 }
  }
}

test "the climb adds up every rise, and a guess has to fit both the swell and the reach" {
  line = [touch(0, 0, 1000), touch(10, 0, 1400), touch(20, 0, 1200)]
  guesses = [touch(30, 0, 1300), touch(40, 0, 1250), touch(50, 0, 1275), touch(60, 0, 1262)]
  expect_guesses(Settings { span: 2, swell: 125 }, line, guesses)
  expect_guesses(Settings { span: 2, swell: 124 }, line, guesses[..2])
  expect_guesses(Settings { span: 2, swell: 99 }, line, [])
  expect_guesses(Settings { span: 2, swell: 125, reach: 35 }, line, guesses[..3])

  // A confirmation takes the first rise off the climb.
  later = guesses[1..] + [touch(70, 0, 1268)]
  expect_guesses(Settings { span: 2, swell: 124 }, line[..] + guesses[..1], later)
  expect stats_after(Settings { span: 2, swell: 124 }, line[..] + guesses[..1]).hits == 1
}

test "a resize gives the guesses all of their swell again" {
  with Ink = ink.new(Settings { swell: 250 }) {
    beside_stages(() => {
      _ = frame_after([touch(0, 0, 1000)])
      before = frame_after([touch(10, 0, 1100)]).temporary
      expect before.size == 2 and last_x_and_radius(before) == ("18.30", "8.04")
      ink.resize(8, 128)
      after = frame_after([touch(20, 0, 1200)]).temporary
      expect after.size == 2 and last_x_and_radius(after) == ("27.26", "12.62")
      expect ink.stats() == Stats { hits: 1, lookahead: 4 }
    })
  }
}

test "a swell of 0 still lets a falling pressure be guessed" {
  guesses = [touch(20, 0, 2000), touch(30, 0, 1000), touch(40, 0, 1), touch(50, 0, 1)]
  expect_guesses(Settings { swell: 0 }, [touch(0, 0, 4000), touch(10, 0, 3000)], guesses)
}

test "a pen that stops and repeats its last sample `span` times gets its ink back" {
  (settings, step, end) = each((fast_tablet, 8, 240), (slow_tablet, 80, 800))
  last = touch(end, 0)
  line = List.filled_by(end / step + 1, n => touch(n * step, 0)) + List.filled(settings.span, last)
  (temporary, stats) = draw(settings, line)
  expect_guesses(settings, line, List.filled(stats.lookahead, last))
  for dab in dabs_of(temporary) { expect dab.x <= F64(end) }
}
