// Worked examples of the settings for guessing, in which the stages settle after each push.

import ink { Frame, Ink, Mark, Sample, Settings, Stage, Stats }
import tasks
import ./plain { touch }

// Returns the temporary marks and the stats once the samples have been drawn.
fn draw(settings: Settings, samples: [Sample]) -> (List<Mark>, Stats) {
  with Ink = ink.new(settings) {
    (temporary, _) = tasks.all(
      () => {
        var frame = Frame {}, marks = List<Mark>()
        for sample in samples {
          ink.push(sample)
          _ = tasks.sleep(1s)
          expect ink.receive(edit frame)
          marks.extend(frame.permanent)
        }

        ink.close()
        expect marks == plain.marks(settings.brush, samples)
        frame.temporary
      },
      () => tasks.each_index(3, n => ink.work(Stage.all[n])),
    )

    (temporary, ink.stats())
  }
}

fn stats_after(settings: Settings, samples: [Sample]) -> Stats { draw(settings, samples).1 }

fn expect_guesses(settings: Settings, samples: [Sample], guesses: [Sample]) {
  expect draw(settings, samples).0 == plain.marks(settings.brush, samples + guesses)[samples.size..]
}

// Samples at the usual pressure.
fn through(places: [(Int, Int)]) -> List<Sample> { places.map(((x, y)) => touch(x, y)) }

test "a sample within the tolerance is near, and new guesses start from it" {
  line = through([(0, 0), (10, 0), (21, 0), (31, 1)]) + [touch(41, 2, 4500), touch(51, 3, 5000)]
  (loose, strict) = (Settings { tolerance: 2 }, Settings { tolerance: 0 })
  expect_guesses(loose, line[..3], through([(32, 0), (43, 0), (54, 0), (65, 0)]))
  expect stats_after(loose, line) == Stats { hits: 1, near: 3, misses: 0, lookahead: 4 }
  expect stats_after(strict, line) == Stats { hits: 1, near: 1, misses: 2, lookahead: 3 }
  expect stats_after(Settings {}, line) == Stats { hits: 1, near: 0, misses: 3, lookahead: 1 }
}

test "a near sample counts as a hit for the lookahead" {
  line = through([(0, 0), (10, 0), (22, 1), (32, 1), (44, 2)])
    + through([(57, 3), (70, 4), (82, 5), (97, 6), (112, 8)])
  settings = Settings { max_guesses: 8, tolerance: 2 }
  expect List.filled_by(8, n => stats_after(settings, line[..n + 3])) == [
    Stats { hits: 0, near: 0, misses: 1, lookahead: 8 },
    Stats { hits: 0, near: 0, misses: 2, lookahead: 4 },
    Stats { hits: 0, near: 0, misses: 3, lookahead: 2 },
    Stats { hits: 0, near: 1, misses: 3, lookahead: 2 },
    Stats { hits: 1, near: 1, misses: 3, lookahead: 3 },
    Stats { hits: 1, near: 2, misses: 3, lookahead: 4 },
    Stats { hits: 1, near: 2, misses: 4, lookahead: 4 },
    Stats { hits: 1, near: 3, misses: 4, lookahead: 4 },
  ]
}

test "the far side of the tablet isn't near" {
  line = through([(2147483627, 0), (2147483637, 0), (-2147483648, 0)])
  settings = Settings { tolerance: 65_535 }
  expect stats_after(settings, line) == Stats { misses: 1, lookahead: 4 }
  expect_guesses(settings, line, [])
}
