// Guessing changes no permanent mark, holds up no real sample and keeps to its limits, in generated
// orders of the threads' turns.

import ink { Brush, Ink, Sample, Settings, Span, Stats }
import random
import ./helpers/inputs { FewSlots, Gestures, Steps, perform }
import ./helpers/rig as rigs { Rig, Turn, round }
import ./plain

// The rig redraws the whole script at each frame, so its time grows with the square of the length.
type Script = List<Sample> where it.size <= 128

// This comes before one turn in every 256. There are few widths, so that some resizes undo others.
data Resize { turn: u8, light: FewWidths, heavy: FewWidths }
type FewWidths = u8 where 1 <= it <= 2

// How many samples had been accepted and drawn after each turn, and the stats at the end.
data Outcome { progress: List<(Int, Int)>, stats: Stats }

// Repeats the turns until the script has been drawn, adding a fair round each time.
fn play_out(settings: Settings, script: [Sample], turns: [Turn], resizes: [Resize]) -> Outcome {
  var rig = Rig.new(settings, script), progress = List<(Int, Int)>()
  with Ink = ink.new(settings) {
    while rig.marks.size < script.size {
      drawn = rig.marks.size
      for turn in turns + round {
        for due in resizes.filter(next => next.turn == progress.size % 256) {
          rig.resize(due.light, due.heavy)
        }

        rig.play(turn)
        progress.push((rig.pushed, rig.marks.size))
      }

      expect rig.marks.size > drawn
    }

    expect rig.marks == plain.marks_of(settings.brush, rig.calls)
    Outcome { progress, stats: ink.stats() }
  }
}

// Guessing changes no permanent mark, and doesn't hold up a real sample for even one turn.
fn expect_harmless(settings: Settings, script: [Sample], turns: [Turn], resizes: [Resize] = []) {
  unguessed = Settings { ..settings, max_guesses: 0 }
  outcome = play_out(settings, script, turns, resizes)
  expect outcome.progress == play_out(unguessed, script, turns, resizes).progress

  // Nor does a resize hold one up, or change the stats.
  if not resizes.is_empty() { expect outcome == play_out(settings, script, turns, []) }
}

test "guessing is harmless with small queues" (
  gestures: Gestures,
  turns: List<Turn>,
  guesses: Steps,
  reserved: FewSlots,
  spare: FewSlots,
) {
  settings = Settings { max_guesses: guesses, reserved_slots: reserved, guess_slots: spare }
  expect_harmless(settings, perform(gestures), turns)
}

test "guessing is harmless, and stays within reach, with any tolerance and span" (
  gestures: Gestures,
  turns: List<Turn>,
  guesses: Steps,
  reserved: FewSlots,
  spare: FewSlots,
  tolerance: u16?,
  span: Span,
  reach: u8,
) {
  queues = Settings { reserved_slots: reserved, guess_slots: spare }
  settings = Settings { ..queues, max_guesses: guesses, tolerance, span, reach: u16(reach) }
  expect_harmless(settings, perform(gestures), turns)
}

// A gesture changes the pressure in steps of 16, by up to about 2,000.
test "guessing is harmless, and climbs no more than the swell" (
  gestures: Gestures,
  turns: List<Turn>,
  guesses: Steps,
  reserved: FewSlots,
  spare: FewSlots,
  span: Span,
  reach: u16?,
  swell: u8,
) {
  queues = Settings { reserved_slots: reserved, guess_slots: spare }
  settings = Settings { ..queues, max_guesses: guesses, span, reach, swell: u16(swell) * 16 }
  expect_harmless(settings, perform(gestures), turns)
}

test "guessing is harmless with resizes between any two turns" (
  gestures: Gestures,
  turns: List<Turn>,
  resizes: List<Resize>,
  guesses: Steps,
  reserved: FewSlots,
  spare: FewSlots,
  span: Span,
  reach: u16?,
  swell: u16?,
) {
  queues = Settings { reserved_slots: reserved, guess_slots: spare }
  settings = Settings { ..queues, max_guesses: guesses, span, reach, swell }
  expect_harmless(settings, perform(gestures), turns, resizes)
}

test "guessing is harmless with any brush and any samples" (
  brush: Brush,
  script: Script,
  max_guesses: u8,
  turns: List<Turn>,
) {
  expect_harmless(Settings { brush, max_guesses }, script, turns)
}

test "guessing is harmless in a long drawing where each thread has long stalls" (seed: u32) {
  set_time_limit(120s)
  var rng = random.new(seed)
  script = perform(List.filled_by(60, _ => match rng.below(8) {
    0 => :hop
    1 | 2 => :steer(i8(rng.below(21) - 10), i8(rng.below(21) - 10))
    else => :coast(8)
  }))

  var turns = List<Turn>()
  for stalled in round {
    others = round.filter(turn => turn != stalled)
    for _ in 0..rng.below(100) { turns.push(others[rng.below(others.size)]) }
  }

  settings = Settings { max_guesses: 8, reserved_slots: 5, guess_slots: 3 }
  expect_harmless(settings, script, turns)
  expect_harmless(Settings { ..settings, tolerance: 6, span: 3, reach: 40 }, script, turns)

  resizes =
    List.filled_by(12, n => Resize { turn: u8(rng.below(256)), light: 1, heavy: u8(1 + n % 2) })
  expect_harmless(settings, script, turns, resizes)
}
