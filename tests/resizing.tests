// Which samples a `resize` applies to, and how. test/resizing.stet checks it on real threads.

import cores
import ink { Brush, Frame, Ink, Mark, Settings, Stage, StageStopped, Stats }
import sim
import tasks { CancelReason }
import ./helpers/inputs { at, lift, tiny, touch }
import ./helpers/running {
  beside_stages, dabs_of, frame_after, marks_left_by, receive_all, run_stages, settle,
}
import ./plain

// Each test that calls this runs twice. The stages either keep up with the pen, and have guesses
// open at each resize, or take nothing until the close.
fn draw(calls: [plain.Call]) -> (List<Mark>, Stats) {
  keeps_up = each(true, false)
  with Ink = ink.new() {
    if not keeps_up {
      make_calls(calls, () => {})
    }

    marks = marks_left_by(() => if keeps_up { make_calls(calls, settle) })
    (marks, ink.stats())
  }
}

fn make_calls(calls: [plain.Call], pause: fn()) {
  for call in calls {
    match call {
      :push(sample) => ink.push(sample)
      :resize(light, heavy) => ink.resize(light, heavy)
    }

    pause()
  }
}

fn rounded(number: F64) -> F64 { (number * 100.0).round() / 100.0 }

fn radii(marks: [Mark]) -> List<List<F64>> {
  marks.map(mark => dabs_of([mark]).map(dab => rounded(dab.radius)))
}

test "a stroke that starts after a resize lands at its new width" {
  first: List<plain.Call> = [:push(at(0)), :push(lift)]
  (marks, _) =
    draw(first + [:resize(20, 100), :push(at(500)), :push(lift), :push(touch(900, 0, 4000))])
  expect radii(marks) == [[32.0], [], [50.0], [], [29.53]]
}

test "a stroke that's under way goes halfway to its new width with each sample" {
  rest = [100, 210, 300].map(x => plain.Call.push(at(x)))
  (marks, stats) = draw([plain.Call.push(at(0)), :resize(8, 128)] + rest)
  expect radii(marks[..1]) == [[32.0]] and marks[1..].map(mark => mark.dab_count) == [4, 4, 4]
  expect marks[1..].map(mark => (rounded(mark.dab(3).x), rounded(mark.dab(3).radius)))
    == [(43.11, 45.8), (117.29, 54.73), (206.3, 59.59)]
  expect stats == Stats { hits: 0, near: 0, misses: 2, lookahead: 2 }
  expect draw([plain.Call.push(at(0))] + rest).1 == stats
}

test "a lift has the new widths too" {
  (marks, _) = draw([:push(at(0)), :resize(8, 128), :push(lift)])
  expect radii(marks) == [[32.0], [38.4, 44.8]]
  expect dabs_of([marks[1]]).all(dab => dab.x == 0.0 and dab.y == 0.0)
}

test "the last resize counts, even before the stages start, and makes no mark" {
  with Ink = ink.new() {
    ink.resize(1, 1)
    ink.resize(200, 10)
    marks = marks_left_by(() => {
      var frame = Frame {}
      expect ink.receive(edit frame, 1s)
      expect frame == Frame {}
      ink.push(touch(0, 0, 4000))
    })

    expect radii(marks) == [[53.61]]
  }
}

test "a resize can choose the largest widths" {
  expect radii(draw([:resize(65_535, 65_535), :push(touch(0, 0, 4000))]).0) == [[32_767.5]]
}

test "a resize takes no room and waits for none, and applies to a push that's waiting" {
  sim.set_max_delay(0ms)
  with Ink = ink.new(Settings { reserved_slots: 2 }) {
    ink.push(at(0))
    for _ in 0..1000 { ink.resize(8, 64) }
    ink.push(lift)
    (_, marks) = tasks.all(
      () => {
        ink.push(at(500), forever)
        ink.close()
      },
      () => {
        settle()
        start = Clock.monotonic()
        ink.resize(8, 100)
        expect Clock.monotonic() == start
        tasks.all(receive_all, run_stages).0
      },
    )

    expect radii(marks) == [[32.0], [], [50.0]]
  }
}

test "a resize after a close does nothing" {
  with Ink = ink.new() {
    ink.push(at(0))
    ink.close()
    ink.resize(8, 128)
    expect radii(marks_left_by(() => {})) == [[32.0]]
  }
}

test "a resize after a stop does nothing, and push still reports the stop" {
  with Ink = ink.new() {
    expect tasks.limit_waits(1s, () => ink.work(:width)) fails CancelReason.timed_out
    ink.resize(8, 128)
    expect ink.push(at(0)) fails StageStopped { stage: :width }
  }
}

test "a right guess at the old widths is drawn again at the new ones, and is still a hit" {
  line = List.filled_by(7, n => plain.Call.push(at(n * 100)))
  before = plain.marks_of(Brush {}, line)
  after = plain.marks_of(Brush {}, line[..2] + [:resize(8, 128)] + line[2..])
  with Ink = ink.new() {
    beside_stages(() => {
      make_calls(line[..2], settle)
      expect frame_after([]) == Frame { permanent: before[..2], temporary: before[2..6] }
      ink.resize(8, 128)
      expect frame_after([]) == Frame { temporary: before[2..6] }
      expect frame_after([at(200)]) == Frame { permanent: [after[2]], temporary: after[3..] }
      expect after[2] != before[2] and ink.stats() == Stats { hits: 1, lookahead: 4 }
    })
  }
}

test "a resize from another thread applies from some sample that was pushed about then" {
  line = plain.pushes(List.filled_by(8, n => touch(n * 100, 0)))
  drawings = List.filled_by(line.size + 1, count => {
    plain.marks_of(Brush {}, line[..count] + [:resize(8, 128)] + line[count..])
  })

  with Ink = ink.new(each(tiny, Settings {})), Progress = Counts {} {
    simulate(only: [], () => cores.each(6, core => match core {
      0 => {
        marks = receive_all()
        counts = Progress.all()

        // One push may have been accepted, and not yet counted.
        expect drawings[counts.before_resize..min(counts.after_resize + 2, drawings.size)].has(
          marks
        )
      }
      1 => {
        for n in 0..line.size {
          _ = tasks.sleep(1ms * Sim.below(2))
          ink.push(touch(n * 100, 0), forever)
          Progress.note_push()
        }

        settle()
        ink.close()
      }
      2 => {
        _ = tasks.sleep(1ms * Sim.below(5))
        before = Progress.all().pushes
        ink.resize(8, 128)
        Progress.note_resize(before)
      }
      else => ink.work(Stage.all[core - 3])
    }))
  }
}

// How many pushes have returned, and how many had just before and after the resize.
locked port Progress = Counts { note_push, note_resize, all }
type Counts { pushes: Size = 0, before_resize: Size = 0, after_resize: Size = 0 }

fn Counts.note_push(edit self) { @pushes += 1 }

fn Counts.note_resize(edit self, before: Size) {
  (@before_resize, @after_resize) = (before, @pushes)
}

fn Counts.all(self) -> Counts { self }
