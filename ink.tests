// Worked examples of the main calls. Each other topic has a file in tests/:
//
//     settings.tests    max_guesses, tolerance, span, reach and swell
//     resizing.tests    resize
//     closing.tests     close
//     stopping.tests    a stage that has stopped, and how an app recovers
//     keeping.tests     a pipeline that's lent to one block after another
//     schedules.tests   the whole screen, as each thread stalls in turn
//     threads.tests     locks and wake-ups, on five simulated threads
//     waiting.tests     timeouts, floods and busy tasks
//     polling.tests     loops that never wait
//     limits.tests      limits on a caller's time and memory
//
// They share the models in tests/plain.tests, and the helpers in tests/helpers/. The tests of a
// single part are beside its module, and the scripts in test/ run on real threads.

import ./tests/helpers/inputs { at, lift, straight_line, tiny, touch }
import ./tests/helpers/running { beside_stages, frame_after }
import ./tests/plain

test "ink runs ahead of the pen, and is taken back when the pen turns" {
  line = straight_line(7)
  straight = plain.marks(Brush {}, line)
  turned = plain.marks(Brush {}, line[..3] + List.filled_by(5, n => touch(20, n * 10 + 10)))
  most = u32.max_value()
  settings = each(
    Settings {},
    Settings { guess_slots: 1 },
    Settings { reserved_slots: most, guess_slots: most },
  )
  with Ink = new(settings) {
    beside_stages(() => {
      expect frame_after(line[..2]) == Frame { permanent: straight[..2], temporary: straight[2..6] }
      expect frame_after([line[2]]) == Frame { permanent: [straight[2]], temporary: straight[3..] }
      expect frame_after([touch(20, 10)])
        == Frame { permanent: [turned[3]], temporary: turned[4..] }
      expect stats() == Stats { hits: 1, misses: 1, lookahead: 4 }
      expect frame_after([lift]).temporary == []
    })
  }
}

test "a receive that finds nothing new keeps the ink ahead of the pen, and repeats no other" {
  with Ink = new() {
    beside_stages(() => {
      var frame = frame_after([touch(0, 0), touch(10, 0)])
      ahead = frame.temporary
      expect frame.permanent.size == 2 and ahead.size == 4
      expect receive(edit frame, each(0s, 1s))
      expect frame == Frame { temporary: ahead }
    })
  }
}

test "a push says why it was refused" {
  with Ink = new(tiny) {
    push(lift)
    expect push(lift) fails :full
    expect push(lift, 1s) fails :full
    expect tasks.limit_waits(1s, () => push(lift, forever)) fails :timed_out
    _ = tasks.all(close, () => { expect push(lift, forever) fails :closed })
  }
}

fn only_reading(get: readonly fn() -> Stats) -> Stats { get() }

test "the stats are up to date after each push, and can be read where nothing may be changed" {
  with Ink = new(Settings { reserved_slots: 1000 }) {
    for n in 0..600 {
      push(touch(n, 0))
      expect only_reading(stats) == Stats { hits: max(n - 1, 0), lookahead: 4 }
    }
  }
}

test "a stage can't be started twice" {
  with Ink = new() {
    close()
    work(:smoothing)
    expect work(:smoothing) fails AlreadyStarted {}
  }
}

fn failure_text<E: Shown>(call: fn() fails E) -> Text {
  call() catch failure { return "{failure}" }
  panic("the call succeeded")
}

test "each failure says what's wrong" {
  with Ink = new(Settings { reserved_slots: 1 }) {
    push(at(0))
    expect failure_text(() => push(at(10)))
      == "the ink pipeline is full: receive marks more often, or raise reserved_slots"
    close()
    expect failure_text(() => push(at(10))) == "the ink pipeline has been closed"
    work(:smoothing)
    expect failure_text(() => work(:smoothing))
      == "this stage of the ink pipeline has already been started"
  }
}

test "repeated misses shorten the guessing, and hits in the next stroke lengthen it" {
  with Ink = new() {
    beside_stages(() => {
      for sample in [0, 1, 4, 9, 16].map(at) + [lift] { _ = frame_after([sample]) }
      expect stats() == Stats { misses: 4, lookahead: 1 }
      expect [500, 510, 520, 530].map(x => frame_after([at(x)]).temporary.size) == [0, 1, 1, 2]
      expect stats() == Stats { hits: 2, near: 0, misses: 4, lookahead: 2 }
    })
  }
}

// This lets tests/helpers/rig.tests take the stages' real turns, which are private to ink.stet.
pub type Workers { smoothing: Worker<Smoother>, width: Worker<Widener>, stamping: Worker<Stamper> }

pub fn Workers.new(brush: Brush) -> Workers {
  Workers {
    smoothing: Worker(brushes.smoother(brush)),
    width: Worker(brushes.widener(brush)),
    stamping: Worker(brushes.stamper(brush)),
  }
}

pub fn Workers.take_turn(edit self, stage: Stage) {
  _ = match stage {
    :smoothing => smoothing_turn(edit @smoothing)
    :width => width_turn(edit @width)
    :stamping => stamping_turn(edit @stamping)
  }
}
