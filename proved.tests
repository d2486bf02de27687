// A model that got stuck would keep every claim, so these check that it always comes to an end.

import ./tests/helpers/inputs { FewSlots, Gestures, Steps, perform, touch }
import ./tests/plain

type Thread = pen | smoothing | width | stamping | app

test "the model finishes its drawing, whatever the order of its locked calls" (
  gestures: Gestures,
  order: List<Thread>,
  guesses: Steps,
  reserved: FewSlots,
  spare: FewSlots,
) {
  script = perform(gestures)
  var system =
    System.new(Settings { max_guesses: guesses, reserved_slots: reserved, guess_slots: spare })
  var frame = Frame {}, marks = List<Mark>(), pushed = 0, is_open = true
  while is_open {
    for thread in order + Thread.all {
      match thread {
        :pen => if pushed == script.size {
          system.close()
        } else if system.push(script[pushed]) {
          pushed += 1
        }
        :smoothing => system.step_smoothing()
        :width => system.step_width()
        :stamping => system.step_stamping()
        :app => {
          is_open = system.receive(edit frame)
          marks.extend(frame.permanent)
        }
      }
    }
  }

  expect marks == plain.marks(Brush {}, script)
}

test "the model reports a stop, whenever it comes" (rounds: Steps, stage: Stage) {
  var system = System.new(Settings { reserved_slots: 2 }), frame = Frame {}
  for round in 0..100 {
    if round == rounds { system.stop(stage) }
    for change in Cleanup.all { system.clean_up(stage, change) }
    _ = system.push(touch(round, 0))
    system.step_smoothing()
    system.step_width()
    system.step_stamping()
    is_open = system.receive(edit frame) catch failure {
      expect failure.stage == stage
      return
    }

    expect is_open
  }

  panic("the stop was never reported")
}
