import ../brush/brush { Brush }
import ../tests/plain { touch }

const marks = plain.marks(Brush {}, List.filled_by(4, n => touch(n * 10, 0)))

fn small_outlet() -> Outlet {
  new(Slots { real: 2, guesses: 4 }, Notify.new(), Notify.new())
}

test "permanent marks are delivered once, and temporary ones until they're settled" {
  var outlet = small_outlet(), frame = Frame {}
  outlet.send([:squash(marks[0]), :guess(marks[1]), :guess(marks[2]), :confirm], false)
  expect outlet.room().real == 0
  expect outlet.deliver(edit frame)
  expect frame == Frame { permanent: [marks[0], marks[1]], temporary: [marks[2]] }
  expect outlet.room().real == 2 and not outlet.is_ready()
  expect outlet.deliver(edit frame)
  expect frame == Frame { temporary: [marks[2]] }

  outlet.send([:squash(marks[3])], false)
  expect outlet.deliver(edit frame)
  expect frame == Frame { permanent: [marks[3]] }
}

test "closing makes one last frame, which has no temporary marks" {
  var outlet = small_outlet(), frame = Frame {}
  outlet.send([:guess(marks[0])], false)
  expect outlet.deliver(edit frame)
  outlet.send([], true)
  expect outlet.deliver(edit frame)
  expect frame == Frame {}
  expect not outlet.deliver(edit frame)
}
