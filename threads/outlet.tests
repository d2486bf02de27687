import ../brush/brush { Brush }
import ../tests/helpers/inputs { straight_line }
import ../tests/plain

const marks = plain.marks(Brush {}, straight_line(4))

fn small_outlet() -> Outlet {
  new(Slots { real: 2, guesses: 4 }, Notify.new(), Notify.new())
}

fn Outlet.add(edit self, take added: Batch<Mark>, is_last: Bool = false) {
  _ = @send(edit added, is_last)
}

test "permanent marks are delivered once, and temporary ones until they're settled" {
  var outlet = small_outlet(), frame = Frame {}
  outlet.add(Batch { real: [marks[0]], guesses: [marks[1], marks[2]] })
  outlet.add(Batch { confirms: 1 })
  expect outlet.room().real == 0
  expect outlet.deliver(edit frame).0
  expect frame == Frame { permanent: [marks[0], marks[1]], temporary: [marks[2]] }
  expect outlet.room().real == 2 and not outlet.is_ready()
  expect outlet.deliver(edit frame).0
  expect frame == Frame { temporary: [marks[2]] }

  outlet.add(Batch { real: [marks[3]] })
  expect outlet.deliver(edit frame).0
  expect frame == Frame { permanent: [marks[3]] }
}

test "closing makes one last frame, which has no temporary marks" {
  var outlet = small_outlet(), frame = Frame {}
  outlet.add(Batch { guesses: [marks[0]] })
  expect outlet.deliver(edit frame).0
  outlet.add(Batch {}, is_last: true)
  expect outlet.deliver(edit frame).0
  expect frame == Frame {}
  expect not outlet.deliver(edit frame).0
}
