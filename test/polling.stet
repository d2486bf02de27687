// Checks on real threads that an app which never waits still hears that another thread has failed.

import cores
import ink { Frame, Ink, Sample }
import tasks

const patience = 20s

type Poll = push | receive

data TabletUnplugged {}

fn main() {
  for poll in Poll.all {
    with Ink = ink.new() {
      cores.each(2, core => if core == 0 {
        keep_polling(poll)
      } else {
        _ = tasks.sleep(50ms)
        fail TabletUnplugged {}
      }) catch TabletUnplugged(_) {}
    }
  }
}

fn keep_polling(poll: Poll) {
  var frame = Frame {}
  start = Clock.monotonic()
  while Clock.monotonic() - start < patience {
    match poll {
      :push => ink.push(Sample { x: 0, y: 0, pressure: 0 }) catch ink.Refusal.full {}
      :receive => _ = ink.receive(edit frame)
    }
  }

  panic("a loop that polls never heard of the cancel")
}
