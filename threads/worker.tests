import cores
import ../tests/plain { Listener }
import ./link { AlreadyStarted, Link }

type Total { sum: Int = 0 }

Total is Step {
  fn advance(self, input: Int) -> (Total, Int) { (Total { sum: @sum + input }, @sum + input) }
}

locked port Before = Link<Int>
locked port After = Link<Int>

const tiny = Slots { real: 1, guesses: 1 }

fn work() {
  run(
    Total {},
    Before.attach(),
    (edit worker) => worker.turn(Before.receive, After.room, After.send),
  )
}

fn send_all(key: Notify, batches: [Batch<Int>]) {
  var outbox = Batch<Int> {}
  for next in batches {
    expect key.wait_until(() => {
      free = Before.room()
      next.real_count() <= free.real and next.guesses.size <= free.guesses
    })

    outbox = next
    wake(Before.send(edit outbox, false))
  }

  wake(Before.send(edit outbox, true))
}

fn receive_real_items(key: Notify) -> List<Int> {
  var inbox = Batch<Int> {}, listener = Listener {}
  expect key.wait_until(() => {
    (supply, sender) = After.receive(1, edit inbox)
    wake(sender)
    listener.hear(inbox)
    supply is :ended
  })

  listener.real
}

const script: List<Batch<Int>> = [
  Batch { guesses: [1] },
  Batch { guesses: [2] },
  Batch { guesses: [50] },
  Batch { confirms: 1 },
  Batch { confirms: 1 },
  Batch { real: [4] },
]

test "a worker between two tiny links misses no wake-up" {
  simulate(only: [], () => {
    keys = List.filled_by(3, _ => Notify.new())
    with Before = link.new<Int>(tiny, keys[0], keys[1]),
        After = link.new<Int>(tiny, keys[1], keys[2]) {
      cores.each(3, core => match core {
        0 => send_all(keys[0], script)
        1 => work()
        else => { expect receive_real_items(keys[2]) == [1, 3, 7] }
      })
    }
  })
}

test "a worker stops at its deadline, and can't be replaced" {
  key = Notify.new()
  with Before = link.new<Int>(tiny, key, key), After = link.new<Int>(tiny, key, key) {
    expect tasks.limit_waits(1s, work) fails :timed_out
    expect work() fails AlreadyStarted {}
  }
}
