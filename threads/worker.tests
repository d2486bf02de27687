import cores
import ./link { AlreadyStarted, Link }

type Total { sum: Int = 0 }

Total is Step {
  fn advance(self, input: Int) -> (Total, Int) { (Total { sum: @sum + input }, @sum + input) }
}

locked port Before = Link<Int>
locked port After = Link<Int>

const tiny = Slots { real: 1, guesses: 1 }

fn work() {
  run(
    Total {},
    Before.attach(),
    (edit worker) => worker.turn(Before.receive, After.room, After.send),
  )
}

fn send_all(key: Notify, messages: [Message<Int>]) {
  for message in messages {
    expect key.wait_until(
      () => (if message.is_real() { Before.room().real } else { Before.room().guesses }) > 0
    )
    Before.send([message], false)
  }

  Before.send([], true)
}

fn receive_real_items(key: Notify) -> List<Int> {
  var inbox = List<Message<Int>>(), open = Deque<Int>(), items = List<Int>()
  expect key.wait_until(() => After.receive(1, edit inbox))
  for message in inbox {
    match message {
      :guess(item) => open.push_back(item)
      :confirm => items.push(open.remove(0))
      :squash(item) => {
        open.clear()
        items.push(item)
      }
    }
  }

  items
}

test "a worker between two tiny links misses no wake-up" {
  simulate(only: [], () => {
    keys = List.filled_by(3, _ => Notify.new())
    with Before = link.new<Int>(tiny, keys[0], keys[1]),
        After = link.new<Int>(tiny, keys[1], keys[2]) {
      cores.each(3, core => match core {
        0 => send_all(keys[0], [:guess(1), :guess(2), :guess(50), :confirm, :confirm, :squash(4)])
        1 => work()
        else => { expect receive_real_items(keys[2]) == [1, 3, 7] }
      })
    }
  })
}

test "a worker stops at its deadline, and can't be replaced" {
  key = Notify.new()
  with Before = link.new<Int>(tiny, key, key), After = link.new<Int>(tiny, key, key) {
    expect tasks.limit_waits(1s, work) fails :timed_out
    expect work() fails AlreadyStarted {}
  }
}
