fn batch(edit queue: Queue<Int>, max_real: Size) -> List<Message<Int>> {
  var inbox = List<Message<Int>>()
  queue.take_batch(max_real, edit inbox)
  inbox
}

test "a queue that's full of guesses still has every reserved slot" {
  var queue = Queue<Int>.new(Slots { real: 2, guesses: 3 })
  for n in 0..3 { queue.put(:guess(n)) }
  expect queue.free == Slots { real: 2, guesses: 0 }
  queue.put(:confirm)
  queue.put(:squash(7))
  expect batch(edit queue, 2) == [:guess(0), :guess(1), :guess(2), :confirm, :squash(7)]
  expect queue.is_empty() and queue.free == Slots { real: 2, guesses: 3 }
}

test "a guess doesn't overtake a real message that has to wait" {
  var queue = Queue<Int>.new(Slots { real: 2, guesses: 2 })
  messages: List<Message<Int>> = [:squash(1), :guess(2), :confirm, :guess(3)]
  for message in messages { queue.put(message) }
  expect batch(edit queue, 0) == []
  expect batch(edit queue, 1) == [:squash(1), :guess(2)]
  expect queue.free == Slots { real: 1, guesses: 1 }
  expect batch(edit queue, 1) == [:confirm, :guess(3)]
}
