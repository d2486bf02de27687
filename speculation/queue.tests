import ../tests/plain { Listener }

fn Queue.add(edit self, take added: Batch<T>) { @put(edit added) }

fn Queue.next_batch(edit self, max_real: Size) -> Batch<T> {
  var inbox = Batch<T> {}
  @take_batch(max_real, edit inbox)
  inbox
}

test "a queue that's full of guesses still has every reserved slot" {
  var queue = Queue<Int>.new(Slots { real: 2, guesses: 3 })
  queue.add(Batch { guesses: [0, 1, 2] })
  expect queue.free() == Slots { real: 2, guesses: 0 }
  queue.add(Batch { confirms: 1, real: [7] })
  expect queue.next_batch(2) == Batch { real: [0, 7] }
  expect queue.is_empty() and queue.free() == Slots { real: 2, guesses: 3 }
}

test "a guess doesn't overtake a real item that has to wait" {
  var queue = Queue<Int>.new(Slots { real: 2, guesses: 2 })
  queue.add(Batch { real: [1], guesses: [2] })
  queue.add(Batch { confirms: 1, guesses: [3] })
  expect queue.next_batch(0).is_empty()
  expect queue.next_batch(1) == Batch { real: [1] }
  expect queue.free() == Slots { real: 1, guesses: 1 }
  expect queue.next_batch(1) == Batch { real: [2], guesses: [3] }
}

test "a guess that the receiver has is confirmed, and isn't sent again" {
  var queue = Queue<Int>.new(Slots { real: 4, guesses: 4 })
  queue.add(Batch { guesses: [1] })
  expect queue.next_batch(0) == Batch { guesses: [1] }
  queue.add(Batch { guesses: [2, 3] })
  queue.add(Batch { confirms: 2 })
  expect queue.next_batch(4) == Batch { confirms: 1, real: [2], guesses: [3] }
}

test "a guess that's squashed while it waits is never sent" {
  var queue = Queue<Int>.new(Slots { real: 4, guesses: 4 })
  queue.add(Batch { guesses: [1, 2] })
  queue.add(Batch { real: [3] })
  expect queue.next_batch(4) == Batch { real: [3] }
}

type Few = u8 where it <= 3
type Move = send(Few, Few, Few) | receive(Few)

test "the receiver ends up hearing just what was sent" (moves: List<Move>) {
  capacity = Slots { real: 6, guesses: 4 }
  var queue = Queue<Int>.new(capacity), sent = Listener {}, heard = Listener {}
  for at, move in moves {
    free = queue.free()
    match move {
      :send(hits, misses, guesses) => {
        confirms = min(min(Int(hits), sent.open.size), free.real)
        next = Batch {
          confirms,
          real: List.filled_by(min(Int(misses), free.real - confirms), n => at * 10 + n),
          guesses: List.filled_by(min(Int(guesses), free.guesses), n => at * 10 + 5 + n),
        }

        sent.hear(next)
        queue.add(next)
      }
      :receive(most) => heard.hear(queue.next_batch(most))
    }

    expect queue.free().real == capacity.real - (sent.real.size - heard.real.size)
    if queue.is_empty() { expect heard == sent }
  }

  heard.hear(queue.next_batch(capacity.real))
  expect heard == sent
}
