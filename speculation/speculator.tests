// A step whose output spells out every digit that has gone into it.
type Digits { number: Int = 0 }

Digits is Step {
  fn advance(self, input: Int) -> (Digits, Int) {
    number = @number * 10 + input
    (Digits { number }, number)
  }
}

fn feed(
  edit speculator: Speculator<Digits>,
  inbox: Batch<Int>,
  guess_room: Size = 9,
) -> Batch<Int> {
  var outbox = Batch<Int> {}
  speculator.process(inbox, guess_room, edit outbox)
  outbox
}

test "each guess builds on the one before it" {
  var speculator = Speculator.new(Digits {})
  expect feed(edit speculator, Batch { real: [1], guesses: [2, 3] })
    == Batch { real: [1], guesses: [12, 123] }
  expect feed(edit speculator, Batch { confirms: 1, guesses: [4] })
    == Batch { confirms: 1, guesses: [1234] }
}

test "a squash rolls back to the last confirmed guess" {
  var speculator = Speculator.new(Digits {})
  _ = feed(edit speculator, Batch { guesses: [1, 2, 3] })
  expect feed(edit speculator, Batch { confirms: 1, real: [7], guesses: [8] })
    == Batch { confirms: 1, real: [17], guesses: [178] }
}

test "a guess with no room waits for some" {
  var speculator = Speculator.new(Digits {})
  expect feed(edit speculator, Batch { guesses: [1, 2] }, guess_room: 1) == Batch { guesses: [1] }
  expect feed(edit speculator, Batch {}, guess_room: 0).is_empty()
  expect feed(edit speculator, Batch {}) == Batch { guesses: [12] }
}

test "a guess that's confirmed before it's sent goes on as a real item" {
  var speculator = Speculator.new(Digits {})
  _ = feed(edit speculator, Batch { guesses: [1, 2, 3] }, guess_room: 1)
  expect feed(edit speculator, Batch { confirms: 2 })
    == Batch { confirms: 1, real: [12], guesses: [123] }
}

test "a guess that's squashed before there's room for it is never sent" {
  var speculator = Speculator.new(Digits {})
  _ = feed(edit speculator, Batch { guesses: [1, 2] }, guess_room: 0)
  expect feed(edit speculator, Batch { real: [3] }) == Batch { real: [3] }
}
