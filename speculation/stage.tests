// A step whose output spells out every digit that has gone into it.
type Digits { number: Int = 0 }

Digits is Step {
  fn advance(self, input: Int) -> (Digits, Int) {
    number = @number * 10 + input
    (Digits { number }, number)
  }
}

fn feed(
  edit stage: Stage<Digits>,
  inbox: [Message<Int>],
  guess_room: Size = 9,
) -> List<Message<Int>> {
  var outbox = List<Message<Int>>()
  stage.process(inbox, guess_room, edit outbox)
  outbox
}

test "each guess builds on the one before it" {
  var stage = Stage.new(Digits {})
  expect feed(edit stage, [:squash(1), :guess(2), :guess(3)])
    == [:squash(1), :guess(12), :guess(123)]
  expect feed(edit stage, [:confirm, :guess(4)]) == [:confirm, :guess(1234)]
}

test "a squash rolls back to the last confirmed guess" {
  var stage = Stage.new(Digits {})
  _ = feed(edit stage, [:guess(1), :guess(2), :guess(3)])
  expect feed(edit stage, [:confirm, :squash(7), :guess(8)]) == [:confirm, :squash(17), :guess(178)]
}

test "a guess with no room waits for some" {
  var stage = Stage.new(Digits {})
  expect feed(edit stage, [:guess(1), :guess(2)], guess_room: 1) == [:guess(1)]
  expect feed(edit stage, [], guess_room: 0) == []
  expect feed(edit stage, []) == [:guess(12)]
}

test "a guess that's confirmed before it's sent goes on as a real item" {
  var stage = Stage.new(Digits {})
  _ = feed(edit stage, [:guess(1), :guess(2), :guess(3)], guess_room: 1)
  expect feed(edit stage, [:confirm, :confirm]) == [:confirm, :squash(12), :guess(123)]
}

test "a guess that's squashed in its own batch is never sent" {
  var stage = Stage.new(Digits {})
  expect feed(edit stage, [:guess(1), :guess(2), :squash(3)]) == [:squash(3)]
}
