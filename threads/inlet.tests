import ../tests/helpers/inputs { touch }

const thin = Widths { light: 1, heavy: 2 }

fn along(xs: [Int], widths: Widths = thin) -> List<SizedSample> {
  xs.map(x => SizedSample { sample: touch(x, 0), widths })
}

fn small_inlet() -> Inlet {
  new(Policy { max_guesses: 4 }, thin, Slots { real: 3, guesses: 1 }, Notify.new(), Notify.new())
}

fn Inlet.drain(edit self) -> Batch<SizedSample> {
  var inbox = Batch<SizedSample> {}
  _ = @receive(9, edit inbox)
  inbox
}

test "a sample that's refused can be pushed again" {
  var inlet = small_inlet()
  for x in 0..3 { expect inlet.push(touch(x, 0)) is :accepted(_) }
  expect inlet.push(touch(3, 0)) == :refused(:full)
  expect inlet.drain() == Batch { real: along([0, 1, 2]), guesses: along([3]) }
  expect inlet.push(touch(3, 0)) is :accepted(_)
  expect inlet.drain() == Batch { confirms: 1, guesses: along([4]) }
}

test "nothing is accepted or guessed after closing" {
  var inlet = small_inlet()
  for x in 0..2 { expect inlet.push(touch(x, 0)) is :accepted(_) }
  inlet.close()
  expect inlet.push(touch(2, 0)) == :refused(:closed)
  expect inlet.drain().real_count() == 2
  expect inlet.drain().is_empty()
}

test "the stats count samples that no stage has taken yet" {
  var inlet = small_inlet()
  for x in 0..3 { expect inlet.push(touch(x, 0)) is :accepted(_) }
  expect inlet.stats() == Stats { hits: 1, lookahead: 4 }
  expect inlet.push(touch(3, 0)) == :refused(:full)
  expect inlet.drain().real_count() == 3
}

test "a flood is taken when it fills the queue, and now and then at half that" {
  var inlet = new(
    Policy { max_guesses: 4 },
    thin,
    Slots { real: 100, guesses: 4 },
    Notify.new(),
    Notify.new(),
  )
  var inbox = Batch<SizedSample> {}, sizes = List<Int>()
  for x in 0..flood_size { expect inlet.push(touch(x, 0)) is :accepted(_) }
  for _ in 0..early_batch_period {
    expect inlet.receive(100, edit inbox).0 == :filling
    var answer = Answer.accepted(none)
    while answer == :accepted(none) { answer = inlet.push(touch(0, 0)) }
    expect answer == :accepted(inlet.receiver)
    sizes.push(100 - inlet.room)
  }

  expect sizes == List.filled(early_batch_period - 1, 100) + [50]
}

test "a right guess is confirmed only if the widths are still those that it was drawn with" {
  thick = Widths { light: 1, heavy: 3 }
  var inlet = small_inlet()
  for x in 0..2 { expect inlet.push(touch(x, 0)) is :accepted(_) }
  expect inlet.drain().guesses == along([2])
  inlet.resize(thick)
  inlet.resize(thin)
  expect inlet.push(touch(2, 0)) is :accepted(_)
  inlet.resize(thick)
  expect inlet.drain() == Batch { confirms: 1, guesses: along([3]) }
  expect inlet.push(touch(3, 0)) is :accepted(_)
  expect inlet.drain() == Batch { real: along([3], thick), guesses: along([4], thick) }
  expect inlet.push(touch(4, 0)) is :accepted(_)
  expect inlet.drain() == Batch { confirms: 1, guesses: along([5], thick) }
}
