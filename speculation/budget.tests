import ../tests/helpers/inputs { touch }

test "a step that one limit can't afford uses up none of the other" {
  var budget = Budget.new(Policy { max_guesses: 4, reach: 10, swell: 100 })
  start = touch(0, 0, 1000)
  expect not budget.spend(start, each(touch(11, 0, 1100), touch(10, 0, 1101)))
  expect budget.spend(start, touch(10, 0, 1100))
  expect not budget.spend(start, each(touch(1, 0, 1000), touch(0, 0, 1001)))
}
