// The limits on how far the open guesses may go from the newest real sample. Each limit gives every
// step a cost, and caps the sum. To add one, give it a case here, and state it in `Policy.allows`.

import ../sample { Sample, climb, path_length }
import ./policy as policies { Policy }

pub type Limit = reach | swell

// It's none if the limit isn't set.
inline fn Limit.most(self, policy: Policy) -> u16? {
  match self {
    :reach => policy.reach
    :swell => policy.swell
  }
}

type Cost = Int where 0 <= it <= 1 << 33

inline fn Limit.step_cost(self, from: Sample, to: Sample) -> Cost {
  match self {
    :reach => from.distance_to(to)
    :swell => from.rise_to(to)
  }
}

// What the sum has to come to. It doesn't use `step_cost`, so that a slip there can't change both.
spec fn Limit.measure(self, path: [Sample]) -> Int {
  match self {
    :reach => path_length(path)
    :swell => climb(path)
  }
}

fn Limit.path_cost(self, start: Sample, guesses: Deque<Sample>) -> Size {
  require guesses.size <= u8.max_value()

  claim result == @measure([start] + guesses.items())

  var total = 0, previous = start
  for at, guess in guesses {
    invariant total == @measure([start] + guesses.items()[..at]) and total <= at << 33
    invariant previous == ([start] + guesses.items())[at]

    total += @step_cost(previous, guess)
    previous = guess
  }

  total
}

// How much of each limit the guessed path has left, or none for a limit that isn't set.
pub type Budget { left: [Int?; Limit.all.size] = [none; Limit.all.size] }

// Whether this is what the policy's limits leave after the path.
pub spec fn Budget.is_left_by(self, policy: Policy, path: [Sample]) -> Bool {
  every limit: Limit {
    if limit.most(policy) is some(most) {
      @left[Int(limit)] is some(left) and left == most - limit.measure(path)
    } else {
      @left[Int(limit)] is none
    }
  }
}

// All of each limit, for a path with no guesses.
pub fn Budget.new(policy: Policy) -> Budget {
  claim every start: Sample { result.is_left_by(policy, [start]) }

  var budget = Budget {}
  for limit in Limit.all {
    most = limit.most(policy) else continue
    budget.left[Int(limit)] = Int(most)
  }

  budget
}

// Works out again what's left, after the path from `start` through the guesses.
pub inline fn Budget.recount(edit self, policy: Policy, start: Sample, guesses: Deque<Sample>) {
  require guesses.size <= u8.max_value()

  for limit in Limit.all {
    most = limit.most(policy) else continue
    @left[Int(limit)] = most - limit.path_cost(start, guesses)
  }
}

// Pays for one more step, or returns false and pays nothing if any limit can't afford it.
pub inline fn Budget.spend(edit self, from: Sample, to: Sample) -> Bool {
  // Every limit is checked before any is charged, or a step that's held back would use one up.
  for limit in Limit.all {
    if @left[Int(limit)] is some(left) and limit.step_cost(from, to) > left { return false }
  }

  for limit in Limit.all {
    if edit @left[Int(limit)] is some(left) { left -= limit.step_cost(from, to) }
  }

  true
}
