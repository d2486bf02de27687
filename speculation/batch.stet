// What one stage tells the next. Each real sample becomes exactly one confirm or one real item.
//
// A guess is open from when it's sent until it's confirmed or squashed. Batches stay in order and
// are never dropped, so both ends of a queue agree on which guesses are open without numbering
// them. Any run of confirms, squashes and guesses comes to these three parts, in this order.
pub data Batch<T: Plain> {
  confirms: Size = 0,     // This many of the oldest open guesses are the next real items.
  real: List<T> = [],     // These come next. If there are any, they squash the other open guesses.
  guesses: List<T> = [],  // Provisional items, which follow the open guesses.
}

pub fn Batch.real_count(self) -> Int { @confirms + @real.size }

pub fn Batch.is_empty(self) -> Bool { @confirms == 0 and @real.is_empty() and @guesses.is_empty() }

pub fn Batch.clear(edit self) {
  @confirms = 0
  @real.clear()
  @guesses.clear()
}

// Moves a later batch onto the end of this one. `open` is how many guesses from earlier batches
// this one leaves open, and the result is how many of those still are. A guess of this batch's own
// is settled here, so the receiver never spends time on it.
pub fn Batch.append(edit self, edit later: Batch<T>, open: Size) -> Size {
  require later.confirms <= open + @guesses.size, "a confirm came with no open guess"
  require @confirms + later.confirms <= Size.largest()

  passed_on = min(later.confirms, open)
  @confirms += passed_on
  if later.confirms > open {
    @real.extend(@guesses[..later.confirms - open])
    @guesses.remove_range(0, later.confirms - open)
  }

  is_squash = not later.real.is_empty()
  if is_squash {
    @guesses.clear()
    if @real.is_empty() { swap(edit @real, edit later.real) } else { @real.extend(later.real) }
  }

  @guesses.extend(later.guesses)
  later.clear()
  if is_squash { 0 } else { open - passed_on }
}

// What the batches so far amount to. The first `real_count` items are real, and the rest are the
// open guesses.
pub spec data Story<T: Plain> { items: List<T> = [], real_count: Int = 0 }

pub spec fn Story.open_count(self) -> Int { @items.size - @real_count }

// The clamp only gives this a value after a confirm with no open guess, at which a stage panics.
pub spec fn Story.real(self) -> [T] { @items[..min(max(@real_count, 0), @items.size)] }

pub spec fn Story.open(self) -> [T] { @items[@real().size..] }

// Whether each open guess is open in the other story too, after the same items.
pub spec fn Story.is_part_of(self, other: Story<T>) -> Bool {
  @open_count() <= 0
    or (other.real_count <= @real_count
      and @items.size <= other.items.size
      and identical(@items[..], other.items[..@items.size]))
}

pub spec fn Story.squashed_by(self, real: [T]) -> Story<T> {
  Story { items: @real() + real, real_count: @real_count + real.size }
}

pub spec fn Story.after(self, batch: Batch<T>) -> Story<T> {
  confirmed = Story { ..self, real_count: @real_count + batch.confirms }
  settled = if batch.real.size == 0 { confirmed } else { confirmed.squashed_by(batch.real) }
  Story { ..settled, items: settled.items + batch.guesses }
}
