// A queue between two threads, in which real items and guesses keep one order but have separate
// allowances of slots. It usually passes a list on by swapping it for an empty one, so items aren't
// copied. Its memory grows to fit the longest backlog, and is reused.

import ./batch { Batch }

pub data Slots { real: Size, guesses: Size }

pub type Queue<T: Plain> {
  capacity: Slots,
  waiting: Batch<T> = Batch {},
  open: Size = 0,  // The receiver has taken this many guesses that haven't been settled.
}
  // Real items and guesses each stay within their own slots.
  tested claim @waiting.real_count() <= @capacity.real
    and @waiting.guesses.size <= @capacity.guesses
  claim every method { @capacity == old @capacity }

pub fn Queue.new(capacity: Slots) -> Queue<T> {
  tested claim result.is_empty() and result.free() == capacity

  Queue { capacity }
}

pub fn Queue.is_empty(self) -> Bool { @waiting.is_empty() }

pub fn Queue.free(self) -> Slots {
  Slots {
    real: @capacity.real - @waiting.real_count(),
    guesses: @capacity.guesses - @waiting.guesses.size,
  }
}

// This leaves the batch empty.
pub fn Queue.put(edit self, edit batch: Batch<T>) {
  require batch.real_count() <= @free().real and batch.guesses.size <= @free().guesses

  // Only a real item ever takes a reserved slot.
  tested claim @free().real == (old self).free().real - (old batch).real_count()

  @open = @waiting.append(edit batch, @open)
}

// Overwrites the inbox with what's oldest, and stops before any real item beyond `max_real`. A
// stage takes only as many as it can pass on, so it never has to wait while it holds one.
pub fn Queue.take_batch(edit self, max_real: Size, edit inbox: Batch<T>) {
  tested claim inbox.real_count() == min(max_real, (old @waiting).real_count())

  inbox.clear()
  if @waiting.real_count() <= max_real {
    swap(edit inbox, edit @waiting)
    @open += inbox.guesses.size
    return
  }

  inbox.confirms = min(@waiting.confirms, max_real)
  @waiting.confirms -= inbox.confirms
  inbox.real.extend(@waiting.real[..max_real - inbox.confirms])
  @waiting.real.remove_range(0, inbox.real.size)
}
