// A queue between two threads, in which real items and guesses keep one order but have separate
// allowances of slots. It usually passes a list on by swapping it for an empty one, so items aren't
// copied. Its memory grows to fit the longest backlog, and is reused.

import ./batch { Batch, Story }

pub data Slots { real: Size, guesses: Size }

pub type Queue<T: Plain> {
  pub readonly capacity: Slots,
  waiting: Batch<T> = Batch {},
  open: Size = 0,  // The receiver has taken this many guesses that haven't been settled.
  pub readonly sent: ProofOnly<Story<T>>,
  pub readonly taken: ProofOnly<Story<T>>,
}
  // Nothing is lost, repeated or reordered. Once the receiver has taken what's waiting, it has the
  // same real items and open guesses as if it had been given each batch as it was sent.
  claim identical(@taken.after(@waiting), @sent)
  claim @taken.real_count >= 0 and @taken.open_count() >= @waiting.confirms
  claim @open == if @waiting.real.is_empty() { @taken.open_count() - @waiting.confirms } else { 0 }
  claim @taken.real_count + @waiting.real_count() == @sent.real_count <= @sent.items.size
  claim identical(@taken.real(), @sent.items[..@taken.real_count])

  // Real items and guesses each stay within their own slots.
  claim @waiting.real_count() <= @capacity.real and @waiting.guesses.size <= @capacity.guesses
  claim every method { @capacity == old @capacity }

pub fn Queue.new(capacity: Slots) -> Queue<T> {
  claim result.is_empty() and result.free() == capacity
  claim result.sent.items.size == 0 and result.taken.items.size == 0

  Queue { capacity, sent: proof_only(Story {}), taken: proof_only(Story {}) }
}

pub fn Queue.is_empty(self) -> Bool { @waiting.is_empty() }

pub fn Queue.free(self) -> Slots {
  Slots {
    real: @capacity.real - @waiting.real_count(),
    guesses: @capacity.guesses - @waiting.guesses.size,
  }
}

// Whether there's room for the batch, and an open guess for each of its confirms.
pub fn Queue.accepts(self, batch: Batch<T>) -> Bool {
  claim result
    == (batch.confirms <= @sent.open_count()
      and batch.confirms + batch.real.size <= @free().real
      and batch.guesses.size <= @free().guesses)

  batch.confirms - @open <= @waiting.guesses.size
    and batch.confirms <= @free().real - batch.real.size
    and batch.guesses.size <= @free().guesses
}

pub fn Queue.put(edit self, edit batch: Batch<T>) {
  require @accepts(batch)

  claim never panics
  claim batch.is_empty()

  // Only a real item ever takes a reserved slot.
  claim @free().real == (old self).free().real - (old batch).real_count()
  claim @free().guesses >= (old self).free().guesses - (old batch).guesses.size
  claim identical(@sent, (old @sent).after(old batch)) and identical(@taken, old @taken)

  @sent = proof_only(@sent.after(batch))
  @open = @waiting.append(edit batch, @open)
}

// Overwrites the inbox with what's oldest, and stops before any real item beyond `max_real`. A
// stage takes only as many as it can pass on, so it never has to wait while it holds one.
pub inline fn Queue.take_batch(edit self, max_real: Size, edit inbox: Batch<T>) {
  claim inbox.real_count() == min(max_real, (old @waiting).real_count())
  claim inbox.confirms <= (old @taken).open_count()
  claim @free().guesses >= (old self).free().guesses
  claim identical(@taken, (old @taken).after(inbox)) and identical(@sent, old @sent)

  // A guess is held back only behind a real item that has to wait.
  claim if (old @waiting).real_count() <= max_real {
    identical(@taken, @sent) and @is_empty() and @free() == @capacity
  }

  // And no guess overtakes one.
  claim if (old @waiting).real_count() > max_real { @taken.is_part_of(old @taken) }

  inbox.clear()
  if @waiting.real_count() <= max_real {
    swap(edit inbox, edit @waiting)
    @open += inbox.guesses.size
  } else {
    inbox.confirms = min(@waiting.confirms, max_real)
    @waiting.confirms -= inbox.confirms
    inbox.real.extend(@waiting.real[..max_real - inbox.confirms])
    @waiting.real.remove_range(0, inbox.real.size)
  }

  @taken = proof_only(@taken.after(inbox))
}
