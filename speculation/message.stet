// What one stage tells the next. Each real sample becomes exactly one confirm or squash.
//
// A guess is open from when it's sent until it's confirmed or squashed. Messages stay in order and
// are never dropped, so both ends of a queue agree on which guesses are open without numbering
// them.
pub type Message<T: Plain> =
  | guess(T)   // A provisional item, which follows the open guesses.
  | confirm    // The oldest open guess is the next real item.
  | squash(T)  // This is the next real item, and any open guesses are wrong.

pub fn Message.is_real(self) -> Bool { self is not :guess(_) }

// What the messages so far amount to. The first `real_count` items are real, and the rest are the
// open guesses.
pub spec data Story<T: Plain> { items: List<T> = [], real_count: Int = 0 }

// The clamp only gives this a value after a confirm with no open guess, at which a stage panics.
spec fn Story.real_items(self) -> [T] { @items[..min(max(@real_count, 0), @items.size)] }

pub spec fn Story.after(self, message: Message<T>) -> Story<T> {
  match message {
    :guess(item) => Story { ..self, items: @items + [item] }
    :confirm => Story { ..self, real_count: @real_count + 1 }
    :squash(item) => Story { items: @real_items() + [item], real_count: @real_count + 1 }
  }
}

pub spec fn Story.after_all(self, messages: [Message<T>]) -> Story<T> {
  last = messages.last() else return self
  @after_all(messages[..messages.size - 1]).after(last)
}
