// What one stage tells the next. Each real sample becomes exactly one confirm or squash.
//
// A guess is open from when it's sent until it's confirmed or squashed. Messages stay in order and
// are never dropped, so both ends of a queue agree on which guesses are open without numbering
// them.
pub type Message<T: Plain> =
  | guess(T)   // A provisional item, which follows the open guesses.
  | confirm    // The oldest open guess is the next real item.
  | squash(T)  // This is the next real item, and any open guesses are wrong.

pub fn Message.is_real(self) -> Bool { self is not :guess(_) }
