// A queue of messages between two threads, in which real messages and guesses keep one order but
// have separate allowances of slots. Its memory grows to fit the longest backlog, and is reused.

import ./message { Message }

pub data Slots { real: Size, guesses: Size }

pub type Queue<T: Plain> { messages: Deque<Message<T>>, capacity: Slots, pub readonly free: Slots }
  // Only a real message ever takes a reserved slot, and guesses stay within their own.
  claim @free.real == @capacity.real - @messages.count(message => message is :confirm | :squash(_))
  claim @free.guesses == @capacity.guesses - @messages.count(message => message is :guess(_))
  claim every method { @capacity == old @capacity }

pub fn Queue.new(capacity: Slots) -> Queue<T> {
  claim result.is_empty() and result.free == capacity

  Queue { messages: Deque(), capacity, free: capacity }
}

pub fn Queue.is_empty(self) -> Bool { @messages.is_empty() }

pub fn Queue.put(edit self, message: Message<T>) {
  require if message.is_real() { @free.real > 0 } else { @free.guesses > 0 }
  claim identical(@messages.items(), (old @messages).items() + [message])

  if message.is_real() { @free.real -= 1 } else { @free.guesses -= 1 }
  @messages.push_back(message)
}

// Moves the oldest messages to the inbox, and stops before any real one beyond `max_real`. A stage
// takes only as many as it can pass on, so it never has to wait while it holds one.
pub fn Queue.take_batch(edit self, max_real: Size, edit inbox: List<Message<T>>) {
  // No message is lost, repeated or reordered.
  claim identical(inbox + @messages.items(), old inbox + (old @messages).items())

  var real_left = max_real
  while @messages.first() is some(message) {
    if message.is_real() {
      if real_left == 0 { return }
      real_left -= 1
      @free.real += 1
    } else {
      @free.guesses += 1
    }

    inbox.push(message)
    @messages.pop_front()
  }
}
