// The pen's end of the pipeline. The guesser shares a lock with the first link, so that judging a
// sample and queuing the verdict are one step, whichever threads push.

import tasks { Notify }
import ../sample { Sample }
import ../speculation/guesser { Guesser, Stats }
import ../speculation/batch { Batch }
import ./link { AlreadyStarted, Link }

pub port type Inlet { guesser: Guesser, link: Link<Sample>, outbox: Batch<Sample> = Batch {} }

// Why a sample wasn't accepted. `full` means that real samples fill every reserved slot.
pub type Refusal = full | closed

Refusal is Shown {
  fn text(self) -> LogLine {
    match self {
      :full => "the ink pipeline is full: receive marks more often, or raise reserved_slots"
      :closed => "the ink pipeline has been closed"
    }
  }
}

pub fn new(max_guesses: u8, take link: Link<Sample>) -> Inlet {
  Inlet { guesser: Guesser.new(max_guesses), link }
}

pub fn Inlet.push(edit self, sample: Sample) -> Refusal? uses tasks {
  if @link.is_closed { return :closed }
  if @link.room().real == 0 { return :full }
  if @guesser.judge(sample) { @outbox.confirms = 1 } else { @outbox.real.push(sample) }
  @link.send(edit @outbox, false)
  @send_guesses()
  none
}

pub fn Inlet.receive(edit self, max_real: Size, edit inbox: Batch<Sample>) -> Bool uses tasks {
  is_last = @link.receive(max_real, edit inbox)

  // There may be more guesses than there were slots for.
  if not @link.is_closed { @send_guesses() }
  is_last
}

fn Inlet.send_guesses(edit self) {
  for _ in 0..@link.room().guesses {
    guess = @guesser.guess() else break
    @outbox.guesses.push(guess)
  }

  if not @outbox.is_empty() { @link.send(edit @outbox, false) }
}

pub fn Inlet.close(edit self) uses tasks {
  @link.send(edit @outbox, true)
  @link.sender.wake_all()
}

// This is woken when a push that found no room might get a different answer.
pub fn Inlet.key(self) -> Notify { @link.sender }

pub fn Inlet.attach(edit self) -> Notify fails AlreadyStarted { @link.attach() }

pub fn Inlet.stats(self) -> Stats { @guesser.stats }
