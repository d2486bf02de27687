// The ports through which the threads reach a pipeline's parts, and their providers. A provider
// only puts a part under a lock, and passes each call on. These have to be written out:
// - Each provider. One that Stet generates owns its part, and drops it at the end of the block, so
//   a kept pipeline would lose its samples. These can be lent instead.
// - Both links' ports. If either were made from `Link`, a claim about its calls would count the
//   other's too. Nor can they be one generic port, since a caller's `uses` list names each port
//   that it reaches. For that reason too, using another port in a `pub fn` would break callers.
//
// Each provider gets a `repeated-copy` warning for the `edit` batch that its `send` or `receive` is
// given. That batch's lists are copied in and back out only if the stage runs in `tasks.isolated`,
// which has a heap of its own, and they hold at most one queue's worth of items.

part of ink

// This gives each stage the brush when it starts.
locked port Chosen = Settings { chosen_brush }

fn Settings.chosen_brush(self) -> Brush { @brush }

// The parts, in the order that a sample passes them. Two are `internal` so that tests/limits.tests
// can wrap them.
internal locked port Pen = Inlet

internal port Points {
  attach() -> Notify fails AlreadyStarted
  room() -> Slots
  send(edit batch: Batch<Point>, is_last: Bool) -> Wake
  end_early()
  has_last_batch() readonly -> Bool
  receive(max_real: Size, edit inbox: Batch<Point>) -> (Supply, Wake)

  // Only the width stage is ever cut off through its link, which is when stamping stops.
  abandon()
  knows_of_stop() readonly -> Bool
}

port Nibs {
  attach() -> Notify fails AlreadyStarted
  room() -> Slots
  send(edit batch: Batch<Nib>, is_last: Bool) -> Wake
  end_early()
  has_last_batch() readonly -> Bool
  receive(max_real: Size, edit inbox: Batch<Nib>) -> (Supply, Wake)
}

locked port Canvas = Outlet

internal locked type LockedPen { internal inlet: Inlet }

// allow(repeated-copy): See the top of this file.
LockedPen is Pen {
  fn push(edit self, sample: Sample) -> Answer { @inlet.push(sample) }
  fn resize(edit self, widths: Widths) { @inlet.resize(widths) }
  fn close(edit self) { @inlet.close() }
  fn stop(edit self, stage: Stage) { @inlet.stop(stage) }
  fn knows_of_stop(self) -> Bool { @inlet.knows_of_stop() }
  fn sender_copy(self) -> Waiter { @inlet.sender_copy() }
  fn store_sender(edit self, sender: Waiter) { @inlet.store_sender(sender) }
  fn attach(edit self) -> Notify fails AlreadyStarted { @inlet.attach() }
  fn stats(self) -> Stats { @inlet.stats() }

  fn receive(edit self, max_real: Size, edit inbox: Batch<SizedSample>) -> (Supply, Wake) {
    @inlet.receive(max_real, edit inbox)
  }
}

internal locked type LockedPoints { internal link: Link<Point> }

// allow(repeated-copy): See the top of this file.
LockedPoints is Points {
  fn attach(edit self) -> Notify fails AlreadyStarted { @link.attach() }
  fn room(edit self) -> Slots { @link.room() }
  fn end_early(edit self) { @link.end_early() }
  fn has_last_batch(self) -> Bool { @link.has_last_batch() }
  fn abandon(edit self) { @link.abandon() }
  fn knows_of_stop(self) -> Bool { @link.knows_of_stop() }

  fn send(edit self, edit batch: Batch<Point>, is_last: Bool) -> Wake {
    @link.send(edit batch, is_last)
  }

  fn receive(edit self, max_real: Size, edit inbox: Batch<Point>) -> (Supply, Wake) {
    @link.receive(max_real, edit inbox)
  }
}

internal locked type LockedNibs { internal link: Link<Nib> }

// allow(repeated-copy): See the top of this file.
LockedNibs is Nibs {
  fn attach(edit self) -> Notify fails AlreadyStarted { @link.attach() }
  fn room(edit self) -> Slots { @link.room() }
  fn end_early(edit self) { @link.end_early() }
  fn has_last_batch(self) -> Bool { @link.has_last_batch() }

  fn send(edit self, edit batch: Batch<Nib>, is_last: Bool) -> Wake {
    @link.send(edit batch, is_last)
  }

  fn receive(edit self, max_real: Size, edit inbox: Batch<Nib>) -> (Supply, Wake) {
    @link.receive(max_real, edit inbox)
  }
}

internal locked type LockedCanvas { internal outlet: Outlet }

// allow(repeated-copy): See the top of this file.
LockedCanvas is Canvas {
  fn room(edit self) -> Slots { @outlet.room() }
  fn end_early(edit self) { @outlet.end_early() }
  fn has_last_batch(self) -> Bool { @outlet.has_last_batch() }
  fn stop(edit self, stage: Stage) { @outlet.stop(stage) }
  fn knows_of_stop(self) -> Bool { @outlet.knows_of_stop() }
  fn receiver_copy(self) -> Waiter { @outlet.receiver_copy() }
  fn store_receiver(edit self, receiver: Waiter) { @outlet.store_receiver(receiver) }

  fn send(edit self, edit batch: Batch<Mark>, is_last: Bool) -> Wake {
    @outlet.send(edit batch, is_last)
  }

  fn deliver_if_ready(edit self, edit frame: Frame) -> (Bool, Wake)? fails StageStopped {
    @outlet.deliver_if_ready(edit frame)
  }

  fn deliver(edit self, edit frame: Frame) -> (Bool, Wake) fails StageStopped {
    @outlet.deliver(edit frame)
  }
}
