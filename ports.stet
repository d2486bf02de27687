// The ports through which the threads reach a pipeline's parts, and their providers. A caller's
// `uses` list has to name the ones that it reaches, so using another port in a `pub fn` would break
// callers.

part of ink

// This gives each stage the brush when it starts.
locked port Chosen = Settings { chosen_brush }

fn Settings.chosen_brush(self) -> Brush { @brush }

// The parts, in the order that a sample passes them. If both links' ports were made from `Link`, a
// claim about one's calls would count the other's too.
internal locked port Pen = Inlet

internal port Points {
  attach() -> Notify fails AlreadyStarted
  room() -> Slots
  send(edit batch: Batch<Point>, is_last: Bool) -> Wake
  end_early()
  has_last_batch() readonly -> Bool
  abandon()
  knows_of_stop() readonly -> Bool
  receive(max_real: Size, edit inbox: Batch<Point>) -> (Supply, Wake)
}

port Nibs {
  attach() -> Notify fails AlreadyStarted
  room() -> Slots
  send(edit batch: Batch<Nib>, is_last: Bool) -> Wake
  end_early()
  has_last_batch() readonly -> Bool
  abandon()
  knows_of_stop() readonly -> Bool
  receive(max_real: Size, edit inbox: Batch<Nib>) -> (Supply, Wake)
}

locked port Canvas = Outlet

// A port that's given a bare part owns it, and drops it at the end of the block. These can be lent
// instead. They only put a part under a lock, and pass each call on.
internal locked type LockedPen { internal inlet: Inlet }

// allow(repeated-copy): It's at most one queue's worth, and only for an isolated caller.
LockedPen is Pen {
  fn push(edit self, sample: Sample) -> Answer { @inlet.push(sample) }
  fn resize(edit self, widths: Widths) { @inlet.resize(widths) }
  fn close(edit self) { @inlet.close() }
  fn stop(edit self, stage: Stage) { @inlet.stop(stage) }
  fn knows_of_stop(self) -> Bool { @inlet.knows_of_stop() }
  fn sender_copy(self) -> Waiter { @inlet.sender_copy() }
  fn store_sender(edit self, sender: Waiter) { @inlet.store_sender(sender) }
  fn attach(edit self) -> Notify fails AlreadyStarted { @inlet.attach() }
  fn stats(self) -> Stats { @inlet.stats() }

  fn receive(edit self, max_real: Size, edit inbox: Batch<SizedSample>) -> (Supply, Wake) {
    @inlet.receive(max_real, edit inbox)
  }
}

internal locked type LockedPoints { internal link: Link<Point> }

// allow(repeated-copy): It's at most one queue's worth, and only for an isolated caller.
LockedPoints is Points {
  fn attach(edit self) -> Notify fails AlreadyStarted { @link.attach() }
  fn room(edit self) -> Slots { @link.room() }
  fn end_early(edit self) { @link.end_early() }
  fn has_last_batch(self) -> Bool { @link.has_last_batch() }
  fn abandon(edit self) { @link.abandon() }
  fn knows_of_stop(self) -> Bool { @link.knows_of_stop() }

  fn send(edit self, edit batch: Batch<Point>, is_last: Bool) -> Wake {
    @link.send(edit batch, is_last)
  }

  fn receive(edit self, max_real: Size, edit inbox: Batch<Point>) -> (Supply, Wake) {
    @link.receive(max_real, edit inbox)
  }
}

internal locked type LockedNibs { internal link: Link<Nib> }

// allow(repeated-copy): It's at most one queue's worth, and only for an isolated caller.
LockedNibs is Nibs {
  fn attach(edit self) -> Notify fails AlreadyStarted { @link.attach() }
  fn room(edit self) -> Slots { @link.room() }
  fn end_early(edit self) { @link.end_early() }
  fn has_last_batch(self) -> Bool { @link.has_last_batch() }
  fn abandon(edit self) { @link.abandon() }
  fn knows_of_stop(self) -> Bool { @link.knows_of_stop() }

  fn send(edit self, edit batch: Batch<Nib>, is_last: Bool) -> Wake {
    @link.send(edit batch, is_last)
  }

  fn receive(edit self, max_real: Size, edit inbox: Batch<Nib>) -> (Supply, Wake) {
    @link.receive(max_real, edit inbox)
  }
}

internal locked type LockedCanvas { internal outlet: Outlet }

// allow(repeated-copy): It's at most one queue's worth, and only for an isolated caller.
LockedCanvas is Canvas {
  fn room(edit self) -> Slots { @outlet.room() }
  fn end_early(edit self) { @outlet.end_early() }
  fn has_last_batch(self) -> Bool { @outlet.has_last_batch() }
  fn stop(edit self, stage: Stage) { @outlet.stop(stage) }
  fn knows_of_stop(self) -> Bool { @outlet.knows_of_stop() }
  fn receiver_copy(self) -> Waiter { @outlet.receiver_copy() }
  fn store_receiver(edit self, receiver: Waiter) { @outlet.store_receiver(receiver) }

  fn send(edit self, edit batch: Batch<Mark>, is_last: Bool) -> Wake {
    @outlet.send(edit batch, is_last)
  }

  fn deliver_if_ready(edit self, edit frame: Frame) -> (Bool, Wake)? fails StageStopped {
    @outlet.deliver_if_ready(edit frame)
  }

  fn deliver(edit self, edit frame: Frame) -> (Bool, Wake) fails StageStopped {
    @outlet.deliver(edit frame)
  }
}
