// A locked method doesn't wake the thread that it has given work to. That thread may take the
// waker's own core, and then spin on the lock that the waker still holds. So the method returns the
// key, and its caller passes that straight to `wake`.

import tasks { Notify }

pub type Wake = Notify?

// A caller with a limit on its time or memory could be stopped between the method and the wake. It
// isn't stopped before it has built a value with a cleanup, and that runs whatever happens.
unique type Due { key: Notify } cleanup key.wake_all()

pub inline fn wake(whom: Wake) uses tasks {
  key = whom else return
  due = Due { key }
  _ = take due
}
