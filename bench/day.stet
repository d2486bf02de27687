// Times a day's drawing with the default settings, for an app that reads every dab.
//
//     day flood APP [SAMPLES [ROUNDS]]   pushes the samples as fast as they're accepted
//     day paced APP [SAMPLES]            pushes one each millisecond, and times each one's mark
//
// APP is `threads`, `event_loop` or `tasks`.

import cores
import ink { Frame, Ink, Mark, Sample }
import tasks
import unix { Process }
import ./drawing
import ./event_loop

pub const day_of_samples = 30_000_000

// How the app runs the pen, the drawing and the three stages.
pub type App =
  | threads     // Each has a thread.
  | event_loop  // The pen and the drawing share a thread.
  | tasks       // All five are tasks on one thread.

pub type Pace = flood | paced

data BadUsage { usage: Text = "day flood|paced threads|event_loop|tasks [SAMPLES [ROUNDS]]" }

fn main() {
  args = Env.args()
  [pace_name, app_name, ..] = args else fail BadUsage {}
  pace = Pace.from_name("{pace_name}") else fail BadUsage {}
  app = App.from_name("{app_name}") else fail BadUsage {}
  count = args.get(2)?.to_int() else (if pace is :flood { day_of_samples } else { 10_000 })
  rounds = args.get(3)?.to_int() else (if pace is :flood { 5 } else { 1 })
  script = drawing.samples(count)

  (start, processor_at_start) = (Clock.monotonic(), processor_time())
  var report = Report {}
  for _ in 0..rounds { report = run(script, app, pace) }
  elapsed = (Clock.monotonic() - start) / rounds
  processor = (processor_time() - processor_at_start) / rounds

  Console.print("checksum {report.permanent.hex(16)}")
  Log.line("{elapsed} a round, and {processor} of processor time")
  if pace is :paced {
    delays =
      List.filled_by(count, n => (report.drawn_at[n] - report.pushed_at[n]).micros()).sorted()
    Log.line(
      "sample to mark: median {delays[count / 2]} us, 99th percentile {delays[count * 99 / 100]} us"
    )
  }
}

fn processor_time() -> Duration {
  :ok(user, system, _) = Process.resource_usage() else panic("the processor time can't be read")
  1us * (user + system)
}

// Checksums of the dabs, and in a paced run the times of each sample and its permanent mark.
pub data Report {
  permanent: u64 = 0,
  temporary: u64 = 0,
  pushed_at: List<MonotonicTime> = [],
  drawn_at: List<MonotonicTime> = [],
}

pub fn run(script: [Sample], app: App, pace: Pace) -> Report {
  with Ink = ink.new(), Reports = Report {} {
    match app {
      :threads => cores.each(5, part => play_part(part, script, pace))
      :tasks => tasks.each_index(5, part => play_part(part, script, pace))
      :event_loop => event_loop.beside_stage_threads(() => Reports.add(push_and_draw(script, pace)))
    }

    Reports.total()
  }
}

fn play_part(part: Int, script: [Sample], pace: Pace) {
  var report = Report {}, frame = Frame {}
  match part {
    0 => while ink.receive(edit frame, forever) { report.draw(frame, pace) }
    1 => {
      for sample in script {
        if pace is :paced { report.await_tablet() }
        ink.push(sample, forever)
      }

      ink.close()
    }
    else => ink.work(ink.Stage.all[part - 2])
  }

  Reports.add(report)
}

fn push_and_draw(script: [Sample], pace: Pace) -> Report {
  var report = Report {}
  match pace {
    :flood => event_loop.flood(script, frame => report.draw(frame, pace))
    :paced => report.draw_each_as_it_comes(script)
  }

  report
}

fn Report.draw_each_as_it_comes(edit self, script: [Sample]) {
  var frame = Frame {}
  for sample in script {
    @await_tablet()
    ink.push(sample)
    while @drawn_at.size < @pushed_at.size {
      _ = ink.receive(edit frame, forever)
      @draw(frame, :paced)
    }
  }

  event_loop.close_and_draw(edit frame, last => @draw(last, :paced))
}

// Sleeps until the next sample is due.
fn Report.await_tablet(edit self) {
  if @pushed_at.first() is some(start) {
    _ = tasks.sleep(max(start + 1ms * @pushed_at.size - Clock.monotonic(), 0s))
  }

  @pushed_at.push(Clock.monotonic())
}

fn Report.draw(edit self, frame: Frame, pace: Pace) {
  @permanent = mix(@permanent, frame.permanent)
  @temporary = mix(@temporary, frame.temporary)
  if pace is :paced { @drawn_at.grow_by(frame.permanent.size, Clock.monotonic()) }
}

fn mix(start: u64, marks: [Mark]) -> u64 {
  var checksum = start
  for mark in marks {
    mark.each_dab(dab => {
      checksum = checksum.rotate_left(7) +% (dab.x + dab.y + dab.radius).bits()
    })
  }

  checksum
}

// This carries each thread's part of the report out of it.
locked port Reports = Report { add, total }

fn Report.add(edit self, part: Report) {
  @permanent ^= part.permanent
  @temporary ^= part.temporary
  @pushed_at.extend(part.pushed_at)
  @drawn_at.extend(part.drawn_at)
}

fn Report.total(self) -> Report { self }
