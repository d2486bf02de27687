# ink
A Stet package that keeps a drawn line from trailing behind the pen. It guesses the next few samples, and sends them after the real ones through three threads, which smooth the path, choose its width and stamp it with dabs. Each real sample then confirms the oldest guess, or squashes them all and rolls each stage back to a checkpoint.

    push ─ guesser ═ smoothing ═ width ═ stamping ═ receive

## Using it
Add the package with `stet add DIR studio/ink`, where DIR is this folder, and put `may use tasks` below its entry in your package.stet.

```stet
import cores
import studio/ink { Frame, Ink, Sample }
import tasks

fn main() {
  with Ink = ink.new() {
    cores.each(5, core => match core {
      0 => draw()
      1 => read_pen()
      else => ink.work(ink.Stage.all[core - 2])
    })
  }
}

fn read_pen() {
  for step in 0..10 {
    ink.push(Sample { x: i32(step * 30), y: 100, pressure: 4000 }, forever)
    _ = tasks.sleep(4ms)
  }

  ink.push(Sample { x: 270, y: 100, pressure: 0 }, forever)  // The pen is lifted.
  ink.close()
}

fn draw() {
  var frame = Frame {}
  while ink.receive(edit frame, forever) {
    // Paint these on the drawing.
    for mark in frame.permanent {
      mark.each_dab(dab => Console.print("dab at {dab.x.to_fixed(1)}, {dab.y.to_fixed(1)}"))
    }

    // Clear an overlay, and paint these on it.
    Console.print("{frame.temporary.size} marks ahead of the pen")
  }
}
```

| Call | What it does |
|-|-|
| `new(settings)` | Makes a pipeline. `Settings` has the brush, the queues' sizes and `max_guesses`, where 0 turns guessing off. |
| `work(stage)` | Runs one stage until the pipeline is closed. Your app starts the threads, and may use tasks instead. |
| `push(sample, timeout)` | Adds a real sample. It fails, and changes nothing, if the pipeline is full or closed. |
| `receive(edit frame, timeout)` | Gets the new permanent marks, one for each sample, and all the temporary ones. It returns false after the last. |
| `close()` | Ends the input. Accepted samples still get their marks. |
| `stats()` | Returns the hits, the misses and the current lookahead. |

Without a timeout, `push` and `receive` don't wait, so one event loop can call both. If your tablet goes quiet when the pen is still, push its last sample again, or the ink will stay ahead of the pen.

The demo draws a compass rose, with the ink that was taken back in red:

    stet build demo/main.stet -o tmp/demo && tmp/demo > tmp/rose.svg

## Speed
bench/day.stet times a day's drawing, which is 30 million samples, for an app that reads every dab:

    stet build bench/day.stet -o tmp/day
    tmp/day flood event_loop
    tmp/day paced threads

These are medians from a shared machine with four cores, where the times on threads vary by half or more from run to run.

| The app | The whole day, as fast as it's accepted | At a tablet's pace: sample to mark | Processor time in 10 s of that |
|-|-|-|-|
| Five threads, as above | 1.9 s | 0.1 ms | 1.4 s |
| One event loop, and three stage threads | 2.0 s, or 1.2 s when the machine is quiet | 0.1 ms | 1.6 s |
| Five tasks on one thread | 1.1 s | 0.003 ms | 0.2 s |

At a tablet's pace, nearly all of the delay and the processor time go on waking threads, and the 99th percentile there is about 1 ms. In a flood, threads spin briefly before they sleep, and each push spends about 17 ns on its lock. If you replay long recordings with more threads than cores, raise `reserved_slots`: at 4,096, five threads take about a second for the day.

A mark takes 48 bytes. The queues grow only as they're used, to about 100 KB in all with the default settings.

bench/main.stet compares guessing with no guessing, for steady and shaky hands.

## What's proved
- **The guesser** confirms an open guess exactly when it, and each open guess before it, equals its real sample. At the first that doesn't, it drops them all. However the samples are divided into bursts, it counts the same hits and misses, and a second miss in a row halves the lookahead, down to 1.
- **Each of the three stages** sends on just what its step would make of the same input without guessing, so a squashed guess leaves no trace. It sends one confirm or real item for each that it gets, and no more guesses than it's told there's room for.
- **A queue** gives its reserved slots only to confirms and real items, and doesn't lose, repeat or reorder any. An open pipeline accepts a sample whenever its first queue has a reserved slot free.
- **The brush's steps** don't allocate or panic, apart from the range of one square root, which is checked at run time.

## What's only tested
- That these parts, joined together, give the app exactly the permanent marks of a plain loop, and no stale temporary ones. Generated schedules stall each thread in turn, and also check that guessing never costs a real sample a turn.
- Locks, wake-ups, spinning, timeouts and closing, by simulation and on real threads.
- Where the guesses go, and what `stats` returns, against a guesser that takes one sample at a time.
- The shape of the line, against a model that lays one dab at a time, and packed marks against plain ones, bit for bit.

A confirm with no open guess, or a batch put in a queue that has no room for it, would be a bug in this package. Both are checked at run time, and panic.
