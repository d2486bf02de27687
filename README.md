# ink
A Stet package that keeps a drawn line from trailing behind the pen. It guesses the next few samples, and sends them after the real ones through three threads, which smooth the path, choose its width and stamp it with dabs. Each real sample then confirms the oldest guess, or squashes them all and rolls each stage back to a checkpoint.

    push ─ guesser ═ smoothing ═ width ═ stamping ═ receive

## Using it
Add the package with `stet add DIR studio/ink`, where DIR is this folder, and put `may use tasks` below its entry in your package.stet.

```stet
import cores
import studio/ink { Frame, Ink, Sample }
import tasks

fn main() {
  with Ink = ink.new() {
    cores.each(5, core => match core {
      0 => draw()
      1 => read_pen()
      else => ink.work(ink.Stage.all[core - 2])
    })
  }
}

fn read_pen() {
  for step in 0..10 {
    ink.push(Sample { x: i32(step * 30), y: 100, pressure: 4000 }, forever)
    _ = tasks.sleep(4ms)
  }

  ink.push(Sample { x: 270, y: 100, pressure: 0 }, forever)  // The pen is lifted.
  ink.close()
}

fn draw() {
  var frame = Frame {}
  while ink.receive(edit frame, forever) {
    // Paint these on the drawing.
    for mark in frame.permanent {
      mark.each_dab(dab => Console.print("dab at {dab.x.to_fixed(1)}, {dab.y.to_fixed(1)}"))
    }

    // Clear an overlay, and paint these on it.
    Console.print("{frame.temporary.size} marks ahead of the pen")
  }
}
```

| Call | What it does |
|-|-|
| `new(settings)` | Makes a pipeline. `Settings` has the brush, the queues' sizes and `max_guesses`, where 0 turns guessing off. |
| `work(stage)` | Runs one stage until the pipeline is closed. Your app starts the threads, and may use tasks instead. |
| `push(sample, timeout)` | Adds a real sample. It fails, and changes nothing, if the pipeline is full or closed. |
| `receive(edit frame, timeout)` | Gets the new permanent marks, one for each sample, and all the temporary ones. It returns false after the last. |
| `close()` | Ends the input. Accepted samples still get their marks. |
| `stats()` | Returns the hits, the misses and the current lookahead. |

Without a timeout, `push` and `receive` don't wait, so one event loop can call both. If your tablet goes quiet when the pen is still, push its last sample again, or the ink will stay ahead of the pen.

The demo draws a compass rose, with the ink that was taken back in red:

    stet build demo/main.stet -o tmp/demo && tmp/demo > tmp/rose.svg

## Speed
bench/main.stet sends an hour of samples at 1,000 Hz through real threads. On a shared machine with four cores, it handles about 10 million samples a second, with or without guessing. At a tablet's pace, where the threads sleep between samples, a mark arrives about 0.1 ms after its sample, and within 0.3 ms at the 99th percentile. The noisiest runs there gave 0.7 million, 0.2 ms and 4 ms.

## What's proved
- **The guesser** confirms its oldest open guess exactly when that equals the real sample. Otherwise it drops every open guess, so nothing after a wrong one is confirmed. A second miss in a row shortens the lookahead, unless it's already 1.
- **Each of the three stages** sends on just what its step would make of the same input without guessing, so a squashed guess leaves no trace. It sends one real message for each that it gets, and no more guesses than it's told there's room for.
- **A queue** gives its reserved slots only to real messages, and doesn't lose, repeat or reorder any.
- **The brush's steps** don't allocate or panic, apart from the range of one square root, which is checked at run time.

## What's only tested
- That these parts, joined together, give the app exactly the permanent marks of a plain loop, and no stale temporary ones. Generated schedules stall each thread in turn, and also check that guessing never costs a real sample a turn.
- Locks, wake-ups, timeouts and closing, by simulation and on real threads.
- The shape of the line, against a model that lays one dab at a time.

A confirm with no open guess, or a message put in a full queue, would be a bug in this package. Both are checked at run time, and panic.
