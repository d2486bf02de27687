# ink
This is a Stet package for drawing apps, which keeps the line on the screen from trailing behind the pen. It guesses where the pen is going and draws ink there early, then takes that ink back if the guess was wrong. The finished drawing is exactly what it would have been with no guessing.

Your app gives it samples, and gets back frames to paint.
- A **sample** is one report from the tablet, with an x, a y and a pressure. A pressure of 0 is a *lift*, which ends the stroke.
- A **dab** is a filled circle of ink. A line is a row of dabs that overlap.
- A **mark** is the dabs that one sample adds, which may be none. A real sample's mark is *permanent*, and a guessed sample's is *temporary*.
- A **frame** is what to paint now. It has the permanent marks that are new since the last frame, and all of the temporary ones.

On its way, each sample passes through a *pipeline* of three *stages*, which smooth the path, choose the line's width and stamp the dabs. Your app gives each stage a thread or a task to run on.

    push ─ smoothing ─ width ─ stamping ─ receive

## Drawing a line
Make a program, and add this package to it, where DIR is this folder:

    stet new sketch tool empty
    cd sketch
    stet add DIR studio/ink

In package.stet, put an indented `may use tasks` below the line that starts with `package studio/ink`. Then put this in src/main.stet:

```stet
import cores
import studio/ink { Frame, Ink, Sample }
import tasks

fn main() {
  with Ink = ink.new() {
    cores.each(5, core => match core {
      0 => draw()
      1 => read_pen()
      else => ink.work(ink.Stage.all[core - 2])
    })
  }
}

// A real app would read its tablet here.
fn read_pen() {
  for step in 0..10 {
    ink.push(Sample { x: i32(step * 30), y: 100, pressure: 4000 }, forever)
    _ = tasks.sleep(4ms)
  }

  ink.push(Sample { x: 270, y: 100, pressure: 0 }, forever)  // The pen is lifted.
  ink.close()
}

fn draw() {
  var frame = Frame {}
  while ink.receive(edit frame, forever) {
    // Paint these on the drawing.
    for mark in frame.permanent {
      mark.each_dab(dab => Console.print("dab at {dab.x.to_fixed(1)}, {dab.y.to_fixed(1)}"))
    }

    // Clear an overlay, and paint these on it.
    Console.print("{frame.temporary.size} marks ahead of the pen")
  }
}
```

`stet run` prints each dab's place, starting with `dab at 0.0, 100.0`, and how many marks each frame has ahead of the pen.

For a larger example, run the demo from this folder. It draws a compass rose, with the ink that was taken back in red:

    stet build demo/main.stet -o tmp/demo && tmp/demo > tmp/rose.svg

## What every app needs
1. **Make one pipeline,** and put `with Ink = ink.new(…)` around both your own code and the stages. An event handler inside it just calls `push` or `receive`.
2. **Call `work` once for each stage,** each in a thread or a task of its own. A second call fails with `AlreadyStarted`.
3. **Push every sample,** including the lifts.
4. **Keep calling `receive`.** Paint the permanent marks on the drawing, and replace the last frame's temporary marks with the new ones. The pipeline fills up if nobody receives, so a thread that makes both calls mustn't wait in `push` forever.
5. **Close it when you're done,** and call `receive` until that returns false, since marks that you haven't received go when the pipeline does. Closing removes the temporary marks but doesn't lift the pen, so push a lift first, or the line may end short.

| Call | What it does |
|-|-|
| `new(settings)` | Makes a pipeline. `Settings` has the brush, the five settings for guessing, and the queues' sizes. Its `reserved_slots`, which is 256 by default, is how many real samples each queue holds. That decides when a push is refused, and how far the ink can fall behind. |
| `work(stage)` | Runs one stage until the pipeline is closed, or another stage has stopped. |
| `push(sample, timeout)` | Adds a real sample. It fails, and changes nothing, if the pipeline is full or closed, or a stage has stopped. |
| `receive(edit frame, timeout)` | Fills in the next frame. It returns false after the last, or fails then if a stage has stopped. |
| `close()` | Ends the input. Accepted samples still get their marks. |
| `resize(light_width, heavy_width)` | Changes the brush's widths at no pressure and at full pressure. |
| `stats()` | Says how the guessing is going. |

Without a timeout, `push` and `receive` don't wait for room or for marks, so one event loop can call both.

## Choosing the settings for a tablet
A sample that's just as it was guessed is a *hit*. Unless the brush has been resized, it *confirms* that guess, whose mark becomes permanent. A sample that differs from its guess takes back all the guesses, and is a *miss* unless it's near (see `tolerance`). The *lookahead* is how many samples the ink may run ahead for now, and repeated misses shorten it. `stats()` returns the hits, the near samples, the misses and the lookahead.

A real hand trembles, so nearly every guess misses, and with the defaults the lookahead sits at 1. These settings keep the ink ahead of it. None of them changes the finished drawing. A *distance* is the difference in x plus the difference in y, both taken as positive, in the tablet's units.

| Setting | Default | What it does | How to choose it |
|-|-|-|-|
| `max_guesses` | 4 | The most samples that the ink may run ahead. 0 turns guessing off. | The samples that come during your display's delay, rounded up, and one more for the default brush's smoothing. |
| `tolerance` | Unset | A sample within this distance of its guess is *near*, unless it's a lift. It takes back the guesses as a miss does, but keeps the lookahead as a hit does. | Start at 8 times the tremble, which is the most that x or y is off. Raise it until ordinary strokes give few misses in `stats()`. A slower tablet needs more, since a curve bends further between samples. |
| `span` | 1 | A guess carries on at the average rate of this many steps, up to 16. | The samples in about 8 ms. More steadies the ink, but makes it slower to follow a turn. |
| `reach` | Unset | The longest path that the guesses may make from the newest real sample, which limits overshoot. | The most overshoot that you can accept. The ink trails again whenever the pen covers more than this during the delay. |
| `swell` | Unset | The most that the guesses may *climb*, from 0 to 65,535, which keeps a landing from flashing a blot. The climb is the sum of each step's rise in pressure, from the newest real sample through each guess. A fall counts as 0. | The extra pressure that you can accept in a preview. With the default brush, 500 adds 1.7 to a dab's radius. The ink trails again whenever the pressure rises by more than this during the delay. |

A guess has to fit both `reach` and `swell`. One that doesn't is held back, with all after it, until confirmations have made room. Neither changes the stats.

Here's a set for each of two tablets that have 200 units to the millimeter, tremble by one unit, and show their ink 20 ms late. For other units, scale `tolerance` and `reach`, and if full pressure isn't 8,191, scale `swell`.

| Samples a second | `max_guesses` | `tolerance` | `span` | `reach` | `swell` | Gap from ink to pen | Overshoot at a sharp turn |
|-|-|-|-|-|-|-|-|
| 240 | 6 | 12 | 2 | 600 | 500 | 0.24 mm, from 1.8 mm with no guessing | 1.6 mm, from 4.1 mm with no `reach` |
| 1,000 | 21 | 8 | 8 | 500 | 500 | 0.17 mm, from 1.6 mm with no guessing | 2.2 mm, from 4.0 mm with no `reach` |

Those figures are for a made-up hand, so try them on your own. bench/hand.stet prints them, and shows what each setting adds:

    stet build bench/hand.stet -o tmp/hand && tmp/hand

### A tablet that goes quiet
If your tablet goes quiet when the pen is still, the ink will stay ahead of the pen. To bring it back, push the last sample `span` more times. That's once with the defaults, twice with the settings above for 240 samples a second, and 8 times with those for 1,000. Every guess is then that sample, whatever the other settings are, and fewer repeats may not be enough. Each repeat is a real sample, with a permanent mark of its own.

## The brush
### Changing its size
`resize` applies to every sample that's accepted after it, even in the middle of a stroke, and even if its push was already waiting for room. A new stroke lands at its new width, and one that's under way goes halfway to it with each sample. The temporary marks keep the old widths until the next sample.

Any thread may call it, at any time. It never waits for room or fails, and after a close or a stop it does nothing.

### Dots
Pressing harder where the pen landed grows its dot in steps, and may not grow it at all. The line's width goes halfway to the new pressure's with each sample, and a new dab is laid only once it has changed, since the last dab, by the brush's `spacing` percent of that width. So however long the pressure is held, the dot can end up to `spacing` percent short, and a lift doesn't make that up. The default is 20, so a dot that's held at full pressure ends with a radius from 25.6 to 32, and doesn't grow if it landed at 6,320 or more. For a closer fit, lower `spacing`.

## Keeping a pipeline in a variable
You can keep a `Pipeline` in a variable or a field, and lend it to one block after another:

```stet
type App { pipeline: ink.Pipeline }

fn App.on_sample(edit self, sample: Sample) {
  with Ink = edit @pipeline { ink.push(sample) }
}
```

- **With `edit`, it carries on where it was,** with its samples, marks, widths and stats, and any close or stop.
- **Without `edit`, the program doesn't build,** and the compiler says to add it. Nor does one that would copy a pipeline.
- **No stage runs between blocks,** and a `work` that's ended early has stopped for good. So the samples wait, up to `reserved_slots` of them, for a block that runs the stages until the close. That's why live ink needs one `with` around both the event loop and the stages.

## Cancels, deadlines and limits
Every `receive`, with any timeout, lets its thread's other tasks run, at most once a millisecond. It fails, and takes no marks, if its caller is canceled or past its deadline. So a drawing loop that's slower than the pen still shares its thread and can be ended, within three calls or a few milliseconds, whichever is longer. A `push` does the same when it finds no room.

If a limit on time or memory stops the caller of `receive`, the marks that it had taken count as delivered, and no later frame has them. So call `receive` outside such limits, and pass the frame to the work that needs one. If such a limit stops the caller of `push`, its sample may have been accepted.

### When a stage stops
A stage has *stopped* if its `work` started, and then a cancel, a deadline or a limit on time or memory ended it before it had passed on all of its work. One that hasn't started is only slow, and a `work` that fails with `AlreadyStarted` stops nothing. A stop is for good.
- `push` takes nothing, and fails with `StageStopped`, whose `stage` says which. So does a push that's waiting for room. After a close, it still says closed.
- Samples that had got past that stage still get their permanent marks, and the last frame has no temporary ones. After it, every `receive` fails with `StageStopped`, and none returns false.
- The other stages' `work` calls return without failing, and need no close. As after a close, the later ones first pass on what they have, so keep calling `receive` until it fails.
- `close` and `stats` work as usual.

To recover from a stop:
1. As you draw, keep each sample whose `push` succeeded, in order, with the `resize` calls that came between them, and count the permanent marks.
2. Each sample has exactly one mark, even a lift. So if you've received n marks when `receive` fails, the first n samples were drawn, and the rest weren't.
3. Make a new pipeline. It starts with the brush's own widths, so repeat the last `resize` from before the first sample that wasn't drawn.
4. Push the samples that weren't drawn, and repeat any later `resize` in its place. The first of those samples starts a new stroke.

## Speed
bench/day.stet times a day's drawing, which is 30 million samples, for an app that reads every dab:

    stet build bench/day.stet -o tmp/day
    tmp/day flood event_loop
    tmp/day paced threads

These are medians from a shared machine with four cores, where the times on threads vary by half or more from run to run.

| The app | The whole day, as fast as it's accepted | At a tablet's pace: sample to mark | Processor time in 10 s of that |
|-|-|-|-|
| Five threads, as in the example | 1.9 s | 0.1 ms | 1.4 s |
| One event loop, and three stage threads | 2.0 s, or 1.2 s when the machine is quiet | 0.1 ms | 1.6 s |
| Five tasks on one thread | 1.1 s | 0.003 ms | 0.2 s |

At a tablet's pace, nearly all of the delay and the processor time go on waking threads, and the 99th percentile there is about 1 ms. In a flood, threads spin briefly before they sleep, and each push spends about 17 ns on its lock. If you replay long recordings with more threads than cores, raise `reserved_slots`: at 4,096, five threads take about a second for the day.

A mark takes 48 bytes. The queues grow only as they're used, to about 100 KB in all with the default settings.

bench/main.stet compares guessing with no guessing, for steady and shaky hands.

## What's proved and what's only tested
The proofs hold for any settings, any order of the threads, and any stages that stop. They leave out locking, sleeping and waking, so they say that the marks which arrive are right, and not that they ever arrive.

| The promise | How it's checked |
|-|-|
| Guessing changes no permanent mark. | Proved. |
| The permanent marks come in the samples' order, with none skipped or repeated. Once `receive` returns false, all have come. | Proved. |
| Guesses never take a real sample's room. A push is refused only after a close or a stop, or when real samples fill the reserved slots, and then changes nothing. | Proved. |
| A frame's guesses keep within `reach` and `swell`. | Proved of their positions and pressures. A dab's radius comes on top, and the width that a pressure gives is only tested. |
| A `resize` applies to just the samples that are accepted after it. | Proved. That it never waits for room, and applies to a push that does, is only tested. |
| `receive` reports only a stage that has really stopped, and only once the samples that got past it have their marks. | Proved. That each kind of stop reaches the app, and that the other stages return, is only tested. |
| A guess is confirmed only if it, and every guess before it, matches its real sample. | Proved of the part that judges guesses. |
| A wrong guess leaves no trace, once the real sample's mark has come. | Proved of each stage. That the whole screen shows just the real samples and the guesses that follow from them is only tested. |
| Guesses follow `span`, the stats count them rightly, and repeated misses shorten the lookahead. | Proved of the parts that guess and count. |
| No queue overflows. Nor do the pipeline's parts panic in a push, a resize, a stage's work, a delivery, a close or a stop, unless a count in the stats passes 2^56. | Proved. |
| The line has the right shape, and a dot grows as described. | Only tested. The line is compared with a separate model of the brush. |
| Marks arrive, timeouts end, and every waiting caller hears of a close or a stop. | Only tested, by simulation and on real threads. |
| Guessing never holds up a real sample. | Only tested. |
| A drawing loop shares its thread, and hears of a cancel or a deadline in time. | Only tested. It's proved that every `receive` which succeeds has offered to yield. |
| Repeating a sample `span` times brings the ink back. | Only tested. |
| A kept pipeline carries on where it was, and can't be copied. | Only tested. |

Unless a row names a part or a call, its proof is about the whole pipeline, as proved.stet joins its real parts. That the package's calls join them in the same way is only tested. The proofs also leave out what happens to the caller of `push` or `receive`, which may be canceled, or stopped by a limit, as described above.

To check it all, run `stet prove --thorough` and then `stet test --thorough --scripts`. The top of ink.tests says where each topic's tests are, and NOTES.md has the finer rules.
