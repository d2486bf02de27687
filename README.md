# ink
A Stet package that keeps a drawn line from trailing behind the pen. It guesses the next few samples, and sends them after the real ones through three threads, which smooth the path, choose its width and stamp it with dabs. Each real sample then confirms the oldest guess, or squashes them all and rolls each stage back to a checkpoint.

    push ─ guesser ═ smoothing ═ width ═ stamping ═ receive

## Using it
Add the package with `stet add DIR studio/ink`, where DIR is this folder, and put `may use tasks` below its entry in your package.stet.

```stet
import cores
import studio/ink { Frame, Ink, Sample }
import tasks

fn main() {
  with Ink = ink.new() {
    cores.each(5, core => match core {
      0 => draw()
      1 => read_pen()
      else => ink.work(ink.Stage.all[core - 2])
    })
  }
}

fn read_pen() {
  for step in 0..10 {
    ink.push(Sample { x: i32(step * 30), y: 100, pressure: 4000 }, forever)
    _ = tasks.sleep(4ms)
  }

  ink.push(Sample { x: 270, y: 100, pressure: 0 }, forever)  // The pen is lifted.
  ink.close()
}

fn draw() {
  var frame = Frame {}
  while ink.receive(edit frame, forever) {
    // Paint these on the drawing.
    for mark in frame.permanent {
      mark.each_dab(dab => Console.print("dab at {dab.x.to_fixed(1)}, {dab.y.to_fixed(1)}"))
    }

    // Clear an overlay, and paint these on it.
    Console.print("{frame.temporary.size} marks ahead of the pen")
  }
}
```

| Call | What it does |
|-|-|
| `new(settings)` | Makes a pipeline. `Settings` has the brush, the queues' sizes and the five settings for guessing, below. |
| `work(stage)` | Runs one stage until the pipeline is closed, or another stage has stopped. Your app starts the threads, and may use tasks instead. |
| `push(sample, timeout)` | Adds a real sample. It fails, and changes nothing, if the pipeline is full or closed, or a stage has stopped. |
| `resize(light_width, heavy_width)` | Changes the brush's widths for every sample that's accepted after it, even in the middle of a stroke. Any thread may call it, at any time. It never waits for room or fails, and after a close or a stop it does nothing. |
| `receive(edit frame, timeout)` | Gets the new permanent marks, one for each sample, and all the temporary ones. It returns false after the last, or fails then if a stage has stopped. |
| `close()` | Ends the input. Accepted samples still get their marks. |
| `stats()` | Returns the hits, the near samples, the misses and the current lookahead. |

Without a timeout, `push` and `receive` don't wait for room or for marks, so one event loop can call both. A `push` that finds no room lets the thread's other tasks run, at most once a millisecond, and fails if its caller is canceled or past its deadline. Every `receive` does that, with any timeout, and takes no marks if it fails so. A drawing loop that's slower than the pen therefore still shares its thread and can be ended, within three calls or a few milliseconds, whichever is longer.

If your tablet goes quiet when the pen is still, the ink will stay ahead of the pen. To bring it back, push the last sample `span` more times. That's once with the defaults, twice with the settings below for 240 samples a second, and 8 times with those for 1,000. Every guess is then that sample, whatever the other settings are, and fewer repeats may not be enough. Each repeat is a real sample, with a permanent mark of its own.

If a limit on time or memory stops the caller of `receive`, the marks that it had taken count as delivered, and no later frame has them. So call `receive` outside such limits, and pass the frame to the work that needs one.

After a `resize`, a new stroke lands at its new width, and one that's under way goes halfway to it with each sample. The temporary marks keep the old widths until the next sample.

Pressing harder where the pen landed grows its dot in steps, and may not grow it at all. The line's width goes halfway to the new pressure's with each sample, and a new dab is laid only once it has changed, since the last dab, by the brush's `spacing` percent of that width. So however long the pressure is held, the dot can end up to `spacing` percent short, and a lift doesn't make that up. The default is 20, so a dot that's held at full pressure ends with a radius from 25.6 to 32, and doesn't grow if it landed at 6,320 or more. For a closer fit, lower `spacing`.

The demo draws a compass rose, with the ink that was taken back in red:

    stet build demo/main.stet -o tmp/demo && tmp/demo > tmp/rose.svg

## Holding a pipeline
An app with event handlers should put one `with Ink = ink.new(…)` around both its event loop and the stages' threads, as above. Each handler then just calls `push` or `receive`, with no `with` of its own.

You can also keep a `Pipeline` in a variable or a field, and lend it to one block after another:

```stet
type App { pipeline: ink.Pipeline }

fn App.on_sample(edit self, sample: Sample) {
  with Ink = edit @pipeline { ink.push(sample) }
}
```

- **With `edit`, it carries on where it was,** with its samples, marks, widths and stats, and any close or stop.
- **Without `edit`, the program doesn't build,** and the compiler says to add it. Nor does one that would copy a pipeline.
- **No stage runs between blocks,** and a `work` that's ended early has stopped for good. So the samples wait, up to `reserved_slots` of them, for a block that runs the stages until the close. That's why live ink needs the one outer `with`.

Marks that you haven't received go when the pipeline does. So before you drop it, close it and call `receive` until that returns false.

## Choosing the settings for a tablet
A real hand trembles, so nearly every guess misses, and with the defaults the lookahead sits at 1. These settings keep the ink ahead of it. None of them changes the finished drawing. A *distance* is the difference in x plus the difference in y, both taken as positive, in the tablet's units.

| Setting | Default | What it does | How to choose it |
|-|-|-|-|
| `max_guesses` | 4 | The most samples that the ink may run ahead. 0 turns guessing off. | The samples that come during your display's delay, rounded up, and one more for the default brush's smoothing. |
| `tolerance` | Unset | A sample within this distance of its guess is *near*, unless it's a lift. It squashes the guesses as a miss does, but keeps the lookahead as a hit does. | Start at 8 times the tremble, which is the most that x or y is off. Raise it until ordinary strokes give few misses in `stats()`. A slower tablet needs more, since a curve bends further between samples. |
| `span` | 1 | A guess carries on at the average rate of this many steps, up to 16. | The samples in about 8 ms. More steadies the ink, but makes it slower to follow a turn. |
| `reach` | Unset | The longest path that the guesses may make from the newest real sample, which limits overshoot. | The most overshoot that you can accept. The ink trails again whenever the pen covers more than this during the delay. |
| `swell` | Unset | The most that the guesses may *climb*, from 0 to 65,535, which keeps a landing from flashing a blot. The climb is the sum of each step's rise in pressure, from the newest real sample through each guess. A fall counts as 0. | The extra pressure that you can accept in a preview. With the default brush, 500 adds 1.7 to a dab's radius. The ink trails again whenever the pressure rises by more than this during the delay. |

A guess has to fit both `reach` and `swell`. One that doesn't is held back, with all after it, until confirmations have made room. Neither changes the stats.

Here's a set for each of two tablets that have 200 units to the millimeter, tremble by one unit, and show their ink 20 ms late. For other units, scale `tolerance` and `reach`, and if full pressure isn't 8,191, scale `swell`.

| Samples a second | `max_guesses` | `tolerance` | `span` | `reach` | `swell` | Gap from ink to pen | Overshoot at a sharp turn |
|-|-|-|-|-|-|-|-|
| 240 | 6 | 12 | 2 | 600 | 500 | 0.24 mm, from 1.8 mm with no guessing | 1.6 mm, from 4.1 mm with no `reach` |
| 1,000 | 21 | 8 | 8 | 500 | 500 | 0.17 mm, from 1.6 mm with no guessing | 2.2 mm, from 4.0 mm with no `reach` |

Those figures are for a made-up hand, so try them on your own. bench/hand.stet prints them, and shows what each setting adds:

    stet build bench/hand.stet -o tmp/hand && tmp/hand

## When a stage stops
A stage has *stopped* if its `work` started, and then a cancel, a deadline or a limit on time or memory ended it before it had passed on its last batch. One that hasn't started is only slow, and a `work` that fails with `AlreadyStarted` stops nothing. A stop is for good, so make a new pipeline.
- `push` takes nothing, and fails with `StageStopped`, whose `stage` says which. So does a push that's waiting for room. After a close, it still says closed.
- Samples that had got past that stage still get their permanent marks, and the last frame has no temporary ones. After it, every `receive` fails with `StageStopped`, and none returns false.
- The other stages' `work` calls return without failing, and need no close. As after a close, the later ones first pass on what they have, so keep calling `receive` until it fails.
- `close` and `stats` work as usual.

To tell which samples weren't drawn, keep each one whose `push` succeeded, in order, and count the permanent marks. Each sample has exactly one mark, even a lift. So if you've received n marks when `receive` fails, the first n samples were drawn, and the rest weren't. A new pipeline starts a new stroke at the first sample that you push to it.

## Speed
bench/day.stet times a day's drawing, which is 30 million samples, for an app that reads every dab:

    stet build bench/day.stet -o tmp/day
    tmp/day flood event_loop
    tmp/day paced threads

These are medians from a shared machine with four cores, where the times on threads vary by half or more from run to run.

| The app | The whole day, as fast as it's accepted | At a tablet's pace: sample to mark | Processor time in 10 s of that |
|-|-|-|-|
| Five threads, as above | 1.9 s | 0.1 ms | 1.4 s |
| One event loop, and three stage threads | 2.0 s, or 1.2 s when the machine is quiet | 0.1 ms | 1.6 s |
| Five tasks on one thread | 1.1 s | 0.003 ms | 0.2 s |

At a tablet's pace, nearly all of the delay and the processor time go on waking threads, and the 99th percentile there is about 1 ms. In a flood, threads spin briefly before they sleep, and each push spends about 17 ns on its lock. If you replay long recordings with more threads than cores, raise `reserved_slots`: at 4,096, five threads take about a second for the day.

A mark takes 48 bytes. The queues grow only as they're used, to about 100 KB in all with the default settings.

bench/main.stet compares guessing with no guessing, for steady and shaky hands.

## What's proved
proved.stet joins the pipeline's real parts, and proves these for any settings, any order of the threads, and any stages that stop. The *plain loop* smooths, widens and stamps one sample at a time, with no guesses or threads.
- **The permanent marks are those with guessing turned off.** The ones delivered so far are always the plain loop's first marks for the accepted samples. When `receive` returns false, all have been delivered and no stage has stopped.
- **A `resize` applies to just the samples that are accepted after it.** Each sample has the widths of the last `resize` before it, or the brush's if there was none, and no later one changes its mark. A `resize` makes no permanent mark, takes no slot and leaves the stats alone. After a close or a stop it changes nothing.
- **The guesses in a frame stay within `reach` and `swell`.** The temporary marks are those of a path that starts at the last permanent mark's sample, is no longer than `reach` and climbs no more than `swell`. That limits the guessed positions and pressures. A dab's radius comes on top of the one, and the width that the brush makes of the other is only tested.
- **`receive` reports a stop only for a stage that has stopped.** By then, just the samples that got past every stopped stage have their marks, no temporary mark is left, and no more samples can be accepted.
- **An accepted sample is kept, and a refused one changes nothing.** A sample is refused only after a close or a stop, or if real samples fill the first queue's reserved slots.
- **No queue overflows, and nothing is confirmed that wasn't guessed.** Nor can the parts panic in a push, a resize, a stage's work, a delivery, a close or a stop, unless a count in the stats passes 2^56.

These proofs leave out what happens to the caller of `push` or `receive`. Either call can also fail because its caller is canceled or past its deadline. And if a limit on time or memory stops the caller, its sample may have been accepted, or marks that count as delivered may never reach the app.

The rest are proved of single parts. A guess is *open* until it's confirmed or squashed.
- **Confirming.** An open guess is confirmed exactly when it, and each open guess before it, equals its real sample and has the same widths. The first that doesn't is squashed, with all after it.
- **The stats.** A sample that confirms a guess is a hit. One that differs from its guess is near if it's touching and within `tolerance`, and otherwise a miss. With guessing on, the stats depend on the accepted samples, and not on bursts, resizes, `reach` or `swell`. With it off, they stay at 0.
- **The lookahead.** A miss that follows a miss halves it, down to 1. A hit or a near sample that follows either adds one, up to `max_guesses`.
- **Each guess** carries on at the rounded average rate of its stroke's last `span` steps, or of all of them if there are fewer.
- **Guesses are made and passed on.** Until a close or a stop, a first stage that has caught up with the pen gets as many as the lookahead, `reach`, `swell` and its queue allow, unless the pen is lifted, has only just landed or would leave the tablet. From there on, a guess is held back only for lack of room, or behind a real sample.
- **Each of the three stages** sends on just what it would make of the same input without guessing, so a squashed guess leaves no trace. In each turn it moves as many real samples as the next queue has room for. It finishes only if its input has ended or a stage has stopped.
- **Each queue** gives its reserved slots only to real samples, offers every one that's free, and doesn't lose, repeat or reorder a real sample or an open guess.
- **A frame** has each new permanent mark once. Its temporary marks are the guesses that the last stage has sent and not yet confirmed or squashed, so a wrong guess can show until the real sample's mark arrives. The last frame has none.
- **When a stage stops,** both ends are told before its output is ended, so `receive` can't take the stop for a close.
- **`push`** gets its sample accepted at most once however long it waits, and has done so if it succeeds.
- **`receive`** never succeeds without having called `yield_or_fail`. That this lets the thread's other tasks run, and reports a cancel or a deadline, is only tested.
- **The brush's steps** don't allocate or panic, and a mark unpacks to the numbers that were packed into it.

## What's only tested
The proofs leave out locking, sleeping and waking. They say that the marks which arrive are right, and not that they ever arrive. These are tested:
- That the steps turn a sample's widths into the right dabs, at a landing, within a stroke and at a lift. And that a `resize` doesn't wait for room, and applies to a push that does.
- That `work` and ports.stet connect the parts as proved.stet does, and that a stage's loop takes turns until the last.
- That a kept pipeline carries on from block to block, and that the compiler refuses to copy one or to lend it without `edit`.
- Locks, wake-ups, spinning, timeouts and closing, by simulation and on real threads. That includes that a failed `push` or `receive` has taken nothing, and that `receive` fills its frame only once.
- That every waiting caller hears of a close or a stop, however many share a thread.
- That a cancel, a deadline or a limit on time or memory runs a stage's cleanup to its end, that the failure then reaches `push` and `receive`, and that the other stages return. And that a late start, a second `work` or a limit after the last batch stops nothing.
- That a drawing loop shares its thread and hears of a cancel or a deadline in time, even if it always finds new marks. That a `push` which only polls hears of one once it finds no room, and that a busy task on the same thread delays a timeout or a sample by only a few of its turns.
- That a caller which is stopped by a limit on its time or memory, just after a locked call, still wakes the stage that it gave work to.
- That the whole screen shows the real samples and then just the guesses that follow from those, and that guessing never costs a real sample a turn. Generated schedules stall each thread in turn, and resize between any two turns.
- That `span` repeats of a sample make every guess that sample.
- When a still dot grows, and how far short it can end.
- The shape of the line, against a model that lays one dab at a time, and a packed mark's dabs against a plain one's, bit for bit. The proofs' plain loop uses the same three steps, so it would share their mistakes.
