# Reviews

## 2027-01-09, at 82484da, a second look
**One bug found.** I looked where the review below didn't, from a separate program that imports the package.

### Bug: a pipeline that's kept between two `with` blocks loses its samples without a word
```stet
var pipeline = ink.new()
with Ink = edit pipeline {
  for x in [0, 100, 200] { ink.push(Sample { x: i32(x), y: 0, pressure: 8191 }) }
}

with Ink = edit pipeline {
  ink.close()
  // Run the three stages, and call `receive` until it returns false.
}
```
- **The right answer** is 3 marks and 1 hit, as it is with one block. All three pushes succeeded, and rule 5 in NOTES.md says that if `receive` returns false, every accepted sample's mark has been delivered. If a pipeline can't be used like this, the program should be refused, or a call should fail.
- **What it did:** no marks and no hits, and `receive` returned false. Neither `stet check` nor `stet release` warned of it. `with Ink = pipeline`, without `edit`, loses the samples too.
- **An app would meet it** by keeping the public `Pipeline` in a field, and writing `with Ink = edit @pipeline { … }` in each event's handler. That's Stet's usual way to keep a provider's changes, and it worked for a provider of my own. With such handlers, 1,000 pushes were accepted and none was drawn, a `resize` to 8 and 100 was forgotten (radius 32, and not 50), and a push was accepted after a `close`.
- The comment at the top of ink.stet does say to make every call inside `with Ink = ink.new(…)`, and an app that does so is safe. README.md's example does so, but neither README.md nor NOTES.md gives it as a rule.

### What else I tried, with nothing wrong
- A day's flood on one core, on two, and paused and resumed many times, and a tenth of one with every core busy. The checksums agreed, and none took more than 7 s.
- Three pens and three receivers on threads of their own, with queues of 1, 31 to 33, 256 and 257 slots. The marks added up.
- An app that only polls, with the stages as tasks and as threads, and two threads that read `stats` without pause.
- 300,000 pipelines one after another, 4,000 at once, and millions of calls with an hour's timeout. Memory didn't grow with use. An idle pipeline and a full one use next to no processor time.
- 4,000 random strokes and brushes, with `spacing` up to 80. Each had no break, and the same dabs when it was drawn twice, or turned and moved to the tablet's corner.
- A release of the package, and of an app with its own ports named `Pen` and `Canvas`. The demo runs, and bench/hand.stet prints README.md's figures.

### For the owner to decide
I saw each of these, and they're in addition to the nine below. "The 1,000 set" and "the 240 set" are README.md's settings for those tablets. Pressure is 4000 unless given.

1. **Pushing the last sample again, as README.md advises for a quiet tablet, doesn't bring the ink back with the settings that it recommends.** With the 1,000 set, move 8 units a sample to x 240, and stop. The ink is out to x 396, and after one repeat it's still at 375. It takes 6 repeats to come back. With the 240 set and 80 units a sample, one repeat leaves it 137 units ahead. Once is enough only with `span` 1.
2. **A light landing flashes a blot, which `reach` doesn't limit.** With the 1,000 set, land at x 0 and move a unit a sample, with pressures 100, 600, 900, 1000 and 1000. No permanent dab's radius is over 6.3, but the temporary ones reach 29.8. With a still pen and `reach` 0, they reach 28.3.
3. **A pen that outruns `reach` in one step gets no guesses at all,** just when the ink trails most. With the 240 set, that's a diagonal of 301 units a sample in x and in y, or about 510 mm a second. `stats` still shows a lookahead of 6.
4. **README.md's way to recover from a stop leaves out the widths.** It says to keep the samples, but a new pipeline starts at the brush's widths, and no call returns the resized ones. A tap at full pressure that was accepted after a resize to 8 and 200 is redrawn with radius 32, and not 100.
5. **With strong smoothing, a lift ends a curve with a long straight line.** With `smoothing` 99, draw (20i, (i − 50)²) for i from 0 to 100, and lift. The lift's mark runs straight from (743, 1465) to (1998, 2498), and the temporary marks never showed it.

## 2027-01-08, at a79f494, after `resize`
**No bug found.** I tried these from a separate program that imports the package, where README.md's example also builds and runs:
- About 2,800 random drawings, a million samples in all, against a model in Python. It checked the stats, each permanent and temporary mark's count and end dabs, and that every guess arrives when the pen rests. They had the edges of each setting and of the tablet, repeated and undone resizes, bursts and a slow app, on one, two and five threads.
- 3,000 drawings on five threads, with a resize before each sample and random deadlines on one to three stages. None hung, or lost a mark without reporting a stop.
- Up to four threads that resize without pause beside a pen at a tablet's pace. No push was refused.
- A day of 30 million samples, with a resize before each (4 s), and with every thread under a memory limit. Also queues of 1 and of 2^32 − 1 slots with 255 guesses, and one pipeline inside a copy of itself.

### For the owner to decide
Each of these looks deliberate or follows from a ticket, but could hurt a user. I saw each one. Settings are the defaults, and pressure is 8191, unless given.

1. **A drawing loop that's slower than the pen holds up its thread's other tasks, and misses its deadline.** `receive` only lets them run, or fails, when it finds nothing new. With a sample every 4 ms for 5 s and 16 ms of painting a frame, it always found something. A task on that thread that was due to call `resize` at 100 ms ran at 5 s, after the last sample. The loop's 200 ms deadline was never reported, with no timeout or with `forever`. Both were on time once the loop called `tasks.yield_now()`, which README.md's example doesn't.
2. **A still dot doesn't always grow,** though NOTES.md says that pressing harder grows it. It needs a whole dab's spacing of growth, as the ticket's case 3 implies. Land at pressure 6700, hold 8191 for 50 samples and lift: the only dab has radius 26.9, where full pressure is 32. With `spacing` 100 and a landing at 4000, it stays at 17.7. Resizing from 64 to 74 under a still pen adds no ink either.
3. **Turning the dial up just before a lift leaves a permanent blot that was never previewed.** Push x = 0, 100 and 200, and resize to 8 and 500. The temporary marks keep radius 32. The lift then lays 18 dabs that swell to radius 136.
4. **A limit on the caller of `receive` loses marks, and the drawing still ends normally.** With `reserved_slots` 2,000 and 2,001 samples, a `receive` under a 32 KB limit was stopped. Later ones gave one mark, and then false. An earlier ticket accepted this.
5. **A limit on the caller of `push` can put out README.md's way of telling which samples were drawn.** In 13 of 20 runs where a limit on processor time stopped the pen, there was one more mark than pushes that the app had recorded as succeeding.
6. **Closing with the pen down cuts the stroke short.** Push x = 0, 100 and 200, and close. The last dab is at x 115.
7. **A tablet that goes quiet leaves ink ahead of the pen.** After those three pushes and no close, the temporary ink stays out to x 499.
8. **A stop isn't reported by `receive` until the later stages start.** With smoothing stopped and the others never started, it waited out its whole 2 s and returned true.
9. **The lookahead can suit the pen badly.** A zigzag that misses on 99 of 198 samples keeps all 4 guesses. A ruled line whose pressure flickers by 1 gets no hits, and 1 guess. An earlier ticket accepted both.
