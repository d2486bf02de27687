# Reviews

## 2027-01-08, at a79f494, after `resize`
**No bug found.** I tried these from a separate program that imports the package, where README.md's example also builds and runs:
- About 2,800 random drawings, a million samples in all, against a model in Python. It checked the stats, each permanent and temporary mark's count and end dabs, and that every guess arrives when the pen rests. They had the edges of each setting and of the tablet, repeated and undone resizes, bursts and a slow app, on one, two and five threads.
- 3,000 drawings on five threads, with a resize before each sample and random deadlines on one to three stages. None hung, or lost a mark without reporting a stop.
- Up to four threads that resize without pause beside a pen at a tablet's pace. No push was refused.
- A day of 30 million samples, with a resize before each (4 s), and with every thread under a memory limit. Also queues of 1 and of 2^32 − 1 slots with 255 guesses, and one pipeline inside a copy of itself.

### For the owner to decide
Each of these looks deliberate or follows from a ticket, but could hurt a user. I saw each one. Settings are the defaults, and pressure is 8191, unless given.

1. **A drawing loop that's slower than the pen holds up its thread's other tasks, and misses its deadline.** `receive` only lets them run, or fails, when it finds nothing new. With a sample every 4 ms for 5 s and 16 ms of painting a frame, it always found something. A task on that thread that was due to call `resize` at 100 ms ran at 5 s, after the last sample. The loop's 200 ms deadline was never reported, with no timeout or with `forever`. Both were on time once the loop called `tasks.yield_now()`, which README.md's example doesn't.
2. **A still dot doesn't always grow,** though NOTES.md says that pressing harder grows it. It needs a whole dab's spacing of growth, as the ticket's case 3 implies. Land at pressure 6700, hold 8191 for 50 samples and lift: the only dab has radius 26.9, where full pressure is 32. With `spacing` 100 and a landing at 4000, it stays at 17.7. Resizing from 64 to 74 under a still pen adds no ink either.
3. **Turning the dial up just before a lift leaves a permanent blot that was never previewed.** Push x = 0, 100 and 200, and resize to 8 and 500. The temporary marks keep radius 32. The lift then lays 18 dabs that swell to radius 136.
4. **A limit on the caller of `receive` loses marks, and the drawing still ends normally.** With `reserved_slots` 2,000 and 2,001 samples, a `receive` under a 32 KB limit was stopped. Later ones gave one mark, and then false. An earlier ticket accepted this.
5. **A limit on the caller of `push` can put out README.md's way of telling which samples were drawn.** In 13 of 20 runs where a limit on processor time stopped the pen, there was one more mark than pushes that the app had recorded as succeeding.
6. **Closing with the pen down cuts the stroke short.** Push x = 0, 100 and 200, and close. The last dab is at x 115.
7. **A tablet that goes quiet leaves ink ahead of the pen.** After those three pushes and no close, the temporary ink stays out to x 499.
8. **A stop isn't reported by `receive` until the later stages start.** With smoothing stopped and the others never started, it waited out its whole 2 s and returned true.
9. **The lookahead can suit the pen badly.** A zigzag that misses on 99 of 198 samples keeps all 4 guesses. A ruled line whose pressure flickers by 1 gets no hits, and 1 guess. An earlier ticket accepted both.
