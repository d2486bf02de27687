# Notes

## Open questions
None.

## Rules that must always hold
1. My finished drawing is exactly what I'd have got with guessing turned off, whatever the settings are.
2. A guess is confirmed only if it, and every guess before it, is just where my pen really went. A near sample confirms nothing.
3. Guesses never take the queue space that's reserved for my real pen.
4. Ink from a wrong guess disappears as soon as the real sample's mark appears.
5. No accepted sample is drawn twice, drawn out of order or lost without a word, however slow a thread is and however I hold the pipeline. None is lost at all while no stage stops, and if `receive` returns false, every one's mark has been delivered. If it reports a stopped stage, the permanent marks so far are the first marks of my drawing with guessing off.
6. When the guesses keep missing, fewer are made.
7. Every caller that's waiting hears of a close, however many share a thread. Nor does a stopped stage leave `push` or `receive` waiting for good, while the other stages run.
8. In every frame, the guesses behind the temporary marks make a path, from the sample of the last permanent mark, that's no longer than `reach` and climbs no more than `swell`, however slow a thread is.
9. A `resize` never changes the mark of a sample that was accepted before it, however slow a thread is.

## Other rules that a user would notice
### Guesses
- A guess carries on from the newest sample, and earlier guesses count as samples. If the stroke has fewer than `span` steps, it takes the average rate of them all. The rates of x, y and pressure are each rounded to a whole number, with halves away from zero.
- Nothing is guessed before a stroke's second sample, and a lift is never guessed. A guess's pressure is kept from 1 to 65,535, and guessing ends where a guess would leave the tablet.
- A guess has to match a sample's pressure as well as its position, since pressure sets the width. So a tablet with noisy pressure gets few confirmations. It still gets temporary marks.
- The lookahead starts at `max_guesses`, and carries over between strokes. A miss that follows a miss halves it, so a pen that misses on every other sample keeps it all. A hit or a near sample that follows either adds one. It never falls below 1 while guessing is on, since that guess is how we learn that the pen is predictable again.
- The stats count each sample that could have been guessed as a hit, near or a miss, even if its guess was held back, or it was in a burst that came before any stage saw the guess. So they don't depend on the threads' timing.

### The line
- At a lift, the smoothed line runs on to within one dab's spacing of where the pen last touched. The lifted sample's position is ignored, and further ones make empty marks.
- Pressure above the brush's `full_pressure` counts as full.
- A change of width counts as travel. The distance between dabs is `spacing` percent of the line's width, taken as the narrower of before and after the sample.
- A `resize` applies to a lift too. To change any other part of the brush, make a new pipeline.
- A guess has the widths of the newest real sample. If the next sample has other widths, it takes back all the guesses, but still counts as a hit if it's just where it was guessed.

### Waiting and stopping
- Once a stage has taken 32 or more samples at a time, the next ones wait until they fill the first queue, or for about 0.1 ms. Under a test's simulated clock that's 1 ms. In such a flood, a call that has to wait spins first, on top of its timeout. That takes about 40 microseconds, or if its thread has a busy task, a millisecond and then the rest of that task's turn.
- A stage has started once its `work` has made its first change, which is to register. A caller that's already over a limit may be stopped before that, and `work` can then be called again.
- If several stages stop, a failure may name any of them, and not always the same one. A caller that's canceled too may get either failure.
- A stage that stops after a close is reported by `receive` even if every mark had got past it.
- A `receive` that reports a stopped stage empties its frame, as one that returns false does. One that fails for a cancel or a deadline leaves its frame as it was, and fails so even after the last mark.
- A `push` or `receive` that's stopped by a limit on its time or memory leaves the pipeline working.
