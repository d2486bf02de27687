# Notes

## Open questions
None.

## Rules that must always hold
1. My finished drawing is exactly what I'd have got with guessing turned off, whatever the settings are.
2. A guess is confirmed only if it, and every guess before it, is just where my pen really went. A near sample confirms nothing.
3. Guesses never take the queue space that's reserved for my real pen.
4. Ink from a wrong guess disappears as soon as the real sample's mark appears.
5. No sample that was accepted is lost, drawn twice or drawn out of order, however slow a thread is, while no stage stops. If `receive` returns false, every accepted sample's mark has been delivered. If it reports a stopped stage, the permanent marks so far are the first marks of my drawing with guessing off, with none skipped or repeated.
6. When the guesses keep missing, fewer are made.
7. A stopped stage never leaves `push` or `receive` waiting for good, while the other stages run.
8. Every caller that's waiting hears of a close, however many share a thread.
9. In every frame, the guesses behind the temporary marks make a path no longer than `reach`, from the sample of the last permanent mark, however slow a thread is.
10. A `resize` never changes the mark of a sample that was accepted before it, however slow a thread is.
11. However I hold a pipeline, no accepted sample is lost without a word.
12. In every frame, the guesses behind the temporary marks climb no more than `swell` from the sample of the last permanent mark, however slow a thread is.

## Other rules that a user would notice
- A guess carries on from the newest sample at the average rate of the stroke's last `span` steps, or of all its steps if it has fewer. Open guesses count as samples. The rates of x, y and pressure are each rounded to a whole number, with halves away from zero.
- Nothing is guessed before a stroke's second sample, and a lift is never guessed. A guess's pressure is kept from 1 to 65,535, and guessing ends where a guess would leave the tablet.
- The distance between two samples is their difference in x plus their difference in y, both taken as positive.
- A sample is near if it differs from its guess, isn't a lift, and is no further from it than `tolerance`. It squashes every open guess, as a miss does.
- A guess that would make the guessed path longer than `reach` is held back, with all after it, until confirmations have shortened the path. That never changes the stats.
- The guessed path's climb is the sum of its steps' rises in pressure, from the newest real sample through each open guess. A fall counts as 0. A guess that would make the climb more than `swell` is held back, with all after it, until confirmations have lowered it enough. That never changes the stats either, and a guess has to fit both limits.
- A guess has to match a sample's pressure as well as its position, since pressure sets the width. So a tablet with noisy pressure gets few confirmations. It still gets temporary marks.
- The lookahead starts at `max_guesses`. A miss that follows a miss halves it, and a hit or a near sample that follows either adds one. It carries over between strokes.
- The lookahead never falls below 1 while guessing is on, since that guess is how we learn that the pen is predictable again.
- Only misses in a row count as repeated. So a pen that misses on every other sample keeps its full lookahead.
- The default `reserved_slots` is 256. It decides when a push is refused, and how far the ink can fall behind.
- The stats count each sample that could have been guessed as a hit, near or a miss, even if `reach` or `swell` held its guess back, or it was in a burst that came before any stage saw the guess. So they don't depend on the threads' timing.
- Once a stage has taken 32 or more samples at a time, the next ones wait until they fill the first queue, or for about 0.1 ms. Under a test's simulated clock that's 1 ms. In such a flood, a call that has to wait spins first, on top of its timeout. That takes about 40 microseconds, or if its thread has a busy task, a millisecond and then the rest of that task's turn.
- A pressure of 0 ends the stroke, and the smoothed line then runs on to within one dab's spacing of where the pen last touched. The lifted sample's position is ignored, and further ones make empty marks.
- Pressure above the brush's `full_pressure` counts as full.
- A change of width counts as travel. So a pen that stays where it landed lays a new dab only once the line's width has changed, since the last dab, by `spacing` percent of that width, taken as the narrower of before and after the sample. Pressing harder may therefore not grow a dot at all, and its last dab can be short of the line's width by anything less than `spacing` percent.
- A sample has the widths of the last `resize` before it was accepted, or the brush's if there was none. That includes a lift, and a push that was waiting for room during the call.
- After a `resize`, a new stroke lands at its new width. One that's under way carries on, and its width goes halfway to the new one with each sample.
- A guess has the widths of the newest real sample, so a `resize` leaves the temporary marks as they are until the next sample. If that has other widths, it squashes every open guess. It still counts as a hit if it's just where it was guessed.
- Closing removes the temporary marks, but doesn't lift the pen.
- Each stage of a pipeline can be started once. After a close or a stop, make a new pipeline, as you must to change any part of the brush but its widths.
- A stage has started once its `work` has made its first change, which is to register. A caller that's already over a limit may be stopped before that. The stage then hasn't started, and `work` can be called again.
- If several stages stop, a failure may name any of them, and not always the same one. A caller that's canceled too may get either failure.
- A stage that stops after a close is reported by `receive` even if every mark had got past it.
- A `receive` that reports a stopped stage empties its frame, as one that returns false does. One that fails for a cancel or a deadline leaves its frame as it was, and fails so even after the last mark.
- A `push` or `receive` that's stopped by a limit on its time or memory leaves the pipeline working. But a stopped `push` may have been accepted, and the marks that a stopped `receive` had taken count as delivered, though they go with its frame.
