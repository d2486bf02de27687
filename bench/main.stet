// Times the pipeline on real threads, and fails if guessing changes a checksum of the permanent
// dabs. One thread both pushes and receives, as an app's event loop would, so it wants four cores.

import ink { Frame, Ink, Mark, Sample, Settings }
import tasks
import ./event_loop

const hour_of_samples = 3_600_000  // At 1,000 a second.

// How many samples the pen goes before it changes course.
table Hand | run_length: Int {
  steady   | 200
  wavering | 4
  shaky    | 1
}

data MarksDiffer { hand: Hand }

fn main() { compare_hands(hour_of_samples) }

pub fn compare_hands(sample_count: Size) {
  for hand in Hand.all {
    script = scribble(hand, sample_count)
    Console.print("A {hand} hand")
    if measure(script, max_guesses: 0) != measure(script, max_guesses: 4) {
      fail MarksDiffer { hand }
    }
  }
}

// Returns the checksum.
fn measure(script: [Sample], max_guesses: u8) -> u64 {
  Console.print("  with up to {max_guesses} guesses")
  with Ink = ink.new(Settings { max_guesses }), Answer = Checksum {} {
    event_loop.beside_stage_threads(() => run_app(script))
    Answer.get()
  }
}

// One second of each hour goes at a tablet's pace, and the rest as fast as it can.
fn run_app(script: [Sample]) {
  var checksum: u64 = 0
  paced = script.size / 3600
  time_delay(script[..paced], edit checksum)
  time_flood(script[paced..], edit checksum)
  Answer.set(checksum)
}

fn scribble(hand: Hand, count: Size) -> List<Sample> {
  var samples = List<Sample>(), x = 0, y = 0
  for n in 0..count {
    course = n / hand.run_length
    (x, y) = (x + course * 7 % 41 - 20, y + course * 11 % 37 - 18)
    samples.push(Sample { x: i32(x), y: i32(y), pressure: if n % 1000 == 999 { 0 } else { 4000 } })
  }

  samples
}

// Every thread has gone to sleep before each sample, so this includes the time to wake them.
fn time_delay(script: [Sample], edit checksum: u64) {
  var frame = Frame {}, delays = List<Int>()
  for sample in script {
    _ = tasks.sleep(1ms)
    start = Clock.monotonic()
    ink.push(sample)
    while ink.receive(edit frame, forever) and frame.permanent.is_empty() {}
    delays.push((Clock.monotonic() - start).micros())
    mix(edit checksum, frame.permanent)
  }

  delays.sort()
  (median, slow) = (delays[delays.size / 2], delays[delays.size * 99 / 100])
  Console.print("    sample to mark: median {median} us, 99th percentile {slow} us")
}

fn time_flood(script: [Sample], edit checksum: u64) {
  start = Clock.monotonic()
  event_loop.flood(script, frame => mix(edit checksum, frame.permanent))
  millions = F64(script.size) / F64((Clock.monotonic() - start).micros())
  stats = ink.stats()
  Console.print(
    "    {millions.to_fixed(1)} million samples a second, {stats.hits} hits, {stats.misses} misses"
  )
}

fn mix(edit checksum: u64, marks: [Mark]) {
  for mark in marks {
    mark.each_dab(dab => {
      for part in [dab.x, dab.y, dab.radius] {
        checksum = (checksum.rotate_left(23) ^ part.bits()) *% 0x9e37_79b9_7f4a_7c15
      }
    })
  }
}

// This carries the app's checksum out of its thread.
locked port Answer = Checksum { set, get }
type Checksum { value: u64 = 0 }

fn Checksum.set(edit self, value: u64) { @value = value }

fn Checksum.get(self) -> u64 { @value }
