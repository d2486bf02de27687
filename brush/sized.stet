// The brush's widths can change between any two samples, so each sample carries its own through the
// steps. Its mark then doesn't depend on when a stage gets to it.

import ../sample { Sample }

// In the tablet's units.
pub type Width = u16 where it > 0

// The line's width at no pressure and at full pressure. Either may be the larger.
pub data Widths { light: Width, heavy: Width }

pub data SizedSample { sample: Sample, widths: Widths }

pub spec fn with_widths(samples: [Sample], widths: Widths) -> [SizedSample] {
  samples.map(sample => SizedSample { sample, widths })
}

pub spec fn samples_of(items: [SizedSample]) -> [Sample] { items.map(item => item.sample) }

// Growing a list all at once is quicker than pushing, if it gains at least about this many items.
const bulk_size = 16

pub inline fn add_with_widths(edit items: List<SizedSample>, samples: [Sample], widths: Widths) {
  claim items == old items + with_widths(samples, widths)

  if samples.size < bulk_size {
    for sample in samples { items.push(SizedSample { sample, widths }) }
    return
  }

  start = items.size
  items.grow_by(samples.size, SizedSample { sample: samples[0], widths })
  for at, sample in samples { items[start + at].sample = sample }
}
