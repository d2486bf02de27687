import ../sample { Sample }
import ../tests/helpers/inputs { lift, touch }
import ../tests/helpers/running { dabs_of }
import ../tests/plain
import ./stamping { Dab }

// It lays a dab every 5 units.
const marker = Brush { smoothing: 0, light_width: 10, heavy_width: 10, spacing: 50 }

fn draw(brush: Brush, samples: [Sample]) -> List<Dab> { dabs_of(plain.marks(brush, samples)) }

fn xs(dabs: [Dab]) -> List<F64> { dabs.map(dab => dab.x.round()) }

test "a tap leaves one dab, and hovering leaves none" {
  expect draw(marker, [lift, touch(3, -4), lift, lift]) == [Dab { x: 3.0, y: -4.0, radius: 5.0 }]
}

test "dabs are evenly spaced wherever the samples fall" {
  samples = [0, 1, 2, 13, 14, 20].map(x => touch(x, 0))
  expect xs(draw(marker, samples)) == [0.0, 5.0, 10.0, 15.0, 20.0]
}

test "a smoothed line trails the pen, and catches up at the lift" {
  smooth = Brush { ..marker, smoothing: 50 }
  expect xs(draw(smooth, [touch(0, 0), touch(20, 0)])) == [0.0, 5.0, 10.0]
  expect xs(draw(smooth, [touch(0, 0), touch(20, 0), lift])) == [0.0, 5.0, 10.0, 15.0, 20.0]
}

test "a stroke owes nothing to the one before it" {
  first = [touch(0, 0, 8000), touch(33, 7, 8000), lift]
  second = [touch(500, 500, 10), touch(520, 490, 900), lift]
  expect draw(Brush {}, first.list() + second.list())
    == draw(Brush {}, first) + draw(Brush {}, second)
}

test "pressing without moving grows a dot, up to the heavy width" {
  dabs = draw(Brush {}, [touch(0, 0, 1)].list() + List.filled(20, touch(0, 0, 65535)))
  expect dabs.all(dab => dab.x == 0.0 and dab.y == 0.0 and 4.0 <= dab.radius <= 32.0)
  expect dabs.any(dab => dab.radius > 25.0)
}

// The radii of a dot that lands and is then held still, until its width has settled.
fn dot(brush: Brush, landing: Int, held: Int) -> List<F64> {
  samples = [touch(0, 0, landing)].list() + List.filled(50, touch(0, 0, held)) + [lift]
  draw(brush, samples).map(dab => dab.radius)
}

test "a dot grows only once its width has changed by a dab's spacing" {
  expect dot(Brush {}, 6700, 8191).map(radius => radius.to_fixed(2)) == ["26.90"]
  expect dot(Brush {}, 6000, 8191).map(radius => radius.to_fixed(2)) == ["24.51", "30.54"]
  for landing in 1..=8191 {
    radii = dot(Brush {}, landing, 8191)
    expect (radii.size > 1) == (landing < 6320) and 25.6 <= radii[radii.size - 1] <= 32.0
  }
}

test "a dot ends less than `spacing` percent short of the width for its pressure" (
  brush: Brush,
  landing: FullPressure,
  held: FullPressure,
) {
  wanted = dot(brush, held, held)[0]
  radii = dot(brush, landing, held)
  expect wanted - radii[radii.size - 1] < wanted * F64(brush.spacing) / 100.0
}

test "a jump across the largest tablet is one mark" {
  finest = Brush { smoothing: 0, light_width: 1, heavy_width: 1, spacing: 1 }
  (low, high) = (-(1 << 31), (1 << 31) - 1)
  mark = plain.marks(finest, [touch(low, low), touch(high, high)])[1]
  expect mark.dab_count > 700_000_000_000
  expect mark.dab(mark.dab_count - 1).x.round() == F64(high)
}

// The model visits every dab, so it's given a small tablet.
test "the brush agrees with its model" (brush: Brush, reports: List<(i8, i8, u16)>) {
  samples = reports.map(((x, y, pressure)) => touch(x, y, pressure))
  expect draw(brush, samples) == plain.dabs(brush, plain.pushes(samples))
}

test "it does with resizes too" (brush: Brush, reports: List<((Width, Width)?, i8, i8, u16)>) {
  var calls = List<plain.Call>()
  for (widths, x, y, pressure) in reports {
    if widths is some((light, heavy)) { calls.push(:resize(light, heavy)) }
    calls.push(:push(touch(x, y, pressure)))
  }

  expect dabs_of(plain.marks_of(brush, calls)) == plain.dabs(brush, calls)
}

test "any samples make dabs within the brush's widths" (brush: Brush, samples: List<Sample>) {
  thinnest = F64(min(brush.light_width, brush.heavy_width))
  thickest = F64(max(brush.light_width, brush.heavy_width))
  for mark in plain.marks(brush, samples).filter(mark => mark.dab_count > 0) {
    for index in [0, mark.dab_count - 1] {
      expect thinnest <= mark.dab(index).radius * 2.0 <= thickest
    }
  }
}
