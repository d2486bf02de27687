// The plain version of the stamper, which packs nothing and works each dab out from scratch.
type PlainMark { start: Disc, end: Disc, length: Int, first_offset: Int, gap: Int, dab_count: Int }

fn plain_marks(spacing: Spacing, nibs: [Nib]) -> List<PlainMark> {
  var start = Disc { x: 0, y: 0, diameter: subunits }, since_last_dab = 0
  nibs.map(nib => {
    end = nib.disc
    if nib.phase is not :drawing {
      (start, since_last_dab) = (end, 0)
      dab_count = if nib.phase is :landing { 1 } else { 0 }
      return PlainMark { start, end, length: 0, first_offset: 0, gap: 0, dab_count }
    }

    [x, y] = [F64(end.x - start.x), F64(end.y - start.y)]
    growth = F64(end.diameter - start.diameter)
    length = (x * x + y * y + growth * growth).sqrt().to_int() else panic("too long")
    gap = min(start.diameter, end.diameter) * Int(spacing) / 100
    first_offset = max(gap - since_last_dab, 0)
    rest = length - first_offset
    dab_count = if rest < 0 { 0 } else { rest / gap + 1 }
    since_last_dab = if rest < 0 { since_last_dab + length } else { rest % gap }
    PlainMark { start: replace(edit start, end), end, length, first_offset, gap, dab_count }
  })
}

fn PlainMark.dab(self, index: Int) -> Dab {
  along = if @length == 0 { 0.0 } else { F64(@first_offset + index * @gap) / F64(@length) }
  Dab {
    x: units_between(@start.x, @end.x, along),
    y: units_between(@start.y, @end.y, along),
    radius: units_between(@start.diameter, @end.diameter, along) / 2.0,
  }
}

fn units_between(start: Int, end: Int, along: F64) -> F64 {
  (F64(start) + (F64(end) - F64(start)) * along) / F64(subunits)
}

fn bits(dab: Dab) -> [u64; 3] { [dab.x.bits(), dab.y.bits(), dab.radius.bits()] }

fn expect_same_as_plain(spacing: Spacing, nibs: [Nib]) {
  var stamper = Stamper.new(spacing)
  for at, expected in plain_marks(spacing, nibs) {
    (next, mark) = stamper.advance(nibs[at])
    stamper = next
    count = mark.dab_count
    expect count == expected.dab_count
    for index in [0, count / 3, count - 1].filter(_ => count > 0) {
      expect bits(mark.dab(index)) == bits(expected.dab(index))
    }

    if count <= 300 {
      var visited = List<[u64; 3]>()
      mark.each_dab(dab => visited.push(bits(dab)))
      expect visited == List.filled_by(count, index => bits(expected.dab(index)))
    }
  }
}

test "marks agree with the plain version anywhere on the tablet" (
  spacing: Spacing,
  nibs: List<Nib>,
) {
  expect_same_as_plain(spacing, nibs)
}

test "marks agree with the plain version in short steps" (
  spacing: Spacing,
  steps: List<(i8, i8, u8)>,
) {
  nibs = steps.map(((x, y, extra_width)) => Nib {
    phase: :drawing,
    disc: Disc { x: x, y: y, diameter: subunits + Int(extra_width) },
  })

  expect_same_as_plain(spacing % 200 + 1, nibs)
}

test "marks agree with the plain version at the largest gaps and lengths" {
  (low, high, widest) = (-(1 << 39), (1 << 39) - 1, (1 << 24) - 1)
  places = [(0, 0), (1, 0), (low, low), (high, high), (high, low), (high, low), (low, high)]
  nibs = places.map(((x, y)) => Nib { phase: :drawing, disc: Disc { x, y, diameter: widest } })
  expect_same_as_plain(each(1, 65535), nibs)
}
