// A chart's rows, or its columns.
import ./region { Amount, Span }
import ./scale { Scale }
import ./wording

// Where the lines between bands go, counted in a scale's steps. The first and last are the chart's
// edges.
pub type Lines = List<Size> where it.size >= 2 and every i in 1..it.size { it[i - 1] < it[i] }

pub type Axis { pub readonly scale: Scale, pub readonly bands: List<Span> }
  claim @bands.size >= 1

  // No gaps: every measurement between the chart's edges is in a band.
  claim every amount: Int {
    if @bands[0].low <= amount <= @bands[@bands.size - 1].high {
      any band in @bands { band.has(amount) }
    }
  }

  // No overlaps: each band ends before any later one begins.
  claim every later in 0..@bands.size {
    every earlier in 0..later { @bands[earlier].high < @bands[later].low }
  }

  // Every line is on a whole step, so a band's heading needs no rounding.
  claim every band in @bands { band.low % @scale.step == 0 }
  claim every i in 0..@bands.size - 1 { (@bands[i].high + 1) % @scale.step == 0 }
  claim @high() % @scale.step == 0 or (@high() + 1) % @scale.step == 0

pub fn Axis.low(self) -> Amount { @bands[0].low }

pub fn Axis.high(self) -> Amount { @bands[@bands.size - 1].high }

// Someone who's exactly on a line belongs to the band that begins there. The far edge has no such
// band, so it belongs to the last one, unless another sheet begins there and it `ends_under`.
pub fn Axis.new(scale: Scale, lines: Lines, ends_under: Bool = false) -> Axis {
  claim result.scale == scale and result.bands.size == lines.size - 1
  claim every i, band in result.bands { band.low == lines[i] * scale.step }
  claim result.high() == lines[lines.size - 1] * scale.step - if ends_under { 1 } else { 0 }

  last = lines.size - 2
  var bands = List<Span>()
  for i in 0..last + 1 {
    invariant if 0 < i <= last { bands[i - 1].high == lines[i] * scale.step - 1 }
    invariant every amount: Int {
      if i > 0 and bands[0].low <= amount <= bands[i - 1].high {
        any band in bands { band.has(amount) }
      }
    }

    end = lines[i + 1] * scale.step
    high = if i == last and not ends_under { end } else { end - 1 }
    bands.push(Span { low: lines[i] * scale.step, high })
  }

  Axis { scale, bands }
}

pub fn Axis.headings(self) -> List<Text> {
  // Each heading, as it's printed, names just the people in its band.
  claim result.size == @bands.size
  claim every i, heading in result { wording.names_just(@scale, heading, @bands[i]) }

  @bands.map(band => @scale.describe(band))
}

// The harm to rule out: staff find two headings that could mean the customer, or find none though
// the customer is neither below the first nor beyond the last.
pub proof fn one_heading_each(axis: Axis, amount: Int) {
  spec headings = axis.headings()
  claim every i, heading in headings {
    every j, other in headings {
      if wording.names(axis.scale, heading, amount) and wording.names(axis.scale, other, amount) {
        i == j
      }
    }
  }

  claim if axis.bands[0].low <= amount <= axis.bands[axis.bands.size - 1].high {
    any heading in headings { wording.names(axis.scale, heading, amount) }
  }

  prove every i, band in axis.bands {
    band.has(amount) == wording.names(axis.scale, headings[i], amount)
  }
}
