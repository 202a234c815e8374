// The units that measurements are printed in, and the words for a span in each of them.
import ./region { Amount, Span, unlimited }
import ./units { Unit, unit_named }
import ./wording

pub table System | title: Str {
  metric         | "Metric"
  customary      | "US customary"
}

// `tenth` is the Amount in a tenth of the unit, which is the finest that's printed. A chart's lines
// fall on multiples of `step`: a centimeter, a kilogram, half an inch or a pound.
pub table Scale   | unit: Unit  | tenth: Int      | step: Int         | suffix: Str {
  centimeters     | :centimeter | 1_000_000       | 10_000_000        | " cm"
  kilograms       | :kilogram   | 100_000_000_000 | 1_000_000_000_000 | " kg"
  inches          | :inch       | 2_540_000       | 12_700_000        | " in"
  feet_and_inches | :inch       | 2_540_000       | 12_700_000        | ""
  pounds          | :pound      | 45_359_237_000  | 453_592_370_000   | " lb"
}

// A unit is the same size when it's printed as when it's read, and goes by the same name.
claim every scale: Scale { scale.tenth == 100 * scale.unit.thousandth }

claim every scale: Scale {
  scale is :feet_and_inches or unit_named(scale.suffix.trim_prefix(" ")) == scale.unit
}

// A step is a whole number of tenths, so a chart's lines are printed exactly.
claim every scale: Scale { scale.step % scale.tenth == 0 }

fn decimal(tenths: Int) -> Text {
  claim if tenths >= 0 { wording.thousandths(result) == tenths * 100 }
  claim if tenths >= 0 {
    every c in result.bytes { c is '0'..='9' | '.' }
  }

  if tenths % 10 == 0 { "{tenths / 10}" } else { "{tenths / 10}.{tenths % 10}" }
}

fn Scale.number(self, tenths: Int) -> Text {
  claim if tenths >= 0 { wording.value(self, result) == tenths * @tenth }
  claim if tenths >= 0 { wording.is_number(result) }

  if self is :feet_and_inches {
    "{tenths / 120}'{decimal(tenths % 120)}\""
  } else {
    decimal(tenths)
  }
}

// Whether the printed number is itself in the span, is just outside it, or had to be rounded.
type EdgeKind = included | excluded | rounded

data Edge { tenths: Int, kind: EdgeKind }

fn Scale.low_edge(self, low: Amount) -> Edge {
  claim result.tenths * @tenth <= low < (result.tenths + 1) * @tenth
  claim (result.kind is :included) == (result.tenths * @tenth == low)
  claim (result.kind is :excluded) == (result.tenths * @tenth == low - 1)

  kind: EdgeKind = match low % @tenth {
    0 => :included
    1 => :excluded
    else => :rounded
  }

  Edge { tenths: low / @tenth, kind }
}

fn Scale.high_edge(self, high: Amount) -> Edge {
  claim (result.tenths - 1) * @tenth < high <= result.tenths * @tenth
  claim (result.kind is :included) == (result.tenths * @tenth == high)
  claim (result.kind is :excluded) == (result.tenths * @tenth == high + 1)

  tenths = high.ceil_div(@tenth)
  kind: EdgeKind = match tenths * @tenth - high {
    0 => :included
    1 => :excluded
    else => :rounded
  }

  Edge { tenths, kind }
}

fn Scale.edge_text(self, edge: Edge, if_excluded: Str) -> Text {
  number = @number(edge.tenths)
  match edge.kind {
    :included => number
    :excluded => "{if_excluded} {number}"
    :rounded => "≈{number}"
  }
}

// Says who is in a span, as in "170 to under 175 cm". An end that falls between two tenths is
// rounded outward and marked with ≈, so that nobody in the span is left out.
pub fn Scale.describe(self, span: Span) -> Text {
  // Read back, each end is the span's own. Or it's marked ≈, and is outside by less than a tenth.
  claim wording.reading(self, result) is some(said)
    and if said.low.is_rounded {
      said.low.amount < span.low < said.low.amount + @tenth
    } else {
      said.low.amount == span.low
    }
    and if said.high.is_rounded {
      said.high.amount - @tenth < span.high < said.high.amount
    } else {
      said.high.amount == span.high
    }

  // There's no ≈ if the span begins on a tenth, and ends on one, just under one or not at all.
  claim if span.low % @tenth == 0
      and (span.high % @tenth == 0 or (span.high + 1) % @tenth == 0 or span.high == unlimited) {
    wording.names_just(self, result, span)
  }

  low = @low_edge(span.low)
  high = @high_edge(span.high)
  from = @edge_text(low, "over")
  to = @edge_text(high, "under")
  proof wording.ends_read_back(self, @number(low.tenths), low.tenths * @tenth)
  proof wording.ends_read_back(self, @number(high.tenths), high.tenths * @tenth)
  proof wording.phrases_read_back(self, from, to)
  if span.low == 0 and span.high == unlimited { return "any" }
  if span.low == span.high and low.kind is :included { return "exactly {from}{@suffix}" }
  if span.high == unlimited {
    return if low.kind is :excluded { "{from}{@suffix}" } else { "{from}{@suffix} or more" }
  }

  if span.low == 0 {
    return if high.kind is :excluded { "{to}{@suffix}" } else { "up to {to}{@suffix}" }
  }

  "{from} to {to}{@suffix}"
}

// Returns the widest part of a span that begins and ends on a tenth, if there is one.
pub fn Scale.rounded_inward(self, span: Span) -> Span? {
  claim if result is some(inner) {
    span.low <= inner.low < span.low + @tenth and span.high - @tenth < inner.high <= span.high
  }

  claim if result is some(inner) { inner.low % @tenth == 0 and inner.high % @tenth == 0 }
  claim if span.high - span.low >= @tenth { result is not none }

  low = span.low.ceil_div(@tenth) * @tenth
  high = span.high / @tenth * @tenth
  if low <= high { Span { low, high } } else { none }
}
