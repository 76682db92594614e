// The values that one scale covers.
import ./geometry { between }
import ./numbers

// A value on a scale, as a whole number of its range's units. That makes "round" and "in order"
// exact, where floats would give 0.30000000000000004.
pub type Units = Int where -1_000_000_000_000_000 <= it <= 1_000_000_000_000_000

// A unit is 10 to the `exponent`.
pub data Range { low: Units, high: Units, exponent: Int } where low < high

pub type Unsuitable = backward | too_narrow | too_extreme

// Widens `low` to `high` until each end is a round number, of about that many `figures`.
pub fn Range.around(low: F64, high: F64, figures: Int) -> Range {
  if not (low < high) { fail Unsuitable.backward }
  largest = max(low.abs(), high.abs())
  if not (1e-15 <= largest <= 1e18) { fail Unsuitable.too_extreme }
  if high - low < largest * 1e-4 { fail Unsuitable.too_narrow }

  exponent = numbers.magnitude(largest) - 13
  (from, to) = (numbers.count_units(low, exponent), numbers.count_units(high, exponent))
  Range {
    low: round_down(from, to - from, figures),
    high: -round_down(-to, to - from, figures),
    exponent,
  }
}

// A narrow range, such as 99.52 to 99.87, keeps the figures in which its ends differ.
fn round_down(end: Int, width: Int, figures: Int) -> Int {
  step = Int(10).pow(max("{min(end.abs(), width)}".size - figures, 0))
  end - end.floor_mod(step)
}

pub fn Range.value(self, units: Int) -> F64 { F64.from_decimal(units, @exponent) }

pub fn Range.span(self) -> Span { Span { low: @value(@low), high: @value(@high) } }

// Any stretch of values, whether or not its ends are round.
pub data Span { low: F64, high: F64 }

pub fn Span.has(self, value: F64) -> Bool { @low <= value <= @high }

// The shortest span that has all of these values, of which there's at least one.
pub fn Span.over(values: [F64]) -> Span {
  Span { low: values.min() else panic("no values"), high: values.max() else panic("no values") }
}

// The part that's also in `outer`, if it has any width.
pub fn Span.within(self, outer: Span) -> Span? {
  part = Span { low: max(@low, outer.low), high: min(@high, outer.high) }
  if part.low < part.high { part } else { none }
}

pub fn Span.width(self) -> F64 { @high - @low }

// How far along a value is, from 0 at the low end to 1 at the high end.
pub fn Span.share(self, value: F64) -> F64 { (value - @low) / @width() }

// Sizes tend to go up by ratios, so a span that's above zero is divided that way.
pub fn Span.at(self, share: F64) -> F64 {
  value = if @low > 0.0 { @low * (@high / @low).pow(share) } else { between(@low, @high, share) }
  if share >= 1.0 { @high } else { value.clamp(@low, @high) }
}

// The share at which `at` gives this value.
pub fn Span.position(self, value: F64) -> F64 {
  if @low > 0.0 { (value / @low).ln() / (@high / @low).ln() } else { @share(value) }
}

// `count` values from one end to the other.
pub fn Span.samples(self, count: Size) -> List<F64> {
  List.filled_by(count, index => @at(F64(index) / F64(count - 1)))
}

// Values at which to look for trouble, in order. Powers turn or blow up near zero, and even steps
// could jump right over that, so these also close in on it from each side.
pub fn Span.probes(self) -> List<F64> {
  var found = @samples(200)
  if @low > 0.0 { return found }

  largest = max(@low.abs(), @high.abs())
  sizes = Span { low: largest * 1e-14, high: largest }.samples(140)
  found.append((sizes + sizes.map(size => -size) + [0.0]).filter(value => @has(value)))
  found.sorted()
}

pub fn Span.text(self) -> Text { "{numbers.write(@low)} to {numbers.write(@high)}" }
