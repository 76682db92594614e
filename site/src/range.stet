// The values that one scale covers.
import ./geometry { between }
import ./numbers

// A value on a scale, as a whole number of its range's units. That makes "round" and "in order"
// exact, where floats would give 0.30000000000000004.
pub type Units = Int where -1_000_000_000_000_000 <= it <= 1_000_000_000_000_000

pub const powers_of_ten = List.filled_by(16, exponent => Int(10).pow(exponent))

pub type Figures = Int where 2 <= it <= 3

// A unit is 10 to the `exponent`.
pub type Range { pub readonly low: Units, pub readonly high: Units, exponent: Int } where low < high
  claim are_round_ends(@low, @high, 3)

pub spec fn are_round_ends(low: Int, high: Int, figures: Figures) -> Bool {
  is_round_end(low, high - low, figures) and is_round_end(high, high - low, figures)
}

// An end has only that many figures, or else has that many from where the two ends differ. Rounding
// both of them outward can widen a range by almost two steps.
spec fn is_round_end(end: Int, width: Int, figures: Figures) -> Bool {
  any step in powers_of_ten {
    end % step == 0 and (end.abs() <= limit(figures) * step or width < (limit(figures) + 2) * step)
  }
}

spec fn limit(figures: Figures) -> Int {
  if figures == 2 { 100 } else { 1000 }
}

pub type Unsuitable = backward | too_narrow | too_extreme

// Widens `low` to `high` until each end is a round number, of about that many `figures`.
pub fn Range.around(low: F64, high: F64, figures: Figures) -> Range {
  claim if succeeds { are_round_ends(result.low, result.high, figures) }

  if not (low < high) { fail Unsuitable.backward }
  largest = max(low.abs(), high.abs())
  if not (1e-15 <= largest <= 1e18) { fail Unsuitable.too_extreme }
  if high - low < largest * 1e-4 { fail Unsuitable.too_narrow }

  exponent = numbers.magnitude(largest) - 13
  (from, to) = (numbers.count_units(low, exponent), numbers.count_units(high, exponent))
  (start, end) = round_outward(from, to, figures)
  Range { low: start, high: end, exponent }
}

fn round_outward(from: Int, to: Int, figures: Figures) -> (Int, Int) {
  require from < to
  claim are_round_ends(result.0, result.1, figures) and are_round_ends(result.0, result.1, 3)
  claim result.0 <= from and to <= result.1

  (low, high) = (round_down(from, to - from, figures), -round_down(-to, to - from, figures))
  prove every step in powers_of_ten {
    if to - from < limit(figures) * step { high - low < (limit(figures) + 2) * step }
  }

  prove is_round_end(low, high - low, figures)
  prove is_round_end(-high, high - low, figures)
  prove is_round_end(high, high - low, figures)
  (low, high)
}

// A narrow range, such as 99.52 to 99.87, keeps the figures in which its ends differ.
fn round_down(end: Int, width: Int, figures: Figures) -> Int {
  require width > 0
  spec size = min(end.abs(), width)

  // It moves outward by at most a tenth, and not at all if it's round already.
  claim result <= end and 10 * (end - result) <= size
  claim if any step in powers_of_ten { end % step == 0 and size < limit(figures) * step } {
    result == end
  }

  claim any step in powers_of_ten {
    result % step == 0 and (result.abs() <= limit(figures) * step or width < limit(figures) * step)
  }

  claim every step in powers_of_ten { size >= limit(figures) * step or end - result < step }

  most = if figures == 2 { 100 } else { 1000 }
  step = powers_of_ten.first_where(step => min(end.abs(), width) < most * step)
    else panic("units have a limit")
  end - end.floor_mod(step)
}

pub fn Range.value(self, units: Int) -> F64 { F64.from_decimal(units, @exponent) }

pub fn Range.span(self) -> Span { Span { low: @value(@low), high: @value(@high) } }

// Any stretch of values, whether or not its ends are round.
pub data Span { low: F64, high: F64 }

pub fn Span.has(self, value: F64) -> Bool { @low <= value <= @high }

// The shortest span that has all of these values, of which there's at least one.
pub fn Span.over(values: [F64]) -> Span {
  Span { low: values.min() else panic("no values"), high: values.max() else panic("no values") }
}

// The part that's also in `outer`, if it has any width.
pub fn Span.within(self, outer: Span) -> Span? {
  part = Span { low: max(@low, outer.low), high: min(@high, outer.high) }
  if part.low < part.high { part } else { none }
}

pub fn Span.width(self) -> F64 { @high - @low }

// How far along a value is, from 0 at the low end to 1 at the high end.
pub fn Span.share(self, value: F64) -> F64 { (value - @low) / @width() }

// Sizes tend to go up by ratios, so a span that's above zero is divided that way.
pub fn Span.at(self, share: F64) -> F64 {
  value = if @low > 0.0 { @low * (@high / @low).pow(share) } else { between(@low, @high, share) }
  if share >= 1.0 { @high } else { value.clamp(@low, @high) }
}

// The share at which `at` gives this value.
pub fn Span.position(self, value: F64) -> F64 {
  if @low > 0.0 { (value / @low).ln() / (@high / @low).ln() } else { @share(value) }
}

// `count` values from one end to the other.
pub fn Span.samples(self, count: Size) -> List<F64> {
  List.filled_by(count, index => @at(F64(index) / F64(count - 1)))
}

// Values at which to look for trouble, in order. Powers turn or blow up near zero, and even steps
// could jump right over that, so these also close in on it from each side.
pub fn Span.probes(self) -> List<F64> {
  var found = @samples(200)
  if @low > 0.0 { return found }

  largest = max(@low.abs(), @high.abs())
  sizes = Span { low: largest * 1e-14, high: largest }.samples(140)
  found.append((sizes + sizes.map(size => -size) + [0.0]).filter(value => @has(value)))
  found.sorted()
}

pub fn Span.text(self) -> Text { "{numbers.write(@low)} to {numbers.write(@high)}" }
