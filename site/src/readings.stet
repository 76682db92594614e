// Picks the pairs of inputs by which a chart's error is judged.
import ./equation { Equation }
import ./expression { Role }
import ./forms { Levels }
import ./geometry { between }
import ./range { Span }

// A region is cut into this many even slices, and then into more where it needs them.
const first_slices = 17
const most_slices = 64

// Each of the `spread` pairs stands for an equal share of the chart. The hardest spot is often on
// the `edge` of the part that they cover. A pair that misses the answer's scale doesn't count.
pub data Readings { spread: List<(F64, F64)>, edge: List<(F64, F64)> = [] }

// `count` by `count` pairs, among those in the spans that land on the answer's scale. A plain grid
// will do, edge and all, unless the range that was asked for cuts some of it off.
pub fn Readings.new(equation: Equation, spans: (Span, Span), count: Size) -> Readings {
  grid = forms.grid(spans.0, spans.1, count)
  is_cut = equation.has_limits and grid.any(((a, b)) => equation.answer_on_scale(a, b) is none)
  if not is_cut { return Readings { spread: grid } }

  region = Region(equation, spans)
  slices = region.slices()
  middles = List.filled_by(count, i => (F64(i) + 0.5) / F64(count))
  spread = at_shares_of_area(slices, middles).flat_map(slice => region.pairs(slice, middles))
  ends = slices.flat_map(slice => region.pairs(slice, [0.0, 1.0]))
  sides = region.pairs(slices[0], middles) + region.pairs(slices[slices.size - 1], middles)

  // A region with no area can still have a corner or a side of the grid.
  Readings { spread: if spread.is_empty() { grid } else { spread }, edge: ends + sides }
}

// The pairs whose levels are among those of the `answers`. Whatever the other input is, `runner`
// pushes the level one way, so they're a single stretch of it. It goes by levels, since an answer
// can stop short or jump through infinity, as in 1/w = a - b.
type Region { levels: Levels, answers: Span, spans: (Span, Span), runner: Role, is_rising: Bool }

// That stretch, with the other input at `place`. Each number is a share of its input's span, and
// the runner's is counted the way that the level rises.
data Slice { place: F64, from: F64, to: F64 }

fn Region.new(equation: Equation, spans: (Span, Span)) -> Region {
  levels = equation.levels()
  runner = equation.slant?.middle.other_input() else Role.second
  Span { low, high } = equation.span(runner)
  Region {
    levels,
    answers: levels.of_answers(equation.span(:answer)),
    spans,
    runner,
    is_rising: levels.along(runner, low) < levels.along(runner, high),
  }
}

fn Region.pair(self, place: F64, run: F64) -> (F64, F64) {
  share = if @is_rising { run } else { 1.0 - run }
  (first, second) = if @runner == :first { (share, place) } else { (place, share) }
  (@spans.0.at(first), @spans.1.at(second))
}

fn Region.pairs(self, slice: Slice, shares: [F64]) -> List<(F64, F64)> {
  shares.map(share => @pair(slice.place, between(slice.from, slice.to, share)))
}

fn Region.level(self, place: F64, run: F64) -> F64 {
  (first, second) = @pair(place, run)
  @levels.at(first, second)
}

fn Region.slice(self, place: F64) -> Slice {
  all = Span { low: 0.0, high: 1.0 }
  Slice {
    place,
    from: turning_point(all, run => @level(place, run) >= @answers.low).high,
    to: turning_point(all, run => @level(place, run) > @answers.high).low,
  }
}

// The numbers on each side of the one at which a test starts to pass, found by halving.
fn turning_point(span: Span, passes: pure fn(F64) -> Bool) -> Span {
  if passes(span.low) { return Span { low: span.low, high: span.low } }
  if not passes(span.high) { return Span { low: span.high, high: span.high } }

  var left = span
  for _ in 0..48 {
    middle = between(left.low, left.high, 0.5)
    if passes(middle) { left.high = middle } else { left.low = middle }
  }

  left
}

// The places on each side of any corner that the region has in a strip. A small region could lie
// wholly inside one.
fn Region.corners(self, strip: Span) -> List<F64> {
  var places = List<F64>()
  for run in [0.0, 1.0] {
    for end in [@answers.low, @answers.high] {
      ends_above = @level(strip.high, run) > end
      if (@level(strip.low, run) > end) == ends_above { continue }
      turn = turning_point(strip, place => (@level(place, run) > end) == ends_above)
      places.extend([turn.low, turn.high])
    }
  }

  places
}

fn Region.slices(self) -> List<Slice> {
  var places = Span { low: 0.0, high: 1.0 }.samples(first_slices)
  for i in 1..first_slices {
    places.append(@corners(Span { low: places[i - 1], high: places[i] }))
  }

  // Each new slice goes where the region has the most area between two.
  var slices = places.sorted().map(place => @slice(place))
  while slices.size < most_slices {
    next = List.filled_by(slices.size - 1, i => i + 1).max_by(i => {
      (slices[i].place - slices[i - 1].place) * (slices[i].width() + slices[i - 1].width())
    }) else panic("there are several slices")

    slices.insert(next, @slice(between(slices[next - 1].place, slices[next].place, 0.5)))
  }

  slices
}

fn Slice.width(self) -> F64 { max(@to - @from, 0.0) }

// The slices at which each of these shares of the region's area is reached, if it has any.
fn at_shares_of_area(slices: [Slice], shares: [F64]) -> List<Slice> {
  var total = 0.0, areas = List<F64>()
  for i, slice in slices {
    thickness = (slices[min(i + 1, slices.size - 1)].place - slices[max(i - 1, 0)].place) / 2.0
    total += thickness * slice.width()
    areas.push(total)
  }

  shares.filter_map(share => slices[try areas.find_where(area => area > share * total)])
}
