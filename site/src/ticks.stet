// Chooses the values that get a tick. It divides the scale at round numbers, and then divides each
// piece, for as long as there's room on the paper.
import ./range { Range, Units, powers_of_ten }

// Ticks that are closer than this, 1.1 mm, run together.
pub const least_gap = 11.0

// A tick that isn't one of an even row needs more room, since it's harder to tell its value.
const least_lone_gap = 2.0 * least_gap

// An even or logarithmic scale shouldn't go farther than this, 6.9 mm, without a tick.
pub const longest_gap = 69.0

// `step` is what the scale counts in at this tick, and `room` is the length of a step on the paper.
pub data Tick { value: Units, step: Int, room: F64 }

spec fn is_round(tick: Tick) -> Bool {
  tick.step > 0 and tick.value % tick.step == 0 and is_round_step(tick.step)
}

spec fn is_round_step(step: Int) -> Bool {
  any power in powers_of_ten { step == power or step == 2 * power or step == 5 * power }
}

// Any number is a multiple of a small enough step, so the step also has to be coarse enough. A tick
// has at most one more figure than it takes to tell it from one of these.
spec fn is_coarse(tick: Tick, below: Int, above: Int) -> Bool {
  tick.value - below <= 10 * tick.step or above - tick.value <= 10 * tick.step
}

pub spec fn is_rising(ticks: [Tick]) -> Bool {
  every i in 1..ticks.size { ticks[i - 1].value < ticks[i].value }
}

pub spec fn are_round_inside(ticks: [Tick]) -> Bool {
  every i in 1..ticks.size - 1 {
    is_round(ticks[i]) and is_coarse(ticks[i], ticks[i - 1].value, ticks[i + 1].value)
  }
}

pub spec fn runs_from_end_to_end(ticks: [Tick], range: Range) -> Bool {
  ticks.size >= 2 and ticks[0].value == range.low and ticks[ticks.size - 1].value == range.high
}

spec fn fit_between(row: [Tick], from: Int, to: Int) -> Bool {
  every tick in row {
    from < tick.value < to and is_round(tick) and is_coarse(tick, from, to)
  }
}

spec fn are_spaced(ticks: [Tick], distance: pure fn(Int, Int) -> F64) -> Bool {
  every i in 1..ticks.size { distance(ticks[i - 1].value, ticks[i].value) >= 11.0 }
}

spec fn has_room_between(
  row: [Tick],
  from: Int,
  to: Int,
  distance: pure fn(Int, Int) -> F64,
) -> Bool {
  row.is_empty()
    or (distance(from, row[0].value) >= 11.0
      and are_spaced(row, distance)
      and distance(row[row.size - 1].value, to) >= 11.0)
}

// `distance` says how far apart two values are on the paper.
pub fn choose(range: Range, distance: pure fn(Int, Int) -> F64) -> List<Tick> {
  claim runs_from_end_to_end(result, range) and is_rising(result) and are_round_inside(result)

  // The ends have ticks however close they are.
  claim result.size == 2 or are_spaced(result, distance)

  var ticks: List<Tick> = [end(range.low), end(range.high)], next = 1
  while next < ticks.size {
    // A new row only brings neighbors closer, so the ticks that were coarse enough still are.
    invariant is_rising(ticks) and are_round_inside(ticks)
    invariant ticks.size == 2 or are_spaced(ticks, distance)

    row = divide(ticks[next - 1].value, ticks[next].value, distance)
    if row.is_empty() { next += 1 } else { ticks = ticks[..next] + row + ticks[next..] }
  }

  ticks
}

// An end outranks every tick between them.
fn end(value: Units) -> Tick { Tick { value, step: Int.max_value(), room: F64.infinity() } }

pub fn Tick.is_end(self) -> Bool { @step == Int.max_value() }

// The next ticks to go between two that are neighbors, or none if there's no room.
fn divide(from: Units, to: Units, distance: pure fn(Int, Int) -> F64) -> List<Tick> {
  claim is_rising(result) and fit_between(result, from, to)
  claim has_room_between(result, from, to, distance)

  if distance(from, to) < 2.0 * least_gap { return [] }

  unit =
    powers_of_ten.first_where(power => to - from <= 10 * power) else panic("units have a limit")
  ones = even_row(from, to, unit, distance)
  if ones.is_empty() and from % (2 * unit) == 0 and to % (2 * unit) == 0 {
    twos = even_row(from, to, 2 * unit, distance)
    if not twos.is_empty() { return twos }
  }

  // A five goes in before the ones round it, so that it's labeled first.
  fives = even_row(from, to, 5 * unit, distance)
  if not fives.is_empty() { return fives }
  if not ones.is_empty() { return ones }

  // The only round number may have been up against an end, as 20 is in 19.9 to 30.
  halves = if unit >= 10 { even_row(from, to, unit / 2, distance) } else { [] }
  if not halves.is_empty() { return halves }

  // A long gap is worth a tick that's a few more steps from its end, as 30 is from 6.
  lone = lone_tick(from, to, 0, distance)
  if lone.is_empty() and distance(from, to) > longest_gap {
    lone_tick(from, to, 2, distance)
  } else {
    lone
  }
}

// Every multiple of `step` between two ticks, or nothing unless they all fit. The exception is one
// that's up against an end of the scale, which is left out.
fn even_row(from: Units, to: Units, step: Int, distance: pure fn(Int, Int) -> F64) -> List<Tick> {
  proved require step > 0 and is_round_step(step) and to - from <= 20 * step
  claim is_rising(result) and fit_between(result, from, to)
  claim has_room_between(result, from, to, distance)

  var first = multiple_above(from, step), last = -multiple_above(-to, step)
  if first > last { return [] }
  if first - from < step and distance(from, first) < least_gap { first += step }
  if to - last < step and distance(last, to) < least_gap { last -= step }

  var row = List<Tick>(), below: Int = from, value = first
  while value <= last {
    invariant value % step == 0 and value > from and is_rising(row) and fit_between(row, from, to)
    invariant every tick in row { tick.value < value }
    invariant below == if row.is_empty() { from } else { row[row.size - 1].value }
    invariant has_room_between(row, from, if value <= last { value } else { to }, distance)

    prove last % step == 0 and (value == last or value + step <= last)
    above = if value < last { value + step } else { to }
    if not (min(distance(below, value), distance(value, above)) >= least_gap) { return [] }
    room = min(step_length(below, value, step, distance), step_length(value, above, step, distance))
    row.push(Tick { value, step, room })
    (below, value) = (value, value + step)
  }

  with_shared_room(row)
}

fn step_length(from: Int, to: Int, step: Int, distance: pure fn(Int, Int) -> F64) -> F64 {
  distance(from, to) * max(F64(step) / F64(to - from), 1.0)
}

// Ticks with much the same room are given exactly the same, so that all or none get labels.
fn with_shared_room(row: [Tick]) -> List<Tick> {
  tightest = row.map(tick => tick.room).min() else 0.0
  row.map(tick => Tick {
    ..tick,
    room: if tick.room < 1.6 * tightest { tightest } else { tick.room },
  })
}

// Where a scale is too lopsided for an even row, as 1/x is, this finds a tick near its roomy end.
fn lone_tick(
  from: Units,
  to: Units,
  skipped: Int,
  distance: pure fn(Int, Int) -> F64,
) -> List<Tick> {
  proved require 0 <= skipped <= 8
  claim result.size <= 1 and fit_between(result, from, to)
  claim has_room_between(result, from, to, distance)

  if distance(from, to) < 2.0 * least_lone_gap { return [] }

  for step in reverse powers_of_ten {
    (first, last) =
      (multiple_above(from, step) + skipped * step, -multiple_above(-to, step) - skipped * step)
    for value in [first, last, first + step, last - step] {
      if value <= from or value >= to { continue }
      room = min(distance(from, value), distance(value, to))
      if room >= least_lone_gap { return [Tick { value, step, room }] }
    }
  }

  []
}

fn multiple_above(value: Int, step: Int) -> Int {
  require step > 0
  claim value < result <= value + step and result % step == 0

  (value.floor_div(step) + 1) * step
}
