// Decides which ticks are printed between two numbers, and which of those are longer, so that each
// one's value can be found by counting.
import ./chart { PlacedTick, TickLength }
import ./expression { Role }
import ./labels { Label, Space, are_apart, is_clear_of }
import ./offers { Offer }
import ./range { powers_of_ten }
import ./ticks { Tick, longest_gap }

// From one value that a reader knows to the next, and whether each is an end of the scale.
data Interval { from: Int, to: Int, starts_scale: Bool, ends_scale: Bool }

// The values of some ticks that have one length.
data Row { values: List<Int>, step: Int }

const no_ticks = Row { values: [], step: 0 }

// The `longest` ticks cut an interval into parts, each of which has a row of `shorter` ones.
type Division { interval: Interval, longest: Row, shorter: List<Row> }
  claim @interval.is_divided_by(@longest) or @longest.values == @interval.powers()
  claim @shorter.size == @longest.values.size + 1
  claim every i, row in @shorter { @interval.part(@longest, i).is_divided_by(row) }

// `run` goes from one numbered tick to the next. This keeps as many of those between as it can.
fn Division.new(run: [Tick]) -> Division {
  (first, last, inside) = (run[0], run[run.size - 1], run[1..run.size - 1])
  interval = Interval {
    from: first.value,
    to: last.value,
    starts_scale: first.is_end(),
    ends_scale: last.is_end(),
  }

  var rows = interval.even_rows(inside)
  powers = interval.powers()
  if powers.all(power => inside.any(tick => tick.value == power)) {
    rows.push(Row { values: powers, step: Int.max_value() })
  }

  // Of two that keep as many, two lengths are quicker to count than one, and so are fewer short
  // ticks in a row.
  choices = rows.map(row => interval.divided(row, inside))
  choices.min_by(it => (-it.size(), not it.has_two_lengths(), it.longest.step))
    else interval.divided(no_ticks, [])
}

fn Interval.divided(self, longest: Row, offered: [Tick]) -> Division {
  proved require @is_divided_by(longest) or longest.values == @powers()

  shorter = List.filled_by(longest.values.size + 1, i => {
    @part(longest, i).even_rows(offered).max_by(row => row.values.size) else no_ticks
  })

  Division { interval: self, longest, shorter }
}

// The rows that can be counted, among those that go in a step of one of these ticks.
fn Interval.even_rows(self, offered: [Tick]) -> List<Row> {
  claim every row in result { @is_divided_by(row) }

  inside = offered.filter(tick => @from < tick.value < @to)
  var rows = List<Row>()
  for step in Set.of(inside.map(tick => tick.step)) {
    row = Row { values: inside.map(tick => tick.value).filter(value => value % step == 0), step }
    if @is_divided_by(row) { rows.push(row) }
  }

  rows
}

// Whether the row goes in equal steps from one end to the other, with none missing. A step that
// reaches an end of the scale may differ, so long as another shows what a whole one is.
fn Interval.is_divided_by(self, row: Row) -> Bool {
  Row { values, step } = row
  if values.is_empty() { return true }

  (first, last) = (values[0] - @from, @to - values[values.size - 1])
  (first == step or (@starts_scale and 0 < first < 2 * step))
    and (last == step or (@ends_scale and 0 < last < 2 * step))
    and (values.size > 1 or first == step or last == step)
    and every i in 1..values.size { values[i] - values[i - 1] == step }
}

// Every power of ten that's inside. They'd never end in an interval that reaches down to zero.
fn Interval.powers(self) -> List<Int> { powers_of_ten.filter(power => 0 < @from < power < @to) }

// The part that ends at the row's tick with this index, or else comes after its last.
fn Interval.part(self, row: Row, index: Int) -> Interval {
  (is_first, is_last) = (index == 0, index == row.values.size)
  Interval {
    from: if is_first { @from } else { row.values[index - 1] },
    to: if is_last { @to } else { row.values[index] },
    starts_scale: @starts_scale and is_first,
    ends_scale: @ends_scale and is_last,
  }
}

fn Division.size(self) -> Int { @longest.values.size + @shorter.sum(row => row.values.size) }

fn Division.has_two_lengths(self) -> Bool { @size() > @longest.values.size }

// The ticks that are printed inside a run from one number to the next. The longest are of middle
// length only if there are shorter ones.
pub fn printed(run: [PlacedTick]) -> List<(PlacedTick, TickLength)> {
  division = Division(run.map(tick => tick.chosen))
  longest: TickLength = if division.has_two_lengths() { :middle } else { :short }
  run.filter_map(tick => {
    if division.longest.values.has(tick.chosen.value) { return (tick, longest) }
    if division.shorter.any(row => row.values.has(tick.chosen.value)) {
      (tick, :short)
    } else {
      none
    }
  })
}

// A blank is a long gap where ticks have been left out. This adds up the squares of a run's, so
// that splitting one counts as a gain, and then counts all the ticks that are left out.
fn loss(run: [PlacedTick]) -> (F64, Int) {
  kept = run[..1] + printed(run).map(it => it.0) + run[run.size - 1..]
  var squares = 0.0
  for i in 1..kept.size {
    (from, to) = (kept[i - 1].along, kept[i].along)
    is_blank = to - from > longest_gap and run.any(tick => from < tick.along < to)
    if is_blank { squares += (to - from) * (to - from) }
  }

  (squares, run.size - kept.size)
}

// The index of the offer whose number would do the most for a run's blanks, if any would help.
fn worth_numbering(offers: [Offer], placed: [Label], space: Space) -> Int? {
  claim if result is some(index) {
    0 < index < offers.size - 1
      and is_clear_of(placed, offers[index].words.bounds)
      and space.allows(offers[index].words.bounds)
  }

  run = offers.map(offer => offer.tick)
  (blanks, _) = loss(run)
  if blanks == 0.0 { return none }

  // Of two that do as much, the rounder wins.
  var best: Int? = none, least = (blanks, 0, 0)
  for i in 1..offers.size - 1 {
    bounds = offers[i].words.bounds
    if not (is_clear_of(placed, bounds) and space.allows(bounds)) { continue }
    (below, above) = (loss(run[..i + 1]), loss(run[i..]))
    cost = (below.0 + above.0, below.1 + above.1, -run[i].chosen.step)
    if cost.0 < blanks and cost < least { (best, least) = (i, cost) }
  }

  best
}

// Adds labels where they shorten a blank, on each scale in turn.
pub fn number_blanks(arranged: [Label], offers: [Offer], space: Space) -> List<Label> {
  proved require are_apart(arranged)
  claim are_apart(result) and adds_only_with_room(result, arranged, offers, space)

  var placed = arranged.list()
  for role in Role.all {
    placed = number_blanks_of_scale(placed, offers.filter(offer => offer.role() == role), space)
  }

  placed
}

spec fn adds_only_with_room(
  placed: [Label],
  arranged: [Label],
  offers: [Offer],
  space: Space,
) -> Bool {
  placed.starts_with(arranged) and every label in placed[arranged.size..] {
    space.allows(label.bounds) and any offer in offers { offer.label() == label }
  }
}

// It goes from each numbered tick to the next, starting at the scale's end, which always is one.
fn number_blanks_of_scale(arranged: [Label], offers: [Offer], space: Space) -> List<Label> {
  proved require are_apart(arranged)
  claim are_apart(result) and adds_only_with_room(result, arranged, offers, space)

  var placed = arranged.list(), start = 0, end = 1
  while end < offers.size {
    if not offers[end].is_in(placed) {
      end += 1
    } else if worth_numbering(offers[start..end + 1], placed, space) is some(index) {
      end = start + index
      placed.push(offers[end].label())
    } else {
      (start, end) = (end, end + 1)
    }
  }

  placed
}
