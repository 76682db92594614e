// Decides which ticks are printed between two numbers, and which of those are longer, so that each
// one's value can be found by counting.
import ./chart { PlacedTick, TickLength }
import ./labels { Label, Space, are_apart, is_clear_of }
import ./range { powers_of_ten }
import ./ticks { Tick, longest_gap }

// From one value that a reader knows to the next, and whether each is an end of the scale.
data Stretch { from: Int, to: Int, starts_scale: Bool, ends_scale: Bool }

// The values of some ticks that have one length.
data Row { values: List<Int>, step: Int }

const no_ticks = Row { values: [], step: 0 }

// The `longest` ticks cut a stretch into parts, each of which has a row of `shorter` ones.
type Division { stretch: Stretch, longest: Row, shorter: List<Row> }
  claim @stretch.is_divided_by(@longest) or @longest.values == @stretch.powers()
  claim @shorter.size == @longest.values.size + 1
  claim every i, row in @shorter { @stretch.part(@longest, i).is_divided_by(row) }

// `run` goes from one numbered tick to the next. This keeps as many of those between as it can.
fn Division.new(run: [Tick]) -> Division {
  (first, last, inside) = (run[0], run[run.size - 1], run[1..run.size - 1])
  stretch = Stretch {
    from: first.value,
    to: last.value,
    starts_scale: first.is_end(),
    ends_scale: last.is_end(),
  }

  var rows = stretch.even_rows(inside)
  powers = stretch.powers()
  if powers.all(power => inside.any(tick => tick.value == power)) {
    rows.push(Row { values: powers, step: Int.max_value() })
  }

  // Of two that keep as many, two lengths are quicker to count than one, and so are fewer short
  // ticks in a row.
  choices = rows.map(row => stretch.divided(row, inside))
  choices.min_by(it => (-it.size(), not it.has_two_lengths(), it.longest.step))
    else stretch.divided(no_ticks, [])
}

fn Stretch.divided(self, longest: Row, offered: [Tick]) -> Division {
  proved require @is_divided_by(longest) or longest.values == @powers()

  shorter = List.filled_by(longest.values.size + 1, i => {
    @part(longest, i).even_rows(offered).max_by(row => row.values.size) else no_ticks
  })

  Division { stretch: self, longest, shorter }
}

// The rows that can be counted, among those that go in a step of one of these ticks.
fn Stretch.even_rows(self, offered: [Tick]) -> List<Row> {
  claim every row in result { @is_divided_by(row) }

  inside = offered.filter(tick => @from < tick.value < @to)
  var rows = List<Row>()
  for step in Set.of(inside.map(tick => tick.step)) {
    row = Row { values: inside.map(tick => tick.value).filter(value => value % step == 0), step }
    if @is_divided_by(row) { rows.push(row) }
  }

  rows
}

// Whether the row goes in equal steps from one end to the other, with none missing. A step that
// reaches an end of the scale may differ, so long as another shows what a whole one is.
fn Stretch.is_divided_by(self, row: Row) -> Bool {
  Row { values, step } = row
  if values.is_empty() { return true }

  (first, last) = (values[0] - @from, @to - values[values.size - 1])
  (first == step or (@starts_scale and 0 < first < 2 * step))
    and (last == step or (@ends_scale and 0 < last < 2 * step))
    and (values.size > 1 or first == step or last == step)
    and every i in 1..values.size { values[i] - values[i - 1] == step }
}

// Every power of ten that's inside. They'd never end in a stretch that reaches down to zero.
fn Stretch.powers(self) -> List<Int> { powers_of_ten.filter(power => 0 < @from < power < @to) }

// The part that ends at the row's tick with this index, or else comes after its last.
fn Stretch.part(self, row: Row, index: Int) -> Stretch {
  (is_first, is_last) = (index == 0, index == row.values.size)
  Stretch {
    from: if is_first { @from } else { row.values[index - 1] },
    to: if is_last { @to } else { row.values[index] },
    starts_scale: @starts_scale and is_first,
    ends_scale: @ends_scale and is_last,
  }
}

fn Division.size(self) -> Int { @longest.values.size + @shorter.sum(row => row.values.size) }

fn Division.has_two_lengths(self) -> Bool { @size() > @longest.values.size }

// The ticks that are printed inside a run from one number to the next. The longest are of middle
// length only if there are shorter ones.
pub fn printed(run: [PlacedTick]) -> List<(PlacedTick, TickLength)> {
  division = Division(run.map(tick => tick.chosen))
  longest: TickLength = if division.has_two_lengths() { :middle } else { :short }
  run.filter_map(tick => {
    if division.longest.values.has(tick.chosen.value) { return (tick, longest) }
    if division.shorter.any(row => row.values.has(tick.chosen.value)) {
      (tick, :short)
    } else {
      none
    }
  })
}

// A blank is a long gap where ticks have been left out. This adds up the squares of a run's, so
// that splitting one counts as a gain, and then counts all the ticks that are left out.
fn loss(run: [PlacedTick]) -> (F64, Int) {
  kept = run[..1] + printed(run).map(it => it.0) + run[run.size - 1..]
  var squares = 0.0
  for i in 1..kept.size {
    (from, to) = (kept[i - 1].along, kept[i].along)
    is_blank = to - from > longest_gap and run.any(tick => from < tick.along < to)
    if is_blank { squares += (to - from) * (to - from) }
  }

  (squares, run.size - kept.size)
}

// The index of the tick whose number would do the most for a run's blanks, if any would help.
fn worth_numbering(run: [PlacedTick], has_room: pure fn(Int) -> Bool) -> Int? {
  claim if result is some(index) { 0 < index < run.size - 1 and has_room(index) }

  (blanks, _) = loss(run)
  if blanks == 0.0 { return none }

  // Of two that do as much, the rounder wins.
  var best: Int? = none, least = (blanks, 0, 0)
  for i in 1..run.size - 1 {
    if not has_room(i) { continue }
    (below, above) = (loss(run[..i + 1]), loss(run[i..]))
    cost = (below.0 + above.0, below.1 + above.1, -run[i].chosen.step)
    if cost.0 < blanks and cost < least { (best, least) = (i, cost) }
  }

  best
}

// Adds labels where they shorten a blank. `all` has the ticks of each scale in turn, and `wanted`
// the label that each could have. The scales' ends have theirs already.
pub fn number_blanks(
  arranged: [Label],
  all: [PlacedTick],
  wanted: [Label],
  space: Space,
) -> List<Label> {
  proved require are_apart(arranged)
  claim are_apart(result) and result.starts_with(arranged)
  claim every label in result[arranged.size..] { wanted.has(label) and space.allows(label.bounds) }

  var placed = arranged.list(), start = 0, end = 1
  while end < all.size {
    if not placed.any(label => label.id == wanted[end].id) {
      end += 1
      continue
    }

    added = worth_numbering(all[start..end + 1], i => {
      is_clear_of(placed, wanted[start + i].bounds) and space.allows(wanted[start + i].bounds)
    })

    if added is some(index) {
      placed.push(wanted[start + index])
      end = start + index
    } else {
      (start, end) = (end, end + 1)
    }
  }

  placed
}
