// A nomogram as it lies on the sheet.
import ./expression { Role }
import ./frame { Frame }
import ./geometry { Point, Stroke }
import ./nomogram { Nomogram }
import ./range { Span, are_round_ends }
import ./ticks { Tick }

// A scale's line may cut a bend by this much, which is 0.03 mm.
const straight_enough = 0.3

// This ends the search for a bend where a scale jumps, as it does at a pole.
const most_halvings = 10

pub data Chart { nomogram: Nomogram, frame: Frame }

// A tick on the sheet. `outward` is the way that it points, with a length of 1, and `along` is the
// distance to it from the start of its scale, going from tick to tick.
pub data PlacedTick { chosen: Tick, value: F64, point: Point, outward: Point, along: F64 }

// A tick that has a number is long. The others are short, unless it takes two lengths to count
// them.
pub table TickLength | size: F64 {
  short              | 13.0
  middle             | 21.0
  long               | 30.0
}

pub fn PlacedTick.tip(self, length: TickLength) -> Point {
  @point.plus(@outward.times(length.size))
}

pub fn PlacedTick.stroke(self, length: TickLength) -> Stroke {
  Stroke { from: @point, to: @tip(length) }
}

// It has all of the ticks that were chosen for it, printed or not, from the lowest value to the
// highest. Marks only turns `is_graduated` off, and then just its two ends are printed.
pub data Scale { key role: Role, ticks: List<PlacedTick>, is_graduated: Bool = true }
  where ticks.size >= 2

pub fn Scale.is_end(self, index: Int) -> Bool { index == 0 or index == @ticks.size - 1 }

// Everything that stands for a value is drawn by this: ticks, labels and the ruler.
pub fn Chart.point(self, role: Role, value: F64) -> Point? {
  @frame.place(try @nomogram.spot(role, value))
}

pub fn Chart.span(self, role: Role) -> Span { @nomogram.equation.span(role) }

// Whether a value is on its scale, and has a place there.
pub fn Chart.shows(self, role: Role, value: F64) -> Bool {
  @span(role).has(value) and @point(role, value) is not none
}

// Each tick stands for its own value, at that value's place.
pub spec fn Chart.has_true_ticks(self, scale: Scale) -> Bool {
  every tick in scale.ticks {
    identical(tick.value, @nomogram.equation.range(scale.role).value(tick.chosen.value))
      and identical(@point(scale.role, tick.value), some(tick.point))
  }
}

pub spec fn Chart.has_round_ticks(self, scale: Scale) -> Bool {
  chosen = scale.ticks.map(tick => tick.chosen)
  ticks.runs_from_end_to_end(chosen, @nomogram.equation.range(scale.role))
    and are_round_ends(chosen[0].value, chosen[chosen.size - 1].value, 3)
    and ticks.is_rising(chosen)
    and ticks.are_round_inside(chosen)
}

// Neighbors are 1.1 mm apart, and a ruler that's swung along the scale meets the lower one first.
pub spec fn Chart.has_ordered_ticks(self, scale: Scale) -> Bool {
  scale.ticks.size == 2 or every i in 1..scale.ticks.size {
    (low, high) = (scale.ticks[i - 1].point, scale.ticks[i].point)
    low.distance_to(high) >= 11.0 and @swing(scale.role).meets_in_order(low, high)
  }
}

pub spec fn are_measured(placed: [PlacedTick]) -> Bool {
  every i, tick in placed {
    identical(
      tick.along,
      if i == 0 {
        0.0
      } else {
        placed[i - 1].along + placed[i - 1].point.distance_to(tick.point)
      },
    )
  }
}

pub fn Chart.scale(self, role: Role) -> Scale {
  claim result.role == role and @has_true_ticks(result) and @has_round_ticks(result)
  claim @has_ordered_ticks(result) and are_measured(result.ticks)

  (range, swing) = (@nomogram.equation.range(role), @swing(role))
  chosen = ticks.choose(range, (from, to) => @room(role, swing, range.value(from), range.value(to)))

  // So the panic below can't happen.
  prove every tick in chosen { @point(role, range.value(tick.value)) is not none }

  points =
    chosen.map(tick => @point(role, range.value(tick.value)) else panic("a tick has a place"))
  side = @side_of_ticks(role)
  var placed = List<PlacedTick>()
  for i, tick in chosen {
    invariant placed.size == i and are_measured(placed)
    invariant every j, tick in placed {
      identical(tick.chosen, chosen[j])
        and identical(tick.point, points[j])
        and identical(tick.value, range.value(chosen[j].value))
    }

    before = points[max(i - 1, 0)]
    heading = before.direction_to(points[min(i + 1, points.size - 1)])
    outward = Point { x: heading.y, y: -heading.x }.times(side)
    along = if i == 0 { 0.0 } else { placed[i - 1].along + before.distance_to(points[i]) }
    value = range.value(tick.value)
    placed.push(PlacedTick { chosen: tick, value, point: points[i], outward, along })
  }

  Scale { role, ticks: placed }
}

// A ruler that's held at `pivot`, and swung along a scale from its `start` to its `end`. That puts
// the points of any curve in order, even a hairpin's.
data Swing { pivot: Point, start: Point, end: Point }

fn Chart.swing(self, role: Role) -> Swing {
  (start, end) = @nomogram.ends(role)
  Swing {
    pivot: @frame.place(@nomogram.pivot(role)),
    start: @frame.place(start),
    end: @frame.place(end),
  }
}

fn Swing.meets_in_order(self, first: Point, second: Point) -> Bool {
  @turn(first, second) * @turn(@start, @end) > 0.0
}

fn Swing.turn(self, from: Point, to: Point) -> F64 { from.minus(@pivot).cross(to.minus(@pivot)) }

// The room for ticks from one value up to another. There's none unless both have places, in order.
fn Chart.room(self, role: Role, swing: Swing, from: F64, to: F64) -> F64 {
  (some(low), some(high)) = (@point(role, from), @point(role, to)) else return 0.0
  if swing.meets_in_order(low, high) { low.distance_to(high) } else { 0.0 }
}

// It's 1 if the ticks are on the left of someone who walks toward the higher values, or else -1.
pub fn Chart.side_of_ticks(self, role: Role) -> F64 {
  if faces_left(@nomogram, role) == runs_up(@nomogram, role) { 1.0 } else { -1.0 }
}

fn runs_up(nomogram: Nomogram, role: Role) -> Bool {
  (start, end) = nomogram.ends(role)
  end.y > start.y
}

// The outer scales face away from the chart, and the middle one faces its wider side.
fn faces_left(nomogram: Nomogram, role: Role) -> Bool {
  across = Role.all.map(each => {
    spots = nomogram.equation.span(each).samples(5).filter_map(value => nomogram.spot(each, value))
    spots.sum(spot => spot.x) / F64(spots.size)
  })

  (x, outer) = (across[Int(role)], Span.over(across))
  x == outer.low or (x != outer.high and outer.share(x) > 0.55)
}

// The line through one part of a scale. It joins the ticks, and follows any bend between them.
pub fn Chart.line(self, scale: Scale, part: Span) -> List<Point> {
  inside = scale.ticks.map(tick => tick.value).filter(value => part.low < value < part.high)
  places = ([part.low] + inside + [part.high]).filter_map(value => @place_of(scale.role, value))
  var points = List<Point>()
  for i, place in places {
    if i > 0 {
      points.append(@bend(scale.role, places[i - 1], place, most_halvings))
    }

    points.push(place.point)
  }

  points
}

data Place { value: F64, point: Point }

fn Chart.place_of(self, role: Role, value: F64) -> Place? {
  Place { value, point: try @point(role, value) }
}

// The points that a scale's line needs between two places. The tip of a hairpin can be far from the
// ticks on each side of it, which are too close together to have another between them.
fn Chart.bend(self, role: Role, from: Place, to: Place, halvings: Int) -> List<Point> {
  if halvings == 0 { return [] }
  middle = @place_of(role, Span { low: from.value, high: to.value }.at(0.5)) else return []

  // A point that's near one end says little about the rest, so it has to be central too.
  offset = middle.point.minus(from.point.toward(to.point, 0.5))
  is_central = offset.length() <= max(from.point.distance_to(to.point) / 4.0, straight_enough)
  if is_central and offset.cross(from.point.direction_to(to.point)).abs() <= straight_enough {
    return []
  }

  @bend(role, from, middle, halvings - 1) + [middle.point] + @bend(role, middle, to, halvings - 1)
}
