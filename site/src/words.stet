// The titles and the numbers of the scales, and where each would like to be.
import ./bounds { Bounds, bounds_round }
import ./chart { PlacedTick, Scale, TickLength }
import ./expression { Role }
import ./geometry { Point, Stroke }
import ./lettering
import ./numbers

const figure_size = 34.0
const title_size = 38.0

// This much is left between a tick and the number beside it.
const gap_beside = 7.0

// A number that's this far past the end of its scale is clear of a wedge there.
const gap_past_end = 12.0

pub type Kind = title | end | figure

// Words on the chart. `anchor` is the place that they describe, and `home` is where their center
// would be if they hadn't had to `move`. `bounds` is the room that they take, where they now are.
pub data Words {
  role: Role,
  kind: Kind,
  // For a number, the position of its tick on its scale.
  tick_index: Int? = none,
  lines: List<Text>,
  anchor: Point,
  home: Point,
  move: (Int, Int) = (0, 0),
  bounds: Bounds,
}

pub spec fn kind_at(scale: Scale, index: Int) -> Kind {
  if index == 0 or index == scale.ticks.size - 1 { :end } else { :figure }
}

pub spec fn is_label_of(words: Words, role: Role, tick: PlacedTick) -> Bool {
  words.role == role
    and words.kind != :title
    and identical(words.anchor, tick.point.plus(tick.outward.times(TickLength.long.size)))
}

// A title goes above the higher end of its scale, and clear of the handle there.
pub fn Words.title(scale: Scale, lines: [Text]) -> Words {
  claim result.role == scale.role and result.kind == :title and result.move == (0, 0)
  claim result.lines == lines and result.bounds == bounds_round(result.home, result.size())

  (first, last) = (scale.ticks[0].point, scale.ticks[scale.ticks.size - 1].point)
  anchor = if first.y < last.y { first } else { last }
  home = anchor.plus(Point { x: 0.0, y: -148.0 })
  Words {
    role: scale.role,
    kind: :title,
    lines,
    anchor,
    home,
    bounds: bounds_round(home, size_of(:title, lines)),
  }
}

// The number of the tick at this index, where it would like to be.
pub fn Words.number(scale: Scale, index: Int) -> Words {
  require 0 <= index < scale.ticks.size
  claim result.kind == kind_at(scale, index) and result.move == (0, 0)
  claim is_label_of(result, scale.role, scale.ticks[index])
  claim result.tick_index == index and result.lines == [numbers.write(scale.ticks[index].value)]
  claim result.bounds == bounds_round(result.home, result.size())

  tick = scale.ticks[index]
  kind: Kind = if scale.is_end(index) { :end } else { :figure }
  lines: List<Text> = [numbers.write(tick.value)]
  size = size_of(kind, lines)
  home = if scale.is_graduated { beside(tick, size) } else { past_end(scale, index, size) }
  Words {
    role: scale.role,
    kind,
    tick_index: index,
    lines,
    anchor: tick.tip(:long),
    home,
    bounds: bounds_round(home, size),
  }
}

fn beside(tick: PlacedTick, size: Point) -> Point {
  tick.tip(:long).plus(tick.outward.times(gap_beside + reach(size, tick.outward)))
}

// With Marks only, an end's number leaves the side of the ticks to the marks. It's centered on the
// scale's line, unless it would then reach past its tick, toward their names.
fn past_end(scale: Scale, index: Int, size: Point) -> Point {
  (end, neighbor) = (scale.ticks[index], scale.ticks[if index == 0 { 1 } else { index - 1 }])
  way = neighbor.point.direction_to(end.point)
  inset = max(reach(size, end.outward), TickLength.long.size)
  end.tip(:long).minus(end.outward.times(inset)).plus(way.times(gap_past_end + reach(size, way)))
}

// How far a box reaches from its center in a direction.
fn reach(size: Point, way: Point) -> F64 { (way.x.abs() * size.x + way.y.abs() * size.y) / 2.0 }

pub fn Kind.font_size(self) -> F64 {
  if self == :title { title_size } else { figure_size }
}

fn size_of(kind: Kind, lines: [Text]) -> Point {
  widest = lines.map(line => lettering.width(line, kind.font_size())).max() else 0.0
  padding = if kind == :title { 24.0 } else { 6.0 }
  Point { x: widest + padding, y: F64(lines.size) * kind.font_size() * lettering.leading }
}

pub fn Words.size(self) -> Point { size_of(@kind, @lines) }

fn Words.step(self) -> Point { Point { x: F64(@move.0), y: F64(@move.1) } }

pub fn Words.center(self) -> Point { @home.plus(@step()) }

pub fn Words.was_moved(self) -> Bool { @step().length() > @size().y * 0.6 }

pub fn Words.moved_to(self, bounds: Bounds) -> Words {
  Words { ..self, move: (bounds.left - @bounds.left, bounds.top - @bounds.top), bounds }
}

// A line that leads from words that have been moved back to what they describe.
pub fn Words.leader(self) -> Stroke? {
  if not @was_moved() { return none }
  (center, half) = (@center(), @size().times(0.5))
  x = @anchor.x.clamp(center.x - half.x, center.x + half.x)
  y = @anchor.y.clamp(center.y - half.y, center.y + half.y)
  Stroke { from: @anchor, to: Point { x, y } }
}
