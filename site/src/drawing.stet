// The scales of a chart, with their titles and the labels that there's room for.
import ./chart { Chart, Mark, Scale }
import ./expression { Role }
import ./frame { Handle }
import ./geometry { Point }
import ./labels { Bounds, Label, Space }
import ./lettering
import ./numbers
import ./stretches { Stop }

pub const figure_size = 34.0
pub const title_size = 38.0
pub const long_tick = 30.0

// A line of text takes this much height for each unit of its size.
pub const leading = 1.18

// The part of the sheet between its heading and its notes.
const area = Bounds { left: 20, top: 335, right: 1880, bottom: 2150 }

// Handles aren't printed, but labels keep clear of them so that none is hidden on the screen.
const handle_size = Point { x: 60.0, y: 60.0 }

pub type Kind = title | end | figure

// Words on the chart. `anchor` is the place that they describe.
pub data Words {
  role: Role,
  kind: Kind,
  lines: List<Text>,
  anchor: Point,
  center: Point,
  was_moved: Bool = false,
}

pub data Stroke { from: Point, to: Point }

pub data Drawing { scales: List<Scale>, words: List<Words> }

// `titles` has the lines that name each scale.
pub fn Drawing.new(chart: Chart, titles: [List<Text>]) -> Drawing {
  scales = Role.all.map(role => chart.scale(role))
  marks = scales.flat_map(scale => scale.marks)

  // A label's id is its position here, which for a tick's label is also that of its mark.
  wanted = scales.flat_map(tick_labels) + scales.map(scale => title(scale, titles[Int(scale.role)]))
  boxes = List.filled_by(wanted.size, id => Label { id, bounds: wanted[id].bounds() })
  handles = Handle.all.map(handle => bounds_round(chart.frame.handle_at(handle), handle_size))
  space = Space { area, ink: scales.flat_map(ink) + handles }

  // Ticks whose rows have room for labels come first, starting with the widest divisions.
  essential = boxes.filter(box => wanted[box.id].kind != :figure)
  roomy = boxes
    .filter(box => wanted[box.id].kind == :figure and is_roomy(wanted[box.id], marks[box.id]))
    .sorted_by(box => -marks[box.id].tick.room)
  stops = List.filled_by(marks.size, id => stop_at(wanted[id].role, marks[id], boxes[id]))
  placed = stretches.fill(labels.arrange(essential, roomy, space), stops, space)
  Drawing { scales, words: placed.map(label => wanted[label.id].moved_to(label.bounds)) }
}

// The label that each tick would have.
fn tick_labels(scale: Scale) -> List<Words> {
  List.filled_by(scale.marks.size, i => {
    beside(scale.role, if 0 < i < scale.marks.size - 1 { :figure } else { :end }, scale.marks[i])
  })
}

// A title goes above the higher end of its scale, and clear of the handle there.
fn title(scale: Scale, lines: [Text]) -> Words {
  (first, last) = (scale.marks[0].point, scale.marks[scale.marks.size - 1].point)
  anchor = if first.y < last.y { first } else { last }
  Words {
    role: scale.role,
    kind: :title,
    lines,
    anchor,
    center: anchor.plus(Point { x: 0.0, y: -148.0 }),
  }
}

// Labels take more of a scale that runs across the sheet than of one that runs up it.
fn is_roomy(words: Words, mark: Mark) -> Bool {
  size = words.size()
  needed = 1.05 * min(size.y / mark.outward.x.abs(), size.x / mark.outward.y.abs())
  mark.tick.room >= max(needed, size.y)
}

fn stop_at(role: Role, mark: Mark, label: Label) -> Stop {
  (digits, _) = mark.value.decimal_digits() else panic("a tick's value is finite")
  micrometres = (100.0 * mark.along).round().to_int() else panic("a scale's length is finite")
  Stop { role, along: micrometres, digits: digits.abs(), label }
}

fn beside(role: Role, kind: Kind, mark: Mark) -> Words {
  tip = mark.point.plus(mark.outward.times(long_tick))
  words = Words { role, kind, lines: [numbers.write(mark.value)], anchor: tip, center: tip }
  size = words.size()
  clearance = 7.0 + (mark.outward.x.abs() * size.x + mark.outward.y.abs() * size.y) / 2.0
  Words { ..words, center: tip.plus(mark.outward.times(clearance)) }
}

pub fn Words.font_size(self) -> F64 {
  if @kind == :title { title_size } else { figure_size }
}

pub fn Words.size(self) -> Point {
  widest = @lines.map(line => lettering.width(line, @font_size())).max() else 0.0
  padding = if @kind == :title { 24.0 } else { 6.0 }
  Point { x: widest + padding, y: F64(@lines.size) * @font_size() * leading }
}

fn Words.bounds(self) -> Bounds { bounds_round(@center, @size()) }

fn Words.moved_to(self, bounds: Bounds) -> Words {
  wanted = @bounds()
  move = Point { x: F64(bounds.left - wanted.left), y: F64(bounds.top - wanted.top) }
  Words { ..self, center: @center.plus(move), was_moved: move.length() > @size().y * 0.6 }
}

// A line that leads from words that have been moved back to what they describe.
pub fn Words.leader(self) -> Stroke? {
  if not @was_moved { return none }
  half = @size().times(0.5)
  x = @anchor.x.clamp(@center.x - half.x, @center.x + half.x)
  y = @anchor.y.clamp(@center.y - half.y, @center.y + half.y)
  Stroke { from: @anchor, to: Point { x, y } }
}

fn bounds_round(center: Point, size: Point) -> Bounds {
  Bounds {
    left: (center.x - size.x / 2.0).floor().to_int_clamped(),
    top: (center.y - size.y / 2.0).floor().to_int_clamped(),
    right: (center.x + size.x / 2.0).ceil().to_int_clamped(),
    bottom: (center.y + size.y / 2.0).ceil().to_int_clamped(),
  }
}

// Ticks are closer together than a label is high, so one that misses them all is off the scale.
fn ink(scale: Scale) -> List<Bounds> {
  scale.marks.map(mark => bounds_round(mark.point.plus(mark.outward.times(8.0)), Point {
    x: 20.0,
    y: 20.0,
  }))
}

// A tick is long if it has a label, and of middle length if there are finer ones beside it.
pub fn Drawing.tick_strokes(self, scale: Scale) -> List<Stroke> {
  labeled = @words
    .filter(words => words.role == scale.role and words.kind != :title)
    .map(words => words.anchor)
  List.filled_by(scale.marks.size, i => {
    mark = scale.marks[i]
    tip = mark.point.plus(mark.outward.times(long_tick))
    if labeled.has(tip) { return Stroke { from: mark.point, to: tip } }

    is_coarser = [i - 1, i + 1].any(beside => scale.marks[beside].tick.step < mark.tick.step)
    Stroke {
      from: mark.point,
      to: mark.point.plus(mark.outward.times(if is_coarser { 21.0 } else { 13.0 })),
    }
  })
}
