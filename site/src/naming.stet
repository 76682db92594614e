// Finds room for the marks' names, round all that's on the chart already.
import ./bounds { Bounds, bounds_along, bounds_round, bounds_round_line, passes_through }
import ./design { Design }
import ./drawing { Drawing }
import ./expression { Role }
import ./geometry { Point, Stroke }
import ./labels { Space }
import ./lettering
import ./marking { Notch }

pub const font_size = 32.0

const line_height = font_size * lettering.leading

// A name keeps this far from a scale's line, which clears its ticks, its shading and its ring.
const scale_margin = 31.0

// This much is left between a name and its stroke or its leader.
const gap = 4.0

// A name's place, from the tip of its stroke: `out` the way that points, and `along` the scale.
data Offset { out: F64, along: F64 }

// A name that's any farther out than this is joined to its stroke by a leader.
const beside = 10.0

// A name that's beside its stroke can be this far out of line with it.
const most_askew = 8.0

// Where a name looks for room, when there's none where it would like to be.
const near = fan([45.0, 80.0, 130.0])
const far = fan([200.0, 300.0, 420.0])

// A crowded name would like to stand back, but these may be all that the sheet's edge leaves it.
const close = [0.0, -most_askew, most_askew].map(along => Offset { out: beside, along })

fn fan(outs: [F64]) -> List<Offset> {
  outs.flat_map(out => {
    row = List.filled_by(51, i => Offset { out, along: 20.0 * F64(i - 25) })
    row.filter(offset => offset.along.abs() <= 3.0 * out)
  })
}

// The text is set against the side of its box that faces the stroke, since the box errs wide.
pub table Anchor | lean: F64 {
  start          | 1.0
  middle         | 0.0
  end            | -1.0
}

// `bounds` is the room that it takes.
pub data Name { notch: Notch, center: Point, bounds: Bounds, leader: Stroke? }

pub data Names { printed: List<Name>, left_off: List<Notch> }

// Where a name would go if it had only its own scale's names to keep clear of.
data Wish { notch: Notch, offset: Offset }

spec fn are_apart(names: [Name]) -> Bool {
  every later in 0..names.size {
    every earlier in 0..later { not names[earlier].bounds.overlaps(names[later].bounds) }
  }
}

// They may be on different sides of their scale.
spec fn are_same(one: Notch, other: Notch) -> Bool {
  identical(Notch { ..one, away: other.away }, other)
}

spec fn is_printed(notch: Notch, names: [Name]) -> Bool {
  any name in names { are_same(name.notch, notch) }
}

spec fn is_waiting(notch: Notch, wishes: [Wish]) -> Bool {
  any wish in wishes { are_same(wish.notch, notch) }
}

spec fn is_among(notch: Notch, notches: [Notch]) -> Bool {
  any other in notches { are_same(other, notch) }
}

pub fn Names.new(design: Design, drawn: Drawing) -> Names {
  // No name overlaps another, a number, a title, a tick or a pin, or leaves the chart's area.
  claim are_apart(result.printed)
  claim every name in result.printed {
    drawing.free_space(design.chart.frame, drawn.scales).allows(name.bounds)
      and every words in drawn.words { not words.bounds.overlaps(name.bounds) }
  }

  // Each mark's name is printed or is said to be left off.
  claim every scale in drawn.scales {
    every notch in marking.notches(design, scale) {
      is_printed(notch, result.printed) or is_among(notch, result.left_off)
    }
  }

  notches = drawn.scales.map(scale => marking.notches(design, scale))
  wishes = notches.flat_map(wishes_of)
  prove every i in 0..drawn.scales.size {
    every notch in notches[i] { is_waiting(notch, wishes) }
  }

  if wishes.is_empty() { return Names { printed: [], left_off: [] } }

  var space = drawing.free_space(design.chart.frame, drawn.scales)
  space.ink.append(wishes.map(wish => wedge_box(wish.notch)))
  for scale in drawn.scales {
    space.ink.append(
      marking.pieces_of(design, scale).flat_map(piece => bounds_along(piece, scale_margin))
    )
  }

  var room = Room {
    space,
    words: drawn.words.map(words => words.bounds),
    leaders: drawn.words.filter_map(words => words.leader()),
    names: [],
  }

  roomless = room.put_in_rounds(wishes, near)

  // With Marks only, a stroke can't be read without its name, so both may cross the scale. They do
  // so last, and so take no other name's room.
  ungraduated = Role.all.filter(role => design.shows_only_marks(role))
  given_up = roomless.filter(wish => not ungraduated.has(wish.notch.role))
  crossing = room.put_all(roomless.filter(wish => ungraduated.has(wish.notch.role)), close)
  prove every wish in wishes {
    is_printed(wish.notch, room.names)
      or is_waiting(wish.notch, given_up)
      or is_waiting(wish.notch, crossing)
  }

  hopeless = room.put_in_rounds(wishes_across(crossing), close + near)
  prove every wish in crossing {
    is_printed(wish.notch, room.names) or is_waiting(wish.notch, hopeless)
  }

  left_off = given_up.map(wish => wish.notch) + hopeless.map(wish => wish.notch.turned())
  prove every wish in hopeless { is_among(wish.notch, left_off) }
  prove every wish in wishes {
    is_printed(wish.notch, room.names) or is_among(wish.notch, left_off)
  }

  Names { printed: room.names, left_off }
}

// A stroke is drawn on the same side of its scale as its name.
pub fn as_drawn(notch: Notch, names: [Name]) -> Notch {
  claim are_same(result, notch)

  if names.any(name => name.notch == notch.turned()) { notch.turned() } else { notch }
}

fn wishes_across(wishes: [Wish]) -> List<Wish> {
  claim every wish in wishes { is_waiting(wish.notch, result) }

  turned = wishes.map(wish => wish.notch.turned())
  Role.all.flat_map(role => wishes_of(turned.filter(notch => notch.role == role)))
}

// Names that would crowd each other are spread along their scale, in order. They stand back from it
// too, so that their leaders fan out.
fn wishes_of(notches: List<Notch>) -> List<Wish> {
  claim every notch in notches { is_waiting(notch, result) }

  // How far each name has to move if they're all pushed up the scale, or all down it.
  var up = List.filled(notches.size, 0.0), down = List.filled(notches.size, 0.0)
  for i in 1..notches.size {
    up[i] = max(up[i - 1] + lack(notches[i - 1], notches[i]), 0.0)
  }

  for i in reverse 1..notches.size {
    down[i - 1] = max(down[i] + lack(notches[i - 1], notches[i]), 0.0)
  }

  List.filled_by(notches.size, i => {
    crowding = up[i] + down[i]
    out = if crowding <= 2.0 * most_askew { beside } else { 40.0 + crowding / 8.0 }
    Wish { notch: notches[i], offset: Offset { out, along: (up[i] - down[i]) / 2.0 } }
  })
}

// How much farther apart two neighbors' strokes would have to be for their names to fit.
fn lack(lower: Notch, higher: Notch) -> F64 {
  (pitch(lower) + pitch(higher)) / 2.0 - lower.tip().distance_to(higher.tip())
}

// The length of scale that a name takes, with a little for the rounding of its box.
fn pitch(notch: Notch) -> F64 {
  size = size_of(notch).plus(Point { x: 3.0, y: 3.0 })
  min(size.y / notch.heading.y.abs(), size.x / notch.heading.x.abs())
}

fn size_of(notch: Notch) -> Point {
  Point { x: lettering.width(notch.mark.label(), font_size) + 2.0 * gap, y: line_height }
}

fn anchor_of(notch: Notch) -> Anchor {
  if notch.away.x > 0.2 { :start } else if notch.away.x < -0.2 { :end } else { :middle }
}

fn Name.new(notch: Notch, size: Point, offset: Offset) -> Name {
  place = notch.tip().plus(notch.away.times(offset.out)).plus(notch.heading.times(offset.along))
  center = place.plus(Point {
    x: anchor_of(notch).lean * (size.x / 2.0 + gap),
    y: notch.away.y * (size.y / 2.0 + gap),
  })

  leader: Stroke? = if offset.out > beside { Stroke { from: notch.tip(), to: place } } else { none }
  Name { notch, center, bounds: bounds_round(center, size), leader }
}

pub fn Name.anchor(self) -> Anchor { anchor_of(@notch) }

// The point of its baseline that it's anchored by.
pub fn Name.origin(self) -> Point {
  @center.plus(Point {
    x: -@anchor().lean * (size_of(@notch).x / 2.0 - gap),
    y: lettering.baseline * font_size - line_height / 2.0,
  })
}

// What's on the chart so far. `words` are the boxes of its numbers and titles.
type Room { space: Space, words: List<Bounds>, leaders: List<Stroke>, names: List<Name> }
  claim are_apart(@names)
  claim every name in @names {
    @space.allows(name.bounds) and every bounds in @words { not bounds.overlaps(name.bounds) }
  }

// All try their first choice before any looks elsewhere, or each could push out the next. Long
// leaders come last, since they cut others off. It returns those that had no room.
fn Room.put_in_rounds(edit self, wishes: [Wish], nearby: [Offset]) -> List<Wish> {
  claim identical(@space, old @space) and @words == old @words
  claim every name in old @names { is_printed(name.notch, @names) }
  claim every wish in wishes {
    is_printed(wish.notch, @names) or is_waiting(wish.notch, result)
  }

  unplaced = @put_all(wishes, [])
  crowded_out = @put_all(unplaced, nearby)
  @put_all(crowded_out, far)
}

// Tries each name where it wishes to be and then at the nearest of `others`. It returns those that
// had no room.
fn Room.put_all(edit self, wishes: [Wish], others: [Offset]) -> List<Wish> {
  claim identical(@space, old @space) and @words == old @words
  claim every name in old @names { is_printed(name.notch, @names) }
  claim every wish in wishes {
    is_printed(wish.notch, @names) or is_waiting(wish.notch, result)
  }

  var waiting = List<Wish>()
  for wish in wishes {
    Offset { out, along } = wish.offset
    offsets = [wish.offset] + others.sorted_by(it => (it.out - out).hypot(it.along - along))
    if not @put(wish.notch, offsets) { waiting.push(wish) }
  }

  waiting
}

// Puts a name at the first of these offsets that has room, and returns whether one had.
fn Room.put(edit self, notch: Notch, offsets: [Offset]) -> Bool {
  claim identical(@space, old @space) and @words == old @words
  claim every name in old @names { is_printed(name.notch, @names) }
  claim if result { is_printed(notch, @names) }

  size = size_of(notch)
  for offset in offsets {
    name = Name(notch, size, offset)
    if not @takes(name) { continue }
    if name.leader is some(leader) { @leaders.push(leader) }
    @names.push(name)
    return true
  }

  false
}

fn Room.takes(self, name: Name) -> Bool {
  if @names.any(other => other.bounds.overlaps(name.bounds)) { return false }
  if name.leader is some(leader) {
    is_blocked = passes_through(leader, name.bounds)
      or @leaders.any(other => leader.crosses(other))
      or @names.any(other => passes_through(leader, other.bounds))
      or @words.any(bounds => passes_through(leader, bounds))
    if is_blocked { return false }
  }

  not @words.any(bounds => bounds.overlaps(name.bounds))
    and not @leaders.any(leader => passes_through(leader, name.bounds))
    and @space.allows(name.bounds)
    and @clears_wedges(name)
}

// A stroke that has crossed its scale isn't in the space's ink.
fn Room.clears_wedges(self, name: Name) -> Bool {
  wedge = wedge_box(name.notch)
  not wedge.overlaps(name.bounds)
    and not @names.any(
      other => wedge.overlaps(other.bounds) or wedge_box(other.notch).overlaps(name.bounds)
    )
}

fn wedge_box(notch: Notch) -> Bounds {
  bounds_round_line(notch.stroke(), marking.wedge_width / 2.0)
}
