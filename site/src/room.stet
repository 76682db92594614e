// What's on the chart while the marks' names are added to it, and whether one more has room.
import ./bounds { Bounds, bounds_along, bounds_round_line, passes_through }
import ./design { Design }
import ./drawing { Drawing }
import ./geometry { Stroke }
import ./labels { Space }
import ./marking { Notch }
import ./name { Name, Offset, size_of }

// A name keeps this far from a scale's line, which clears its ticks, its shading and its ring.
const scale_margin = 31.0

pub type Room {
  // The chart's area, with its ticks and its pins.
  pub readonly space: Space,
  // The boxes of its numbers and titles.
  pub readonly words: List<Bounds>,
  // The boxes of the scales' lines, and of each place where a stroke is or has been.
  ink: List<Bounds>,
  leaders: List<Stroke>,
  // Each mark's stroke, on the side of its scale where it now is.
  pub readonly notches: List<Notch>,
  pub readonly names: List<Name>,
}
  claim are_apart(@names)
  claim every name in @names {
    @space.allows(name.bounds) and every bounds in @words { not bounds.overlaps(name.bounds) }
  }

pub spec fn are_apart(names: [Name]) -> Bool {
  every later in 0..names.size {
    every earlier in 0..later { not names[earlier].bounds.overlaps(names[later].bounds) }
  }
}

// Whether they're the same strokes at the same places, apart from the side that each is on.
pub spec fn are_same(notches: [Notch], others: [Notch]) -> Bool {
  notches.size == others.size and every i, notch in notches {
    identical(Notch { ..notch, away: others[i].away }, others[i])
  }
}

// Whether a room has had nothing done to it but the adding of names, and the turning of strokes.
pub spec fn Room.follows(self, before: Room) -> Bool {
  identical(@space, before.space) and @words == before.words and are_same(@notches, before.notches)
}

pub fn Room.new(design: Design, drawn: Drawing, notches: List<Notch>) -> Room {
  lines = drawn.scales.flat_map(scale => marking.pieces_of(design, scale))
  Room {
    space: drawing.free_space(design.chart.frame, drawn.scales),
    words: drawn.words.map(words => words.bounds),
    ink: notches.map(wedge_box) + lines.flat_map(line => bounds_along(line, scale_margin)),
    leaders: drawn.words.filter_map(words => words.leader()),
    notches,
    names: [],
  }
}

pub fn Room.has_name(self, notch: Notch) -> Bool { @names.any(name => name.notch == notch) }

pub fn Room.nameless(self) -> List<Notch> { @notches.filter(notch => not @has_name(notch)) }

// Puts a mark's name at the first of these offsets that has room, if any has. Its stroke goes with
// it, to whichever side of the scale `notch` is on.
pub fn Room.put(edit self, notch: Notch, offsets: [Offset]) {
  claim @follows(old self)

  wedge = wedge_box(notch)
  if @names.any(name => name.bounds.overlaps(wedge)) { return }

  size = size_of(notch)
  for offset in offsets {
    name = Name(notch, size, offset)
    if not @takes(name) or wedge.overlaps(name.bounds) { continue }
    @move_stroke_to(notch)
    if name.leader is some(leader) { @leaders.push(leader) }
    @names.push(name)
    return
  }
}

// Does nothing if the stroke is on that side already.
fn Room.move_stroke_to(edit self, notch: Notch) {
  opposite = notch.turned()
  index = @notches.find(opposite) else return
  @notches[index].away = notch.away
  @ink.push(wedge_box(notch))
}

// The tests that most often fail, and cost least, come first.
fn Room.takes(self, name: Name) -> Bool {
  @space.area.contains(name.bounds)
    and not @names.any(other => other.bounds.overlaps(name.bounds))
    and not @blocks_leader_of(name)
    and not @words.any(bounds => bounds.overlaps(name.bounds))
    and not @leaders.any(leader => passes_through(leader, name.bounds))
    and @space.allows(name.bounds)
    and not @ink.any(inked => inked.overlaps(name.bounds))
}

// A leader may cross a scale, but no text and no other leader.
fn Room.blocks_leader_of(self, name: Name) -> Bool {
  leader = name.leader else return false
  passes_through(leader, name.bounds)
    or @leaders.any(other => leader.crosses(other))
    or @names.any(other => passes_through(leader, other.bounds))
    or @words.any(bounds => passes_through(leader, bounds))
}

fn wedge_box(notch: Notch) -> Bounds {
  bounds_round_line(notch.stroke(), marking.wedge_width / 2.0)
}
