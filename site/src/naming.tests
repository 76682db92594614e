import ./bounds { Bounds, bounds_along, bounds_round_line, passes_through }
import ./frame { Handle }
import ./geometry { Stroke }
import ./helpers { Drag, Specimen, crowded, point_of, tap_drill, torque, with_marks_only }
import ./nomogram { Shape }
import ./rule { Quantity, Rule }

fn names_of(rule: Rule) -> Names {
  design = Design(rule)
  Names(design, design.drawing())
}

fn sum_with(marks: Str) -> Rule {
  Rule { formula: "w = a + b", quantities: [Quantity { symbol: "a", low: "0", high: "10", marks }] }
}

test "a name that has room is level with its stroke, and needs no leader" {
  names = names_of(sum_with("low = 2\n2.5\n10"))
  expect names.printed.map(name => name.notch.mark.label()) == ["low", "2.5", "10"]
  for name in names.printed {
    expect name.leader is none and name.center.y.is_near(name.notch.point.y, 1e-6)
    expect name.anchor() == :start and name.origin().x.is_near(name.notch.tip().x + 18.0, 1e-6)
  }
}

test "names that crowd each other are spread in order, and joined to their strokes" {
  names = names_of(sum_with("c = 5.02\na = 5\nb = 5.01\nalone = 9")).printed
  expect names.sorted_by(name => -name.center.y).map(name => name.notch.mark.label())
    == ["a", "b", "c", "alone"]
  expect names.map(name => name.leader?.from)
    == names[..3].map(name => some(name.notch.tip())) + [none]
}

test "a few ordinary names all find room, in every shape" (shape: Shape) {
  expect names_of(Rule { ..torque, shape }).printed.size == 4
}

test "of forty names in 8 mm, only those that would run off the top are left off" {
  expect names_of(crowded).left_off.map(notch => notch.mark.value) == [136.0, 137.0, 138.0, 139.0]
}

// A mark that's this many 255ths of the way along its scale, with so many Ws in its name.
data Listed { role: Role, share: u8, length: NameLength }
type NameLength = Int where 0 <= it <= 20

fn field(specimen: Specimen, role: Role, listed: [Listed]) -> Text {
  span = specimen.equation().span(role)
  lengths = Map.of(listed.filter(it => it.role == role), it => (it.share, it.length))
  lines =
    lengths.map((share, length) => "{"W".repeat(length)}#{share} = {span.at(F64(share) / 255.0)}")
  lines[..min(lines.size, 40)].join("\n")
}

fn is_inside(point: Point, box: Bounds, margin: F64) -> Bool {
  F64(box.left) - margin < point.x < F64(box.right) + margin
    and F64(box.top) - margin < point.y < F64(box.bottom) + margin
}

fn points_along(line: Stroke, count: Size) -> List<Point> {
  List.filled_by(count + 1, i => line.from.toward(line.to, F64(i) / F64(count)))
}

fn expect_names_clear(design: Design) {
  drawn = design.drawing()
  Names { notches, printed, left_off } = Names(design, drawn)

  // Each stroke is drawn on the side of its name, and once.
  accounted = printed.map(name => name.notch) + left_off
  expect accounted.sorted_by(notch => (Int(notch.role), notch.mark.value)) == notches
  for role in Role.all {
    values = notches.filter(notch => notch.role == role).map(notch => notch.mark.value)
    expect values.sorted() == design.listed[Int(role)].map(mark => mark.value).sorted()
  }

  leaders = printed.filter_map(name => name.leader).flat_map(line => points_along(line, 60))
  inked = Role.all.flat_map(role => {
    design.chart.span(role).samples(300).map(value => point_of(design.chart, role, value))
  })
    + drawn.scales.flat_map(scale => drawn.tick_strokes(scale)).map(tick => tick.to)
    + notches.flat_map(notch => points_along(notch.stroke(), 4))
    + drawn.words.filter_map(words => words.leader()).flat_map(line => points_along(line, 60))
    + leaders
  expect drawn.words.all(words => not leaders.any(point => is_inside(point, words.bounds, 0.0)))

  for i, name in printed {
    box = name.bounds
    expect 6 < box.left and box.right < 1894 and 326 < box.top and box.bottom < 2165
    expect not inked.any(point => is_inside(point, box, 0.0))
    expect Handle.all.all(pin => not is_inside(design.chart.frame.handle_at(pin), box, 29.0))
    others = drawn.words.map(words => words.bounds) + printed[..i].map(other => other.bounds)
    expect not others.any(other => other.overlaps(box))

    // It's beside its stroke, or at the end of a line from there. Beside is 10 out and up to 8
    // askew, and then a gap of 4.
    expect name.leader is none or name.leader?.from == name.notch.tip()
    expect is_inside(name.leader?.to else name.notch.tip(), box, 17.0)
  }
}

test "however it's dragged, a name is left off or is clear of text, scales, pins and leaders" (
  specimen: Specimen,
  shape: Shape,
  drags: List<Drag>,
  listed: List<Listed>,
) {
  set_time_limit(120s)
  rule = specimen.rule(shape, drags, Role.all.map(role => field(specimen, role, listed)))
  expect_names_clear(Design(rule))
}

test "with Marks only on some scales, a name is left off or is clear of all that's drawn" (
  specimen: Specimen,
  shape: Shape,
  drags: List<Drag>,
  listed: List<Listed>,
  chosen: (Role, Role, Role),
) {
  set_time_limit(120s)
  rule = specimen.rule(shape, drags, Role.all.map(role => field(specimen, role, listed)))
  symbols = [chosen.0, chosen.1, chosen.2].map(role => rule.quantities[Int(role)].symbol)
  expect_names_clear(Design(with_marks_only(rule, symbols)))
}

// Looks for room straight out from a nameless stroke, on each side of its scale, and from one that
// has crossed its scale, on the side that it left.
fn expect_no_room_missed(design: Design) {
  drawn = design.drawing()
  Names { printed, left_off, .. } = Names(design, drawn)
  space = drawing.free_space(design.chart.frame, drawn.scales)
  text = drawn.words.map(words => words.bounds) + printed.map(name => name.bounds)
  leaders =
    drawn.words.filter_map(words => words.leader()) + printed.filter_map(name => name.leader)
  lines = drawn.scales
    .flat_map(scale => marking.pieces_of(design, scale))
    .flat_map(piece => bounds_along(piece, 31.0))
  wedges = (printed.map(name => name.notch) + left_off).flat_map(sides_of)
    .map(notch => bounds_round_line(notch.stroke(), 8.0))

  crossed = drawn.scales
    .flat_map(scale => marking.notches(design, scale))
    .filter(notch => not (printed.map(name => name.notch) + left_off).has(notch))
  expect crossed.all(notch => design.shows_only_marks(notch.role))

  nameless = left_off.filter(notch => design.shows_only_marks(notch.role))
  for notch in nameless.flat_map(sides_of) + crossed {
    for out in [10.0, 45.0, 130.0, 420.0] {
      Name { bounds, leader, .. } = Name(notch, size_of(notch), Offset { out, along: 0.0 })
      is_cut_off = leader is some(line)
        and (text.any(box => passes_through(line, box))
          or leaders.any(other => line.crosses(other)))
      expect not space.allows(bounds)
        or (text + lines + wedges).any(box => box.overlaps(bounds))
        or leaders.any(line => passes_through(line, bounds))
        or printed.any(name => name.bounds.overlaps(bounds_round_line(notch.stroke(), 8.0)))
        or is_cut_off
    }
  }
}

fn sides_of(notch: Notch) -> List<Notch> {
  [notch, Notch { ..notch, away: notch.away.times(-1.0) }]
}

test "with Marks only, a name is left off only if neither side of its scale has room" (
  specimen: Specimen,
  shape: Shape,
  drags: List<Drag>,
  listed: List<Listed>,
  chosen: (Role, Role, Role),
) {
  set_time_limit(120s)
  rule = specimen.rule(shape, drags, Role.all.map(role => field(specimen, role, listed)))
  symbols = [chosen.0, chosen.1, chosen.2].map(role => rule.quantities[Int(role)].symbol)
  expect_no_room_missed(Design(with_marks_only(rule, symbols)))
}

test "with Marks only, a tap drill chart has all of its names, and no number on a stroke" {
  rule = Rule { ..with_marks_only(tap_drill, ["D", "d"]), shape: each(Shape.straight, :circular) }
  (names, words) = (names_of(rule).printed, Design(rule).drawing().words)
  expect names.size == 20
  for point in names.flat_map(name => points_along(name.notch.stroke(), 8)) {
    expect not words.any(it => is_inside(point, it.bounds, 0.0))
  }
}

test "an end's long number leaves room for the name of a mark at that end" {
  quantities = ["a", "b"].map(symbol => Quantity {
    symbol,
    low: "125000",
    high: "875000",
    marks: "least = 125000\nmost = 875000",
    marks_only: true,
  })

  names = names_of(Rule { formula: "w = a + b", quantities }).printed
  expect names.size == 4 and names.all(name => name.leader is none)
}
