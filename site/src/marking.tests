import ./accuracy { Reader }
import ./helpers { Drag, Specimen, point_of, with_marks_only }
import ./nomogram { Shape }
import ./ruler { Ruler }
import ./stock { Take }
import ./wording

// A field with a mark at each of these 255ths of the way along a scale.
fn marks_along(specimen: Specimen, role: Role, shares: [u8]) -> Text {
  span = specimen.equation().span(role)
  var lines = List<Text>()
  for share in Set.of(shares) {
    if lines.size < 40 { lines.push("{span.at(F64(share) / 255.0)}") }
  }

  lines.join("\n")
}

test "every mark has a stroke at its value, which points the other way from a tick there" (
  specimen: Specimen,
  shape: Shape,
  role: Role,
  drags: List<Drag>,
  shares: List<u8>,
) {
  field = marks_along(specimen, role, [u8(0), 255] + shares)
  design =
    Design(specimen.rule(shape, drags, Role.all.map(it => if it == role { field } else { "" })))
  scale = design.chart.scale(role)
  found = notches(design, scale)
  expect found.map(notch => notch.mark.value)
    == field.lines().filter_map(line => line.to_float()).sorted()
  for notch in found {
    expect notch.stroke().from == point_of(design.chart, role, notch.mark.value)
    expect notch.point.distance_to(notch.tip()).is_near(40.0, 1e-6)

    // A curve can turn right round between two ticks.
    if role == :answer or (shape != :circular and specimen != :mix) {
      expect notch.away.dot(scale.ticks[0].outward) < -0.999
    }
  }
}

test "on a circle, strokes point to the middle" {
  fields = Role.all.map(role => marks_along(:product, role, [0, 40, 128, 200, 255]))
  design = Design(Specimen.product.rule(:circular, [], fields))
  for role in [Role.first, Role.second] {
    for notch in notches(design, design.chart.scale(role)) {
      expect notch.away.dot(notch.point.direction_to(Point { x: 950.0, y: 1310.0 })) > 0.99
    }
  }
}

// The sentences of the sheet and of the ruler that have an answer, a mark to take or an error.
fn sentences(design: Design) -> List<Text?> {
  (typical, worst) = wording.reading_error(design, Reader {})
  example = if Ruler.of(design) is some(laid) { wording.example(design, laid) } else { none }
  [typical, worst, wording.instruction(design), example]
}

test "Marks only leaves a scale its ends and its title, turns its strokes, and moves nothing" (
  specimen: Specimen,
  shape: Shape,
  role: Role,
  taking: Take,
  drags: List<Drag>,
  shares: List<u8>,
) {
  set_time_limit(120s)
  var rule =
    specimen.rule(shape, drags, Role.all.map(it => marks_along(specimen, it, [u8(0)] + shares)))
  rule.quantities[0].taking = taking
  (off, on) = (Design(rule), Design(with_marks_only(rule, [rule.quantities[Int(role)].symbol])))
  expect on.chart == off.chart and sentences(on) == sentences(off)

  drawn = on.drawing()
  for scale in drawn.scales {
    whole = off.chart.scale(scale.role)
    expect pieces_of(on, scale) == pieces_of(off, whole)
    turn = if scale.role == role { -1.0 } else { 1.0 }
    expect notches(on, scale)
      == notches(off, whole).map(notch => Notch { ..notch, away: notch.away.times(turn) })
    expect scale == Scale { ..whole, is_graduated: scale.role != role }
  }

  span = on.chart.span(role)
  expect drawn.tick_strokes(drawn.scales[Int(role)]).map(tick => tick.from)
    == [span.low, span.high].map(value => point_of(on.chart, role, value))
  own = drawn.words.filter(words => words.role == role)
  expect own.map(words => words.kind) == [:end, :end, :title]
  expect own[..2].map(words => words.lines[0]).join(" to ") == span.text()

  // The other scales' numbers still keep off its line.
  for words in drawn.words.filter(words => words.kind == :figure) {
    half = words.size().times(0.5)
    for tick in off.chart.scale(role).ticks {
      apart = tick.point.minus(words.center())
      expect apart.x.abs() > half.x or apart.y.abs() > half.y
    }
  }
}
