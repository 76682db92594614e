import ./helpers { Drag, Specimen, point_of }
import ./nomogram { Shape }

// A field with a mark at each of these 255ths of the way along a scale.
fn marks_along(specimen: Specimen, role: Role, shares: [u8]) -> Text {
  span = specimen.equation().span(role)
  var lines = List<Text>()
  for share in Set.of(shares) {
    if lines.size < 40 { lines.push("{span.at(F64(share) / 255.0)}") }
  }

  lines.join("\n")
}

test "every mark has a stroke at its value, which points the other way from a tick there" (
  specimen: Specimen,
  shape: Shape,
  role: Role,
  drags: List<Drag>,
  shares: List<u8>,
) {
  field = marks_along(specimen, role, [u8(0), 255] + shares)
  design =
    Design(specimen.rule(shape, drags, Role.all.map(it => if it == role { field } else { "" })))
  scale = design.chart.scale(role)
  found = notches(design, scale)
  expect found.map(notch => notch.mark.value)
    == field.lines().filter_map(line => line.to_float()).sorted()
  for notch in found {
    expect notch.stroke().from == point_of(design.chart, role, notch.mark.value)
    expect notch.point.distance_to(notch.tip()).is_near(40.0, 1e-6)

    // A curve can turn right round between two ticks.
    if role == :answer or (shape != :circular and specimen != :mix) {
      expect notch.away.dot(scale.marks[0].outward) < -0.999
    }
  }
}

test "on a circle, strokes point to the middle" {
  fields = Role.all.map(role => marks_along(:product, role, [0, 40, 128, 200, 255]))
  design = Design(Specimen.product.rule(:circular, [], fields))
  for role in [Role.first, Role.second] {
    for notch in notches(design, design.chart.scale(role)) {
      expect notch.away.dot(notch.point.direction_to(Point { x: 950.0, y: 1310.0 })) > 0.99
    }
  }
}
