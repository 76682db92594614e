import ./equation { Limits }
import ./frame
import ./helpers { Drag, Specimen, after_drags, point_of, spot_of }
import ./nomogram { Bend, Nomogram, Shape }
import ./ticks

const titles: List<List<Text>> = [["Spindle speed", "w (rpm)"], ["Cutting speed", "a"], ["b"]]

fn figures_on(drawing: Drawing, role: Role) -> List<Text> {
  drawing.words
    .filter(words => words.role == role and words.kind != :title)
    .sorted_by(words => -words.anchor.y)
    .map(words => words.lines[0])
}

test "a plain sum is labeled in round steps from the bottom up" {
  nomogram = Nomogram(helpers.equation("w = a + b", (0.0, 10.0), (0.0, 30.0)), :straight, 100)
  drawing = Drawing(Chart { nomogram, frame: frame.upright }, titles)
  expect figures_on(drawing, :first) == List.filled_by(21, i => "{F64(i) / 2.0}")
  expect figures_on(drawing, :answer) == List.filled_by(9, i => "{i * 5}")
  expect drawing.words.all(words => not words.was_moved())
}

test "however it's dragged, each scale keeps its title and its ends, and nothing collides" (
  specimen: Specimen,
  shape: Shape,
  bend: Bend,
  drags: List<Drag>,
) {
  chart = Chart { nomogram: Nomogram(specimen.equation(), shape, bend), frame: after_drags(drags) }
  drawing = Drawing(chart, titles)
  for role in Role.all {
    own = drawing.words.filter(words => words.role == role)
    expect own.filter(words => words.kind == :title).map(words => words.lines)
      == [titles[Int(role)]]
    ends = own.filter(words => words.kind == :end).map(words => words.lines[0])
    expect ends.join(" to ") == chart.span(role).text()
  }

  for i, words in drawing.words {
    (bounds, center, half) = (words.bounds, words.center(), words.size().times(0.5))
    expect F64(bounds.left) <= center.x - half.x + 1e-6
      and center.x + half.x - 1e-6 <= F64(bounds.right)
    expect F64(bounds.top) <= center.y - half.y + 1e-6
      and center.y + half.y - 1e-6 <= F64(bounds.bottom)
    expect area.left <= bounds.left and bounds.right <= area.right
    expect area.top <= bounds.top and bounds.bottom <= area.bottom
    for handle in Handle.all {
      apart = chart.frame.handle_at(handle).minus(words.center())
      expect apart.x.abs() > words.size().x / 2.0 or apart.y.abs() > words.size().y / 2.0
    }

    for other in drawing.words[..i] {
      (apart, needed) =
        (words.center().minus(other.center()), words.size().plus(other.size()).times(0.5))
      expect apart.x.abs() >= needed.x - 1e-6 or apart.y.abs() >= needed.y - 1e-6
    }
  }
}

// Whether a ruler that's swung one way about `pivot` meets the points in order. A curve may turn as
// sharply as it likes, but it can't pass if it doubles back along itself.
fn are_swept_in_order(points: [Point], pivot: Point) -> Bool {
  rays = points.map(point => point.minus(pivot))
  way = rays[0].cross(rays[rays.size - 1]).sign()
  every later in 0..rays.size {
    every earlier in 0..later { way * rays[earlier].cross(rays[later]) > 0.0 }
  }
}

test "a hairpin is in order, but not if two of its ticks are swapped" {
  hairpin =
    [(0.0, 0.0), (9.0, 1.0), (10.0, 2.0), (9.0, 3.0), (0.0, 4.0)].map(((x, y)) => Point { x, y })
  pivot = Point { x: 20.0, y: 2.0 }
  expect are_swept_in_order(hairpin, pivot) and are_swept_in_order(hairpin.reversed(), pivot)
  for i in 1..hairpin.size {
    var swapped = copy hairpin
    swapped.swap(i - 1, i)
    expect not are_swept_in_order(swapped, pivot)
  }
}

fn expect_ticks_in_order(specimen: Specimen, shape: Shape, bend: Bend, role: Role, drags: [Drag]) {
  chart = Chart { nomogram: Nomogram(specimen.equation(), shape, bend), frame: after_drags(drags) }
  placed = chart.scale(role).ticks
  for other in Role.all.filter(other => other != role) {
    for share in [0.2, 0.5, 0.9] {
      pivot = point_of(chart, other, chart.span(other).at(share))
      expect are_swept_in_order(placed.map(tick => tick.point), pivot)
    }
  }

  // A tick that's out of order is left out, which mustn't hide a scale that's laid out wrongly.
  range = chart.nomogram.equation.range(role)
  expect placed.map(tick => tick.chosen) == ticks.choose(range, (from, to) => {
    point_of(chart, role, range.value(from)).distance_to(point_of(chart, role, range.value(to)))
  })

  for i in 1..placed.size - 1 {
    (before, after) =
      (placed[i].point.minus(placed[i - 1].point), placed[i + 1].point.minus(placed[i].point))
    expect before.length() >= ticks.least_gap and after.length() >= ticks.least_gap
    expect placed[i - 1].value < placed[i].value < placed[i + 1].value

    // A squeezed curve can turn a sharp corner, so only a straight scale has to keep its heading.
    // The mix's curve has to keep crossing the frame from its left side toward its right.
    if specimen == :mix and role == :second {
      across = placed[i - 1..i + 2].map(tick => spot_of(chart.nomogram, role, tick.value).x)
      expect across[0] < across[1] < across[2]
    } else if shape != :circular {
      expect before.dot(after) > 0.0
    }
  }
}

test "on the paper, ticks are apart and never turn back" (
  specimen: Specimen,
  shape: Shape,
  bend: Bend,
  role: Role,
  drags: List<Drag>,
) {
  expect_ticks_in_order(specimen, shape, bend, role, drags)
}

test "ticks stay in order on a curve that's squeezed into a hairpin" {
  drags = [Drag { handle: :bottom_left, x: 128, y: 0 }, Drag { handle: :top_right, x: 104, y: 190 }]
  expect_ticks_in_order(:mix, :slanted, 100, :second, drags)
}

test "ticks stay in order past a pole that's too slight to have been refused" {
  for pole in ["0.0001/(b - 5)", "0.0002/(b - 5.001)"] {
    nomogram =
      Nomogram(helpers.equation("w = a + b + {pole}", (1.0, 10.0), (1.0, 10.0)), :straight, 100)
    heights =
      Chart { nomogram, frame: frame.upright }.scale(:second).ticks.map(tick => tick.point.y)
    expect heights.size > 60 and heights == heights.sorted().reversed()
  }
}

test "titles stay on the sheet when three scales end in one corner" {
  drags = [Drag { handle: :top_right, x: 0, y: 0 }, Drag { handle: :top_left, x: 0, y: 0 }]
  chart = Chart {
    nomogram: Nomogram(Specimen.leg.equation(), :straight, 100),
    frame: after_drags(drags),
  }

  expect Drawing(chart, titles).words.all(words => words.bounds.left >= area.left)
}

test "a logarithmic scale labels 20 before 15" {
  nomogram = Nomogram(helpers.equation("w = a b", (1.0, 1000.0), (1.0, 1000.0)), :straight, 100)
  drawing = Drawing(Chart { nomogram, frame: frame.upright }, titles)
  expect figures_on(drawing, :first)[..11]
    == ["1", "1.5", "2", "3", "4", "5", "10", "15", "20", "30", "40"]
  expect figures_on(drawing, :answer)[..6] == ["1", "2", "5", "10", "20", "50"]
}

test "a numbered tick is long, the steps between numbers are middling, and their parts are short" {
  nomogram = Nomogram(helpers.equation("w = a + b", (0.0, 60.0), (0.0, 60.0)), :straight, 100)
  drawing = Drawing(Chart { nomogram, frame: frame.upright }, titles)

  // These are 0, 0.5, 1 and so on, up to 5.
  lengths = drawing.tick_strokes(drawing.scales[1])[..11]
    .map(tick => tick.from.distance_to(tick.to).round())
  expect lengths == [30.0, 13.0, 21.0, 13.0, 21.0, 13.0, 21.0, 13.0, 21.0, 13.0, 30.0]
}

test "an end's label that has to move away is joined to its tick" {
  narrow = helpers.equation("w = a + b", (0.0, 10.0), (0.0, 10.0), Limits { low: 5.0, high: 5.1 })
  drawing =
    Drawing(Chart { nomogram: Nomogram(narrow, :straight, 100), frame: frame.upright }, titles)
  ends = drawing.words.filter(words => words.role == :answer and words.kind == :end)
  expect ends[0].leader() is none and ends[1].leader()?.from == ends[1].anchor
}

// The ticks from one labeled tick to the next, and how far apart those are along the scale.
data Stretch { run: List<PlacedTick>, millimetres: F64 }

fn Stretch.inside(self) -> List<PlacedTick> { @run[1..@run.size - 1].list() }

// The ticks that can't be counted, and whose loss leaves over 6.9 mm without one.
fn Stretch.missed(self) -> List<PlacedTick> {
  kept = [@run[0].along, @run[@run.size - 1].along] + counting.printed(@run).map(it => it.0.along)
  @inside().filter(tick => {
    below = kept.filter(along => along <= tick.along).max() else tick.along
    above = kept.filter(along => along >= tick.along).min() else tick.along
    above - below > 69.0
  })
}

fn stretches_of(scale: Scale, printed: [Words]) -> List<Stretch> {
  var found = List<Stretch>(), start = 0, millimetres = 0.0
  for i in 1..scale.ticks.size {
    tick = scale.ticks[i]
    millimetres += tick.point.distance_to(scale.ticks[i - 1].point) / 10.0
    if is_spelled(scale.role, tick, printed) {
      found.push(Stretch { run: scale.ticks[start..i + 1].list(), millimetres })
      (start, millimetres) = (i, 0.0)
    }
  }

  found
}

fn is_spelled(role: Role, tick: PlacedTick, printed: [Words]) -> Bool {
  text = numbers.write(tick.value)
  printed.any(words => words.role == role and words.kind != :title and words.lines[0] == text)
}

fn number_of(scale: Scale, tick: PlacedTick) -> Words {
  Words.number(scale, scale.ticks.find(tick) else panic("it's not on this scale"))
}

fn has_room(chart: Chart, drawing: Drawing, scale: Scale, tick: PlacedTick) -> Bool {
  Bounds { left, top, right, bottom } = number_of(scale, tick).bounds
  pins = Handle.all.map(handle => bounds_round(chart.frame.handle_at(handle), handle_size))
  taken = drawing.words.map(words => words.bounds) + drawing.scales.flat_map(ink) + pins
  area.left <= left
    and right <= area.right
    and area.top <= top
    and bottom <= area.bottom
    and taken.all(
      box => box.right <= left or right <= box.left or box.bottom <= top or bottom <= box.top
    )
}

fn expect_numbers_along(chart: Chart) {
  drawing = Drawing(chart, titles)
  for scale in drawing.scales {
    for stretch in stretches_of(scale, drawing.words) {
      with_room = stretch.inside().filter(tick => has_room(chart, drawing, scale, tick))
      expect stretch.millimetres <= 25.001 or with_room.is_empty()

      // Nor is a long one left with no tick at all, if a number would have saved one.
      if stretch.missed() == stretch.inside() { expect with_room.is_empty() }
    }

    expect_additions_as_called_for(chart, drawing, scale)
  }
}

// Looks at the stretches that the ends and the roomy ticks' labels would leave by themselves.
fn expect_additions_as_called_for(chart: Chart, drawing: Drawing, scale: Scale) {
  roomy = scale.ticks
    .filter(tick => Offer(0, tick, number_of(scale, tick)).is_roomy())
    .map(tick => numbers.write(tick.value))
  for stretch in stretches_of(scale, drawing.words.filter(words => roomy.has(words.lines[0]))) {
    needs_none = stretch.millimetres < 24.999 and stretch.missed().is_empty()
    for tick in stretch.inside() {
      is_added = is_spelled(scale.role, tick, drawing.words)
      if needs_none { expect not is_added }

      power = F64.from_decimal(1, tick.value.abs().log10().round().to_int_clamped(-99, 99))
      if stretch.millimetres > 25.001 and tick.value.abs() == power {
        expect is_added or not has_room(chart, drawing, scale, tick)
      }
    }
  }
}

test "no scale of any form goes 25 mm without a number that there's room for" (
  specimen: Specimen,
  shape: Shape,
  bend: Bend,
  drags: List<Drag>,
) {
  nomogram = Nomogram(specimen.equation(), shape, bend)
  expect_numbers_along(Chart { nomogram, frame: after_drags(drags) })
}

type Exponent = Int where -3 <= it <= 3 and it != 0
type Decades = Int where 1 <= it <= 2

test "no scale of many powers of ten goes 25 mm without a number that there's room for" (
  exponents: (Exponent, Exponent),
  decades: (Decades, Decades),
  shape: Shape,
  bend: Bend,
  drags: List<Drag>,
) {
  equation = helpers.equation(
    "w = a^({exponents.0}) b^({exponents.1})",
    (0.3, F64.from_decimal(3, decades.0 - 1)),
    (7.0, F64.from_decimal(7, decades.1)),
  )

  nomogram = Nomogram(equation, shape, bend)
  expect_numbers_along(Chart { nomogram, frame: after_drags(drags) })
}

fn expect_longest_titles_on_sheet(specimen: Specimen, shape: Shape, drags: [Drag]) {
  longest: List<Text> = ["W".repeat(22), "{"W".repeat(12)} ({"W".repeat(10)})"]
  chart = Chart { nomogram: Nomogram(specimen.equation(), shape, 100), frame: after_drags(drags) }
  for words in Drawing(chart, [longest, longest, longest]).words {
    expect area.left <= words.bounds.left and words.bounds.right <= area.right
    expect area.top <= words.bounds.top and words.bounds.bottom <= area.bottom
  }
}

test "the longest titles that can be typed stay on the sheet, and so do the ends" (
  specimen: Specimen,
  shape: Shape,
  drags: List<Drag>,
) {
  expect_longest_titles_on_sheet(specimen, shape, drags)
}

test "a title that has no clear place goes across a scale, and not off the sheet" {
  expect_longest_titles_on_sheet(:sum, :straight, [Drag { handle: :top_right, x: 86, y: 0 }])
}
