import test_tabs { BrowserTab, css, open_tab }
import ./expression { Role }
import ./frame { Corner, Frame }
import ./geometry { Point }
import ./helpers {
  Drag, Specimen, all_bolts, bolt_sizes, point_of, tap_drill, torque, with_marks_only,
}
import ./nomogram { Shape }
import ./reading_back { drag_to, gap_to, marks_only, miss, names_at, open_with, strokes, tick_at }
import ./rule { Rule }
import ./samples

with test_tabs

fn open_sum() -> BrowserTab {
  tab = open_tab("/")
  tab.type("Formula", "w = a + b")
  tab.click("Straight")
  tab
}

test "the heading has the formula, with its powers raised, and the advice" {
  tab = open_tab("/")
  tab.type("Formula", "w=2*a^3/b")
  tab.type("A word of advice", "Measure twice.")
  expect tab.texts(css(".formula")) == ["w = 2 × a3/b"]
    and tab.texts(css(".note")) == ["Measure twice."]

  shifts = ["a", "3", "/"].map(
    text => tab.attribute(css(".mat .formula tspan", text: text), "dy")?.to_float()?.round()
  )
  expect shifts == [0.0, -26.0, 26.0]
}

test "each scale is shaded over just its useful part" {
  tab = open_sum()
  for (field, text) in [
    ("Lowest useful a", "2"), ("Highest useful a", "4"), ("Lowest useful b", "7"),
  ] {
    tab.type(field, text)
  }

  for (scale, low, high) in [("first", "2", "4"), ("second", "7", "10"), ("answer", "9", "14")] {
    band = strokes(tab, "[data-scale={scale}] .useful")[0]
    expect [band[0], band[band.size - 1]] == [tick_at(tab, scale, low), tick_at(tab, scale, high)]
  }
}

test "ticks point away from the chart" {
  tab = open_sum()
  expect strokes(tab, "[data-scale=first] .ticks").all(tick => tick[1].x < tick[0].x)
  expect strokes(tab, "[data-scale=second] .ticks").all(tick => tick[1].x > tick[0].x)
}

test "a scale's line goes round the tip of a hairpin that has no room for ticks" {
  rule = Rule {
    ..samples.rules[0],
    frame: Frame {
      ..frame.upright,
      top_right: Corner { x: 1691, y: 2018 },
      bottom_left: Corner { x: 819, y: 1261 },
    },
  }

  line = strokes(open_with(rule), "[data-scale=first] .spine")[0]
  expect gap_to(line, point_of(Design(rule).chart, :first, 70.0)) < 1.0
}

fn expect_values_on_lines(specimen: Specimen, shape: Shape, drags: [Drag]) {
  rule = specimen.rule(shape, drags)
  (tab, chart) = (open_with(rule), Design(rule).chart)
  for role in Role.all {
    line = strokes(tab, "[data-scale={role.name}] .spine")[0]
    for value in chart.span(role).samples(150) {
      expect gap_to(line, point_of(chart, role, value)) < 1.0
    }
  }
}

test "every value is within 0.1 mm of its scale's printed line, however it's dragged" (
  specimen: Specimen,
  shape: Shape,
  drags: List<Drag>,
) {
  set_time_limit(5m)
  expect_values_on_lines(specimen, shape, drags)
}

test "a curved scale that has only its two ends is still drawn as a curve" {
  expect_values_on_lines(:mix, :slanted, [Drag { handle: :bottom_left, x: 35, y: 0 }])
}

test "a mark is a stroke at its value, across the scale from the ticks, with a wedge" {
  tab = open_sum()
  tab.type("Marks of a", "7\nlow = 2")
  marks = strokes(tab, "[data-marks=first] .marks")
  expect marks.map(mark => mark[0]) == ["2", "7"].map(label => tick_at(tab, "first", label))
  expect marks.all(mark => mark[1] == mark[0].plus(Point { x: 40.0, y: 0.0 }))
  expect strokes(tab, "[data-marks=first] .wedges")
    == marks.map(mark => mark[..1] + [-8.0, 8.0].map(y => mark[1].plus(Point { x: 0.0, y })))
}

// How far the middle one of three points is from the line through the other two.
fn kink(a: Point, b: Point, c: Point) -> F64 {
  min(miss(a, b, c), min(miss(b, a, c), miss(c, a, b)))
}

test "marks whose values satisfy the formula are in line, before and after a drag" {
  set_time_limit(120s)
  tab = open_with(torque)
  tab.type("Marks of F", "50")
  tab.type("Marks of T", "127")
  tab.click(each("Straight", "Circular", "Slanted"))
  var seen = List<Point>()
  for _ in 0..2 {
    answer = strokes(tab, "[data-marks=answer] .marks")[0][0]
    force = strokes(tab, "[data-marks=first] .marks")[0][0]
    bolts = strokes(tab, "[data-marks=second] .marks")
    expect kink(bolts[3][0], answer, force) < 0.15 and kink(bolts[2][0], answer, force) > 1.0
    expect not seen.has(answer)
    seen.push(answer)
    drag_to(tab, "Top left corner", 700.0, 900.0)
  }
}

// The ticks, numbers, titles and errors.
fn all_but_marks(tab: BrowserTab) -> List<Text> {
  var found = tab.texts(css(".mat :is(.label, .reading-error), .error-summary dd"))
  for role in Role.all {
    scale = ".mat [data-scale={role.name}]"
    found.push(tab.attribute(css("{scale} .ticks"), "d") else panic("there are no ticks"))
    for i in 1..=tab.count(css("{scale} text")) {
      target = css("{scale} text:nth-of-type({i})")
      found.append(
        ["x", "y"].map(name => tab.attribute(target, name) else panic("it has no place"))
      )
    }
  }

  found
}

test "marks change no tick, number, title or stated error" {
  set_time_limit(120s)
  tab = open_with(torque)
  tab.click(each("Straight", "Circular", "Slanted"))
  tab.type("Marks of F", "50")
  tab.type("Marks of T", "127")
  marked = all_but_marks(tab)
  expect tab.count(css(".mat .marks")) == 3
  for symbol in ["T", "F", "d"] { tab.type("Marks of {symbol}", "") }
  expect tab.count(css(".mat .marks")) == 0 and all_but_marks(tab) == marked
}

test "a mark that's off its scale or has no place isn't drawn, and the board says which" {
  tab = open_tab("/")
  tab.type("Formula", "S = a (r^5 - 1)/(r - 1)")
  tab.type("Lowest r", "0.5")
  tab.type("Highest r", "3")
  tab.type("Marks of r", "0.5\n3\n2")
  expect tab.count(css(".mark-notes p")) == 0

  // The square has a little room past a scale's ends.
  tab.type("Marks of r", "0.5\n3\n2\nflat = 1\n3.001\nlow = 0.1")
  expect strokes(tab, "[data-marks=second] .marks").size == 3
  expect tab.texts(css(".scale-second .mark-notes p")) == [
    "Off the scale of 0.5 to 3, so not drawn or used: 3.001, low.",
    "With no place on the scale, so not drawn or used: flat.",
  ]
}

// All of a scale's line and shading, and where its marks' strokes start.
fn places_on(tab: BrowserTab, scale: Str) -> List<List<Point>> {
  strokes(tab, "[data-scale={scale}] .spine")
    + strokes(tab, "[data-scale={scale}] .useful")
    + [strokes(tab, "[data-marks={scale}] .marks").map(mark => mark[0])]
}

test "with Marks only, a scale has its names in place of its ticks, until Undo" {
  set_time_limit(120s)
  tab = open_with(all_bolts)
  (places, graduated) = (places_on(tab, "second"), all_but_marks(tab))
  tab.click("Marks only for d")

  expect tab.texts(css(".mark-name")) == bolt_sizes.map(size => "M{size}")
  expect names_at(tab, "second").all(name => name.x > 1680.0)
  marks = strokes(tab, "[data-marks=second] .marks")
  expect marks.all(mark => mark[1] == mark[0].plus(Point { x: 40.0, y: 0.0 }))
  expect places_on(tab, "second") == places

  expect tab.texts(css("[data-scale=second] .label")) == ["4", "36", "d"]
  expect strokes(tab, "[data-scale=second] .ticks").map(tick => tick[0])
    == [marks[0][0], marks[15][0]]
  expect tab.texts(css(".example, .reading-error"))[..2] == [
    "The dashed line joins F = 28 to d = 10 (M10), and reads T = 56.",
    "Likely reading error in T: ±2.1% in the shaded range, and ±2.2% overall.",
  ]

  tab.click("Undo")
  expect marks_only(tab).is_empty() and all_but_marks(tab) == graduated
}

test "a mark of a scale with Marks only is in line with those of the others" {
  set_time_limit(120s)
  tab = open_with(with_marks_only(all_bolts, ["d"]))
  tab.type("Marks of F", "50")
  tab.type("Marks of T", "120")
  tab.click(each("Straight", "Circular", "Slanted"))
  var seen = List<Point>()
  for _ in 0..2 {
    answer = strokes(tab, "[data-marks=answer] .marks")[0][0]
    force = strokes(tab, "[data-marks=first] .marks")[0][0]
    bolts = strokes(tab, "[data-marks=second] .marks")
    expect kink(bolts[5][0], answer, force) < 0.15 and kink(bolts[4][0], answer, force) > 1.0
    expect not seen.has(answer)
    seen.push(answer)
    drag_to(tab, "Top left corner", 700.0, 900.0)
  }
}

test "two scales that run close have their names on their outer sides, with Marks only" {
  set_time_limit(120s)
  tab = open_with(tap_drill)
  tab.type("D on the ruler", "M8")
  tab.type("p on the ruler", "1.25")
  reading = tab.texts(css(".reading"))
  expect reading == ["d = 6.75 ±0.081 Take 6.8. A ruler could fall on either side of 6.8."]
  tab.click("Marks only for D")
  tab.click("Marks only for d")
  expect tab.texts(css(".reading")) == reading

  (threads, drills) = (names_at(tab, "first"), names_at(tab, "answer"))
  expect threads.size == 10 and drills.size == 10 and tab.count(css(".mark-leader")) == 0
  expect threads.all(name => name.x < strokes(tab, "[data-scale=first] .spine")[0][0].x)
  expect drills.all(name => name.x > strokes(tab, "[data-scale=answer] .spine")[0][0].x)
}
