import test_tabs { BrowserTab, css, open_tab }
import ./expression { Role }
import ./frame { Corner, Frame }
import ./helpers { Drag, Specimen, after_drags, point_of }
import ./nomogram { Shape }
import ./reading_back { gap_to, open_with, strokes, tick_at }
import ./rule { Quantity, Rule }
import ./samples

with test_tabs

fn open_sum() -> BrowserTab {
  tab = open_tab("/")
  tab.type("Formula", "w = a + b")
  tab.click("Straight")
  tab
}

test "the heading has the formula, with its powers raised, and the advice" {
  tab = open_tab("/")
  tab.type("Formula", "w=2*a^3/b")
  tab.type("A word of advice", "Measure twice.")
  expect tab.texts(css(".formula")) == ["w = 2 × a3/b"]
    and tab.texts(css(".note")) == ["Measure twice."]

  shifts = ["a", "3", "/"].map(
    text => tab.attribute(css(".mat .formula tspan", text: text), "dy")?.to_float()?.round()
  )
  expect shifts == [0.0, -26.0, 26.0]
}

test "each scale is shaded over just its useful part" {
  tab = open_sum()
  for (field, text) in [
    ("Lowest useful a", "2"), ("Highest useful a", "4"), ("Lowest useful b", "7"),
  ] {
    tab.type(field, text)
  }

  for (scale, low, high) in [("first", "2", "4"), ("second", "7", "10"), ("answer", "9", "14")] {
    band = strokes(tab, "[data-scale={scale}] .useful")[0]
    expect [band[0], band[band.size - 1]] == [tick_at(tab, scale, low), tick_at(tab, scale, high)]
  }
}

test "ticks point away from the chart" {
  tab = open_sum()
  expect strokes(tab, "[data-scale=first] .ticks").all(tick => tick[1].x < tick[0].x)
  expect strokes(tab, "[data-scale=second] .ticks").all(tick => tick[1].x > tick[0].x)
}

test "a scale's line goes round the tip of a hairpin that has no room for ticks" {
  rule = Rule {
    ..samples.rules[0],
    frame: Frame {
      ..frame.upright,
      top_right: Corner { x: 1691, y: 2018 },
      bottom_left: Corner { x: 819, y: 1261 },
    },
  }

  line = strokes(open_with(rule), "[data-scale=first] .spine")[0]
  expect gap_to(line, point_of(Design(rule).chart, :first, 70.0)) < 1.0
}

fn expect_values_on_lines(specimen: Specimen, shape: Shape, drags: [Drag]) {
  equation = specimen.equation()
  quantities = Role.all.map(role => Quantity {
    symbol: equation.formula.name(role),
    low: "{equation.span(role).low}",
    high: "{equation.span(role).high}",
  })

  rule = Rule { formula: specimen.text, quantities, shape, frame: after_drags(drags) }
  (tab, chart) = (open_with(rule), Design(rule).chart)
  for role in Role.all {
    line = strokes(tab, "[data-scale={role.name}] .spine")[0]
    for value in chart.span(role).samples(150) {
      expect gap_to(line, point_of(chart, role, value)) < 1.0
    }
  }
}

test "every value is within 0.1 mm of its scale's printed line, however it's dragged" (
  specimen: Specimen,
  shape: Shape,
  drags: List<Drag>,
) {
  set_time_limit(5m)
  expect_values_on_lines(specimen, shape, drags)
}

test "a curved scale that has only its two ends is still drawn as a curve" {
  expect_values_on_lines(:mix, :slanted, [Drag { handle: :bottom_left, x: 35, y: 0 }])
}
