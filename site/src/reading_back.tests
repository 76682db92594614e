// Reads the drawn sheet as a person would, from its lines and labels alone.
import json
import test_tabs { BrowserTab, css, open_blank_tab, open_tab }
import ./geometry { Point }
import ./rule { Rule }
import ./wall { Wall }

// Opens the page in a browser that has saved just this rule.
pub fn open_with(rule: Rule) -> BrowserTab {
  tab = open_blank_tab()
  tab.store(:local, "wall", json.encode(Wall { rules: [rule] }))
  tab.visit("/")
  tab
}

// Types a new rule on a first visit. Each range is a quantity's symbol, and its two ends.
pub fn new_rule(formula: Str, ranges: [(Str, Str, Str)]) -> BrowserTab {
  tab = open_tab("/")
  tab.click("New rule")
  tab.type("Formula", formula)
  for (name, low, high) in ranges {
    tab.type("Lowest {name}", low)
    tab.type("Highest {name}", high)
  }

  tab
}

fn number(tab: BrowserTab, target: Str, attribute: Str) -> F64 {
  tab.attribute(target, attribute)?.to_float() else panic("{target} has no {attribute}")
}

// The runs of points in a path that has only straight lines.
pub fn strokes(tab: BrowserTab, selector: Str) -> List<List<Point>> {
  path = tab.attribute(css(".mat {selector}"), "d") else panic("there's no path at {selector}")
  path[1..].split('M').list().map(stroke => stroke.split('L').list().map(point))
}

fn point(text: Str) -> Point {
  [x, y] =
    text.words().list().filter_map(word => word.to_float()) else panic("{text} isn't a point")
  Point { x, y }
}

// Where each of a scale's printed names is anchored.
pub fn names_at(tab: BrowserTab, scale: Str) -> List<Point> {
  names = ".mat [data-marks={scale}] .mark-name"
  tab.texts(css(names)).map(name => {
    target = css(names, text: name)
    Point { x: number(tab, target, "x"), y: number(tab, target, "y") }
  })
}

// Where the tick that points at this label meets its scale.
pub fn tick_at(tab: BrowserTab, scale: Str, label: Str) -> Point {
  target = css(".mat [data-scale={scale}] .label", text: label)
  center = Point { x: number(tab, target, "x"), y: number(tab, target, "y") - 12.0 }
  long =
    strokes(tab, "[data-scale={scale}] .ticks").filter(tick => tick[0].distance_to(tick[1]) > 29.0)
  tick = long.min_by(tick => aim(tick[0], tick[1], center)) else panic("there are no long ticks")
  tick[0]
}

fn aim(base: Point, tip: Point, center: Point) -> F64 {
  tip.distance_to(center) + 5.0 * base.direction_to(tip).cross(center.minus(tip)).abs()
}

// How far a point is from the line through two others, in tenths of a millimetre.
pub fn miss(point: Point, from: Point, to: Point) -> F64 {
  from.direction_to(to).cross(point.minus(from)).abs()
}

// How far a point is from the nearest part of a run of points, in tenths of a millimetre.
pub fn gap_to(line: [Point], point: Point) -> F64 {
  var least = point.distance_to(line[0])
  for i in 1..line.size {
    step = line[i].minus(line[i - 1])
    if step.length() == 0.0 { continue }
    share = (point.minus(line[i - 1]).dot(step) / step.dot(step)).clamp(0.0, 1.0)
    least = min(least, point.distance_to(line[i - 1].toward(line[i], share)))
  }

  least
}

// The answer, the mark to take and any warning.
pub fn advice(tab: BrowserTab) -> List<Text> { tab.texts(css(".reading :is(strong, b, small)")) }

// The symbols whose Marks only is checked.
pub fn marks_only(tab: BrowserTab) -> List<Text> {
  tab.texts(css(".quantity var")).filter(symbol => tab.is_checked("Marks only for {symbol}"))
}

// From the top left, to the top right, the bottom left and the bottom right.
pub fn corners(tab: BrowserTab) -> List<(F64, F64)> {
  strokes(tab, ".stems").map(stem => (stem[0].x, stem[0].y))
}

// Takes hold of a pin and pulls it to a place on the sheet, without letting go.
pub fn pull(tab: BrowserTab, pin: Str, x: F64, y: F64) {
  tab.hover(pin)
  tab.pointer_down()
  tab.point_at(css(".mat .sheet"), x, y)
}

pub fn drag_to(tab: BrowserTab, pin: Str, x: F64, y: F64) {
  pull(tab, pin, x, y)
  tab.pointer_up()
}
