import test_tabs { BrowserTab, css }
import ./bounds { Bounds }
import ./chart { PlacedTick }
import ./geometry { Point }
import ./reading_back { miss, new_rule, strokes, tick_at }
import ./ticks { Tick }
import ./words { Words }

// These run from 10⁻⁸ to 10⁸. A test reads the narrow space in a number as a plain one.
const powers_of_ten: List<Text> = [
  "1×10⁻⁸", "1×10⁻⁷", "1×10⁻⁶", "1×10⁻⁵", "0.0001", "0.001", "0.01", "0.1", "1",
  "10", "100", "1000", "10 000", "100 000", "1×10⁶", "1×10⁷", "1×10⁸",
]

fn powers(lowest: Int, highest: Int) -> List<Text> { powers_of_ten[lowest + 8..highest + 9] }

// Those powers times a digit. A decade's ticks can't be counted without one such number.
fn multiples(digit: Str, lowest: Int, highest: Int) -> List<Text> {
  powers(lowest, highest).map(power => {
    (before, some(after)) = power.cut('1') else panic("{power} has no 1")
    "{before}{digit}{after}"
  })
}

const spring_rates =
  labeled("4.6×10⁻⁵", "7.7×10⁶", powers(-4, 6) + multiples("5", -4, 5) + ["3×10⁶"])

fn spring() -> BrowserTab {
  new_rule("k = 10000 d^4/D^3", [("d", "0.3", "12"), ("D", "3", "120")])
}

fn pipe() -> BrowserTab {
  new_rule("h = 1.14e9 Q^1.85/D^4.87", [("Q", "0.1", "100"), ("D", "15", "300")])
}

// A scale's two ends, and then its other labels in the order of their spelling.
fn numbers_on(tab: BrowserTab, scale: Str, sheet: Str = ".mat") -> List<Text> {
  labels = "{sheet} [data-scale={scale}]"
  tab.texts(css("{labels} .end")) + tab.texts(css("{labels} .figure")).sorted()
}

fn labeled(low: Str, high: Str, between: [Text]) -> List<Text> {
  ends: List<Text> = [low, high]
  ends + between.sorted()
}

test "a spring's rate is labeled at each power of ten, and can be read" with test_tabs {
  tab = spring()
  expect numbers_on(tab, "answer") == spring_rates

  // The ruler passes the tick for 20, which is 0.301 of the way from 10 to 100.
  twenty = tick_at(tab, "answer", "10").toward(tick_at(tab, "answer", "100"), 0.30103)
  expect miss(twenty, tick_at(tab, "first", "2"), tick_at(tab, "second", "20")) < 0.2

  ticks = strokes(tab, "[data-scale=answer] .ticks")
  expect ticks.size == 66 and ticks.count(tick => tick[0].distance_to(tick[1]) > 29.0) == 24
}

test "the board, the printout, the saved drawing and the wall have the same numbers"
    with test_tabs {
  tab = spring()
  expected = spring_rates
  tab.click("SVG")
  [file] = tab.downloads() else panic("there should be one download")
  answer = file.text().replace("\u{202f}", " ").split_text("data-scale=").list()[1]
  expect answer.split_text("class=\"label ").list().size - 1 == expected.size + 1
  expect expected.all(label => answer.contains(">{label}</text>"))

  tab.set_printing(true)
  expect numbers_on(tab, "answer", sheet: ".printout") == expected
  tab.set_printing(false)
  tab.click("The wall")
  expect numbers_on(tab, "answer", sheet: ".wall li:last-child") == expected
}

test "a pipe's loss is labeled at each power of ten, and once more in each decade" with test_tabs {
  expect numbers_on(pipe(), "answer")
    == labeled("1.4×10⁻⁵", "1.1×10⁷", powers(-4, 6) + multiples("4", -4, 5) + ["5×10⁶"])
}

test "a scale that's cut short gets every power of ten, though one would do" with test_tabs {
  tab = pipe()
  tab.type("Lowest h", "1")
  tab.type("Highest h", "1000")
  expect numbers_on(tab, "answer") == ["1", "1000", "10", "100", "40", "400"]
}

test "a time constant is labeled over twelve decades" with test_tabs {
  tab = new_rule("t = R C", [("R", "100", "1e7"), ("C", "1e-10", "0.001")])
  expect numbers_on(tab, "answer")
    == labeled("1×10⁻⁸", "10 000", powers(-7, 3) + multiples("4", -7, 3))
}

test "a chart that's dragged shorter keeps its powers of ten" with test_tabs {
  tab = new_rule("I = b h^3/12", [("b", "5", "300"), ("h", "5", "300")])
  expect numbers_on(tab, "answer").size == 15
  for pin in ["Top left corner", "Top right corner"] {
    for _ in 0..7 { tab.press_in(pin, "shift+down") }
  }

  expect numbers_on(tab, "answer") == labeled("52", "6.8×10⁸", powers(3, 8) + multiples("4", 3, 7))
}

test "a bare stretch with no power of ten gets a round number near its middle" with test_tabs {
  tab = new_rule("P = V I", [("V", "0", "100"), ("I", "0", "10")])
  inside = numbers_on(tab, "first").filter(label => 50.0 < (label.to_float() else 0.0) < 100.0)
  expect inside == ["80"]
  for (from, to) in [("50", "80"), ("80", "100")] {
    expect tick_at(tab, "first", from).distance_to(tick_at(tab, "first", to)) <= 250.0
  }
}

test "a chart with no bare stretch is labeled in even steps, with none added" with test_tabs {
  tab = new_rule("w = a + b", [("a", "0", "10"), ("b", "0", "30")])
  expect numbers_on(tab, "answer") == labeled("0", "40", List.filled_by(7, i => "{5 * (i + 1)}"))
  expect numbers_on(tab, "first")
    == labeled("0", "10", List.filled_by(19, i => "{F64(i + 1) / 2.0}"))
  expect numbers_on(tab, "second") == labeled("0", "30", List.filled_by(29, i => "{i + 1}"))
}

// Each tick is its digits and its place in millimetres, on an upright scale that has only its ends
// labeled. This gives the digits of the labels that are added, in the order that they're taken.
fn added_to(ticks: [(Size, F64)], ink: List<Bounds> = []) -> List<Size> {
  offers = List.filled_by(ticks.size, id => {
    (digits, millimetres) = ticks[id]
    top = (10.0 * millimetres).to_int_clamped()
    bounds = Bounds { left: 0, top, right: 60, bottom: top + 40 }
    (point, outward) = (Point { x: 0.0, y: 10.0 * millimetres }, Point { x: 1.0, y: 0.0 })
    chosen = Tick { value: Int(digits), step: 1, room: 0.0 }
    Offer(
      id,
      PlacedTick { chosen, value: F64(digits), point, outward, along: point.y },
      Words { role: :first, kind: :figure, lines: [], anchor: point, home: point, bounds },
    )
  })

  space = Space { area: Bounds { left: 0, top: 0, right: 100, bottom: 2000 }, ink }
  placed = fill([offers[0].label(), offers[offers.size - 1].label()], offers, space)
  placed[2..].map(label => offers[label.id].digits)
}

test "a stretch is bare only if it's over 25 mm" {
  expect added_to([(9, 0.0), (1, 12.0), (2, 25.0)]).is_empty()
  expect added_to([(9, 0.0), (1, 12.0), (2, 25.001)]) == [1]
}

test "rounder values are taken first, even if another is nearer the middle" {
  for (rounder, other) in [(0, 5), (5, 4), (4, 3), (3, 25), (25, 24), (24, 21), (21, 205)] {
    expect added_to([(9, 0.0), (other, 15.0), (rounder, 22.0), (9, 30.0)]) == [rounder]
  }
}

test "labels are added until no part is bare, and then no more" {
  expect added_to([(4, 0.0), (5, 10.0), (6, 20.0), (7, 30.0), (8, 40.0), (9, 50.0)]) == [5, 6, 8]
  expect added_to([(5, 0.0), (6, 10.0), (7, 16.0), (8, 21.0), (9, 30.0)]) == [6]
}

test "a tick with no room gives way to one that's less round" {
  ticks: List<(Size, F64)> = [(8, 0.0), (9, 10.0), (1, 20.0), (2, 30.0)]
  expect added_to(ticks) == [1]
  expect added_to(ticks, ink: [Bounds { left: 0, top: 210, right: 9, bottom: 220 }]) == [9]
  expect added_to(ticks, ink: [Bounds { left: 0, top: 100, right: 9, bottom: 220 }]).is_empty()
}
