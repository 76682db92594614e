import test_tabs { BrowserTab, css, open_tab }
import ./helpers { all_bolts, torque, with_marks_only, with_ruler }
import ./reading_back { advice, drag_to, miss, open_with, strokes, tick_at }

with test_tabs

test "the ruler gives the formula's answer, which is printed as the example" {
  tab = open_tab("/")
  tab.type("V on the ruler", "30")
  tab.type("D on the ruler", "10")
  expect tab.texts(css(".reading strong")) == ["N = 955 rpm"]
  expect tab.texts(css(".example"))
    == ["The dashed line joins V = 30 m/min to D = 10 mm, and reads N = 955 rpm."]

  line = strokes(tab, ".example-line")[0]
  expect line[0].distance_to(tick_at(tab, "first", "30")) < 0.2
  expect line[1].distance_to(tick_at(tab, "second", "10")) < 0.2
}

test "on a slanted chart, the example reaches past the middle scale to the answer" {
  tab = open_tab("/")
  tab.type("Formula", "N = V D")
  tab.click("Slanted")
  tab.type("V on the ruler", "100")
  tab.type("D on the ruler", "50")
  line = strokes(tab, ".example-line")[0]
  expect line[0].distance_to(tick_at(tab, "answer", "5000")) < 0.2
  expect miss(tick_at(tab, "first", "100"), line[0], line[1]) < 0.2
}

test "a ruler that's off a scale says so, and no example is printed" {
  tab = open_tab("/")
  tab.type("D on the ruler", "500")
  expect tab.texts(css(".reading")) == ["D has to be a number from 3 to 150."]
  expect tab.count(css(".mat :is(.example, .example-line, .marker)")) == 0

  tab.type("D on the ruler", "4")
  expect tab.count(css(".mat :is(.example, .example-line, .marker)")) == 5
  tab.type("Highest N", "1000")
  expect tab.texts(css(".reading")) == ["The ruler misses the scale of N."]
  expect tab.count(css(".example, .example-line")) == 0 and tab.count(css(".marker")) == 2
}

test "a ruler that hasn't been placed lies across the middle of the useful range" {
  tab = open_tab("/")
  tab.type("Formula", "w = a b")
  expect tab.texts(css(".example"))
    == ["The dashed line joins a = 3.2 to b = 3.2, and reads w = 10.2."]
}

test "a dragged ruler stops at a tick, and dragging the answer works backward" {
  tab = open_tab("/")
  tab.type("Formula", "N = 100 V/D")
  forty = tick_at(tab, "first", "40")
  drag_to(tab, "Ruler at V", forty.x - 30.0, forty.y)
  expect tab.value("V on the ruler") == "40"
    and tab.texts(css(".reading strong")) == ["N = 250 rpm"]

  wanted = tick_at(tab, "answer", "500")
  drag_to(tab, "Ruler at N", wanted.x, wanted.y)
  expect [tab.value("V on the ruler"), tab.value("D on the ruler")] == ["40", "8"]
}

test "the arrow keys move the ruler a tick at a time" {
  tab = open_tab("/")
  tab.press_in("Ruler at V", "up")
  expect tab.value("V on the ruler") == "25.5"
  tab.press_in("Ruler at D", "up")
  expect tab.value("D on the ruler") == "15.5"
}

test "a value that has no place gets no tick, and the ruler can't be laid on it" {
  tab = open_tab("/")
  tab.type("Formula", "S = a (r^5 - 1)/(r - 1)")
  tab.type("Lowest r", "0.5")
  tab.type("Highest r", "3")
  tab.click("Straight")
  heights = strokes(tab, "[data-scale=second] .spine")[0].map(point => point.y)
  expect heights == heights.sorted().reversed()
  expect not tab.texts(css(".mat [data-scale=second] .label")).has("1")

  tab.type("r on the ruler", "1")
  expect tab.texts(css(".reading")) == ["The formula has no place for r = 1."]
  expect tab.count(css(".mat :is(.example, .example-line, .marker)")) == 0
}

test "a ruler that hasn't been placed lies on the nearest mark, which the example names" {
  tab = open_with(torque)
  expect tab.texts(css(".example"))
    == ["The dashed line joins F = 28 to d = 10 (M10), and reads T = 56."]

  // The lower wins a tie, and a mark that's off the scale doesn't count.
  tab.type("Marks of d", "9.9\n9.7")
  tab.type("Marks of F", "1\n200")
  expect tab.texts(css(".example"))
    == ["The dashed line joins F = 200 to d = 9.7, and reads T = 388."]

  tab.type("Marks of d", "")
  expect tab.attribute("d on the ruler", "placeholder") == "9.8"
}

test "the ruler's field takes the name of a mark that's on its scale" {
  tab = open_with(torque)
  tab.type("d on the ruler", " 1/2\" ")
  expect tab.texts(css(".example"))
    == ["The dashed line joins F = 28 to d = 12.7 (1/2\"), and reads T = 71.1."]

  tab.type("Highest d", "12.5")
  expect tab.texts(css(".reading"))
    == ["d has to be a number from 4 to 12.5, or the name of a mark on its scale."]
}

test "the arrow keys stop at marks as well as ticks, and just once where there's both" {
  tab = open_with(torque)
  tab.type("d on the ruler", "11.8")
  var stops = List<(Text, List<Text>)>()
  for _ in 0..4 {
    tab.press_in("Ruler at d", "up")
    stops.push((tab.value("d on the ruler"), tab.texts(css(".reading strong"))))
  }

  expect stops
    == [("12", ["T = 67.2"]), ("12.5", ["T = 70"]), ("12.7", ["T = 71.1"]), ("13", ["T = 72.8"])]
}

test "the arrow keys stop at a mark that's a hair from a tick" {
  tab = open_with(torque)
  tab.type("Marks of d", "12.00001")
  tab.type("d on the ruler", "12")
  tab.press_in("Ruler at d", "up")
  expect tab.value("d on the ruler") == "12.00001"
  tab.press_in("Ruler at d", "down")
  expect tab.value("d on the ruler") == "12"
}

test "a dragged ring stops at a mark" {
  tab = open_with(torque)
  half_inch = strokes(tab, "[data-marks=second] .marks")[3][0]
  drag_to(tab, "Ruler at d", half_inch.x - 30.0, half_inch.y)
  expect tab.value("d on the ruler") == "12.7"
}

fn open_bolts() -> BrowserTab {
  tab = open_with(with_marks_only(all_bolts, ["d"]))
  tab.type("F on the ruler", "50")
  tab.type("d on the ruler", "M10")
  tab
}

// The ruler's field for d, and its answer.
fn bolt_reading(tab: BrowserTab) -> List<Text> {
  [tab.value("d on the ruler")] + tab.texts(css(".reading strong"))
}

test "with Marks only, the arrow keys go from mark to mark, and the field takes any value" {
  ring = each("Ruler at d", "Ruler at T")
  tab = open_bolts()
  tab.press_in(ring, "up")
  expect bolt_reading(tab) == ["12", "T = 120"]
  tab.press_in(ring, "up")
  expect bolt_reading(tab) == ["14", "T = 140"]

  tab.type("d on the ruler", "11")
  expect bolt_reading(tab) == ["11", "T = 110"]
  tab.press_in(ring, "down")
  expect bolt_reading(tab) == ["10", "T = 100"]
}

test "with Marks only, dragging a ring leaves its input on a mark, and never on a bare end" {
  set_time_limit(120s)
  tab = open_bolts()

  // A graduated scale would stop them at 15 and at 7.
  level = tick_at(tab, "answer", "150")
  drag_to(tab, "Ruler at T", level.x, level.y)
  expect bolt_reading(tab) == ["16", "T = 160"]
  drag_to(tab, "Ruler at d", 1640.0, 1693.0)
  expect bolt_reading(tab) == ["8", "T = 80"]

  tab.type("Marks of d", "6\n8")
  drag_to(tab, "Ruler at d", 1640.0, 2090.0)
  tab.press_in("Ruler at d", "down")
  expect bolt_reading(tab) == ["6", "T = 60"]
}

test "a ring stops at ticks if its input has no mark drawn, or only the answer has Marks only" {
  tab = open_with(with_marks_only(torque, ["F"]))
  tab.type("Marks of F", "500")
  tab.type("F on the ruler", "50")
  tab.press_in("Ruler at F", "up")
  expect tab.value("F on the ruler") == "55"

  tab.type("Marks of T", "200")
  tab.click("Marks only for T")
  tab.type("d on the ruler", "12")
  tab.press_in("Ruler at T", "up")
  expect tab.value("d on the ruler") == "12.5"
}

test "an answer that's on a mark takes it either way" {
  tab = open_with(with_ruler("w = a + b", "0", "1", ("0.1", "0.2")))
  tab.type("Marks of w", "0.25\n0.3\n0.35")
  expect advice(tab) == ["w = 0.3"]
  for way in ["larger", "smaller"] {
    tab.type("Take", "Next {way} mark")
    expect advice(tab) == ["w = 0.3", "Take 0.3.", "A ruler could fall on either side of 0.3."]
    expect tab.texts(css(".instruction, .example")) == [
      "The dashed line joins a = 0.1 to b = 0.2, and reads w = 0.3. Take 0.3.",
      "Lay a ruler through the two values that you know, and read the third. For w, take the next {way} mark.",
    ]
  }
}

test "larger and smaller go by sign" {
  tab = open_with(with_ruler("w = a - b", "0", "1", ("0.1", "0.2")))
  tab.type("Marks of w", "-0.5\n0\n0.5")
  tab.type("Take", "Next larger mark")
  expect advice(tab) == ["w = −0.1", "Take 0."]
  tab.type("Take", "Next smaller mark")
  expect advice(tab) == ["w = −0.1", "Take −0.5."]
}

test "a mark to take is given with its unit and its name, and none is if the scale has none" {
  tab = open_with(with_ruler("w = a + b", "0", "10", ("4", "4")))
  tab.type("Marks of w", "M10 = 10.0\n99")
  tab.type("Unit of w", "mm")
  tab.type("Take", "Next larger mark")
  expect advice(tab) == ["w = 8 mm", "Take 10.0 mm (M10)."]

  tab.type("Highest w", "9")
  expect advice(tab) == ["w = 8 mm"]
  expect tab.texts(css(".instruction"))
    == ["Lay a ruler through the two values that you know, and read the third."]
}

test "an error that's too large to state gets a warning, however far off the mark is" {
  tab = open_with(with_ruler("1/R = 1/a + 1/b", "1", "1000", ("1000", "1000")))
  tab.type("Marks of R", "1\n2")
  tab.type("Take", "Next smaller mark")
  expect tab.texts(css(".reading"))
    == ["R = 500 error too large to state Take 2. A ruler could fall on either side of 2."]
}
