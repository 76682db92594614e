import test_tabs { BrowserTab, css, open_tab, wait }
import ./helpers { all_bolts, crowded, forty_sizes, ranged, with_marks_only }
import ./nomogram { Shape }
import ./reading_back { corners, marks_only, names_at, open_with, strokes }
import ./rule { Quantity, Rule }
import ./samples

with test_tabs

test "the printout is the sheet alone, at full size, with its reading error" {
  tab = open_tab("/")
  tab.type("Formula", "w = a b")
  tab.click("Straight")
  tab.click("Zoom in")
  tab.set_printing(true)
  expect tab.texts(css(".reading-error"))[0] == "Likely reading error in w: ±1.3%."
  expect tab.texts(css(".rule-title, button, label, h1")) == ["Spindle speed"]

  // A CSS inch is 96 pixels.
  expect tab.bounding_box(css(".printout .sheet")).width.is_near(190.0 * 96.0 / 25.4, 0.5)
}

test "the check bar is 50 mm long on either paper" {
  paper = each("A4 or Letter", "A3 or Tabloid")
  tab = open_tab("/")
  tab.type("Paper", paper)
  tab.set_printing(true)
  expect tab.bounding_box(css(".printout .check-bar")).width.is_near(50.0 * 96.0 / 25.4, 0.5)
  expect (tab.bounding_box(css(".printout .sheet")).width > 1000.0) == (paper == "A3 or Tabloid")
}

test "an unfinished rule isn't printed, by itself or with the wall" {
  tab = open_tab("/")
  expect tab.is_enabled("Print")
  tab.type("Lowest V", "")
  expect tab.is_disabled("Print") and tab.is_disabled("SVG")
  tab.set_printing(true)
  expect tab.texts(css(".rule-title")).is_empty()
    and tab.is_visible("There’s no finished rule to print.")

  tab.set_printing(false)
  tab.click("The wall")
  tab.click("Print all")
  tab.set_printing(true)
  expect tab.texts(css(".rule-title"))
    == ["Shaft size for power", "Sheet for a closed tank", "Length of a brace"]
}

test "the sheet can be saved as a drawing" {
  tab = open_tab("/")
  tab.type("Title", "Nuts & bolts")
  tab.click("SVG")
  [file] = tab.downloads() else panic("there should be one download")
  expect file.name == "Nuts & bolts.svg" and file.text().starts_with("<svg")
  for part in [
    "http://www.w3.org/2000/svg",
    `width="190mm"`,
    "Nuts &amp; bolts",
    "Likely reading error",
  ] {
    expect file.text().contains(part)
  }
}

test "ends and titles that would collide are printed apart, and on the sheet" {
  tab = open_tab("/")
  tab.type("Formula", "w = a + b")
  tab.click("Straight")
  tab.type("Lowest w", "5")
  tab.type("Highest w", "5.1")
  tab.set_printing(true)

  // The answer's ends are under a millimetre apart.
  expect tab.texts(css(".printout [data-scale=answer] .label")) == ["5", "5.1", "w"]
  paper = tab.bounding_box(css(".printout .sheet"))
  boxes = tab.bounding_boxes(css(".printout .label"))
  for i, box in boxes {
    expect paper.x < box.x and box.x + box.width < paper.x + paper.width
    expect paper.y < box.y and box.y + box.height < paper.y + paper.height
    expect not boxes[..i].any(other => other.overlaps(box))
  }
}

test "control characters that were pasted in don't get into the drawing, where XML forbids them" {
  // A word processor's line break is 11.
  controls =
    List.filled_by(32, code => "{Char(u8(code))}")[1..].filter(it => not "\t\n\r".contains(it))
  tab = open_tab("/")
  for field in ["Title", "A word of advice", "Name of V", "Unit of N"] {
    tab.type(field, "a\u{b}b")
  }

  tab.type("A word of advice", "Go{controls.join("")}slowly")
  tab.click("SVG")
  text = tab.downloads()[0].text()
  expect not controls.any(control => text.contains(control))
  expect text.contains("Nomogram: a b") and text.contains("slowly")
}

test "forty crowded marks all have strokes, and each name is printed clear or is listed as left off" {
  tab = open_with(Rule { ..crowded, shape: each(Shape.straight, :circular, :slanted) })
  expect strokes(tab, "[data-marks=first] .marks").size == 40
  said = tab.texts(css(".mark-notes p")).join("").replace("Names left off, for lack of room: ", "")
  left_off =
    said.replace(".", "").split_text(", ").list().filter(name => name != "").map(name => "{name}")

  tab.set_printing(true)
  names = tab.texts(css(".printout .mark-name"))
  expect names.size >= 10
    and (names + left_off).sorted() == List.filled_by(40, i => "size {100 + i}")
  expect_text_apart(tab)
}

fn expect_text_apart(tab: BrowserTab) {
  paper = tab.bounding_box(css(".printout .sheet"))
  others = tab.bounding_boxes(css(".printout text:not(.mark-name)"))
  boxes = tab.bounding_boxes(css(".printout .mark-name"))
  for i, box in boxes {
    expect paper.x < box.x and box.x + box.width < paper.x + paper.width
    expect not (others + boxes[..i]).any(other => other.overlaps(box))
  }
}

test "the widest names fit the room that they're given" {
  letters = ["W", "M", "@", "m", "Q", "f", "—", "Æ", "%", "w"]
  marks = List.filled_by(10, i => "{letters[i].repeat(24)} = {1.0 + F64(i)}").join("\n")
  quantities = ["w", "a", "b"].map(symbol => Quantity { symbol, low: "1", high: "10", marks })
  tab = open_with(Rule { formula: "w = a b^9", quantities })
  tab.set_printing(true)
  expect tab.count(css(".printout .mark-name")) >= 10
  expect_text_apart(tab)
}

test "a 41st mark makes the rule unfinished" {
  more = Quantity { ..crowded.quantities[0], marks: "{forty_sizes}\nsize 140 = 140" }
  tab = open_with(Rule { ..crowded, quantities: [more] })
  expect tab.texts(css(".problem p"))
    == ["Line 41 of the marks of a, “size 140 = 140”, is one too many. There can be 40."]
  expect tab.is_disabled("Print")
}

// The names, the strokes, and the line to the first name.
fn marks_in(tab: BrowserTab, place: Str) -> List<Text> {
  paths = [".marks", ".wedges + .mark-leader"].map(
    part => tab.attribute(css("{place} {part}"), "d") else panic("there's no {part}")
  )
  tab.texts(css("{place} .mark-name")) + paths
}

test "the board, the wall, the printout and the SVG have the same marks" {
  tab = open_with(crowded)
  on_board = marks_in(tab, ".mat")
  tab.click("SVG")
  expect on_board.size > 30 and on_board.all(part => tab.downloads()[0].text().contains(part))
  tab.click("The wall")
  expect marks_in(tab, ".wall") == on_board
  tab.set_printing(true)
  expect marks_in(tab, ".printout") == on_board
}

test "with Marks only, every copy of the sheet agrees, and the board lists the names left off" {
  set_time_limit(120s)

  // The sizes are at the top of the scale, where even its two sides can't hold them all.
  sizes = Quantity { ..crowded.quantities[0], high: "140", marks_only: true }
  tab = open_with(Rule { ..crowded, quantities: [sizes, crowded.quantities[1]] })
  on_board = marks_in(tab, ".mat") + graduation_in(tab, ".mat")
  expect graduation_in(tab, ".mat")[1..] == ["1", "140", "a"]
  said = tab.texts(css(".mark-notes p"))[0]
  names = tab.texts(css(".mark-name"))
  expect said.starts_with("Names left off, for lack of room: ")
  for i in 100..140 { expect names.has("size {i}") != said.contains("size {i}") }

  tab.click("SVG")
  expect on_board.all(part => tab.downloads()[0].text().contains(part))
  tab.click("The wall")
  expect marks_in(tab, ".wall") + graduation_in(tab, ".wall") == on_board
  tab.set_printing(true)
  expect marks_in(tab, ".printout") + graduation_in(tab, ".printout") == on_board
  expect_text_apart(tab)
}

// The first input's ticks, and then its numbers and its title.
fn graduation_in(tab: BrowserTab, place: Str) -> List<Text> {
  scale = "{place} [data-scale=first]"
  ticks = tab.attribute(css("{scale} .ticks"), "d") else panic("there are no ticks")
  [ticks] + tab.texts(css("{scale} .label"))
}

fn saved_sheet(tab: BrowserTab) -> Text {
  tab.click("SVG")
  tab.downloads().last()?.text() else panic("nothing was saved")
}

test "Marks only changes nothing until a mark is drawn on its scale, and stays on" {
  set_time_limit(120s)
  tab = open_with(with_marks_only(all_bolts, ["d"]))
  before = saved_sheet(tab)
  tab.click("Marks only for F")
  expect saved_sheet(tab) == before
  tab.type("Marks of F", "500")
  expect saved_sheet(tab) == before and marks_only(tab) == ["F", "d"]
  tab.type("Marks of F", "500\n50")
  expect graduation_in(tab, ".mat")[1..] == ["2", "300", "F"]
}

const materials = Rule {
  formula: "N = 1000 V/(pi D)",
  quantities: [
    Quantity {
      symbol: "V",
      low: "10",
      high: "200",
      marks: """
        stainless steel = 15
        mild steel = 25
        grey cast iron = 30
        free-cutting brass = 60
        aluminium alloy = 100
        """,
      marks_only: true,
    },
    Quantity { symbol: "D", low: "1", high: "150" },
  ],
}

test "with Marks only, long names that would run off the sheet go across their scale" {
  set_time_limit(120s)
  tab = open_with(materials)
  expect tab.texts(css(".mark-name")).size == 5 and tab.count(css(".mark-notes p")) == 0

  // Each is level with the tip of its own wedge, and only mild steel fits on the left.
  (wedges, names) = (strokes(tab, ".wedges"), names_at(tab, "first").sorted_by(name => -name.y))
  for i, name in names {
    tip = wedges[i][1].toward(wedges[i][2], 0.5)
    expect name.distance_to(tip) < 25.0 and (tip.x < wedges[i][0].x) == (i == 1)
  }

  tab.set_printing(true)
  expect tab.count(css(".printout .mark-name")) == 5
  expect_text_apart(tab)
}

test "with Marks only, a name that has room stays on its side while another crosses the scale" {
  set_time_limit(120s)
  var rule =
    with_marks_only(ranged("N = 1000 V/(pi D)", [("V", "10", "200"), ("D", "1", "150")]), ["D"])
  rule.quantities[1].marks = "8\nthe very largest chuck = 125"
  tab = open_with(rule)
  expect tab.texts(css(".mark-name")) == ["8", "the very largest chuck"]
  expect tab.count(css(".mark-notes p")) == 0

  line = strokes(tab, "[data-scale=second] .spine")[0][0].x
  expect strokes(tab, ".marks").map(stroke => stroke[1].x > line) == [true, false]
  expect names_at(tab, "second").map(name => name.x > line) == [true, false]
}

test "with Marks only, the spindle sample has all of its names after Fit for me" {
  set_time_limit(120s)
  tab = open_with(Rule { ..with_marks_only(samples.rules[0], ["V"]), shape: :straight })
  before = corners(tab)
  tab.click("Fit for me")
  wait(1s)
  expect corners(tab) != before
  expect tab.texts(css(".mark-name")).sorted() == ["aluminium", "brass", "mild steel", "stainless"]
}
