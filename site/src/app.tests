import test_tabs { css, open_tab }
import ./reading_back { new_rule, open_with }
import ./rule { Quantity, Rule }

with test_tabs

test "the first visit opens a sample" {
  tab = open_tab("/")
  expect tab.texts(css(".rule-title")) == ["Spindle speed"]
  expect tab.texts(css("[data-scale=first] .end")) == ["10", "200"]
  expect tab.texts(css("[data-scale=second] .title")) == ["Diameter", "D (mm)"]
}

test "a formula and its ranges make a chart, which is there after a reload" {
  tab = open_tab("/")
  tab.type("Title", "Cylinder force")
  tab.type("Formula", "F = p d^2/10")
  expect tab.texts(css("[data-scale=answer] .end")) == ["0.1", "100"]
  tab.type("Lowest d", "20")
  tab.type("Highest d", "80")
  tab.type("Name of F", "Push")
  tab.type("Unit of F", "N")
  tab.reload()
  expect tab.texts(css(".rule-title")) == ["Cylinder force"]
  expect tab.texts(css("[data-scale=answer] .end")) == ["40", "6400"]
  expect tab.texts(css("[data-scale=answer] .title")) == ["Push", "F (N)"]
  expect tab.attribute("Highest F", "placeholder") == "6400"
}

test "the README's example gives the sheet that it describes" {
  set_time_limit(120s)
  tab = new_rule("F = pi p D^2/40", [("p", "10", "250"), ("D", "20", "200")])
  expect tab.texts(css("[data-scale=answer] .end")) == ["310", "790 000"]
  tab.type("p on the ruler", "100")
  tab.type("D on the ruler", "50")
  expect tab.texts(css(".reading")) == ["F = 19 600 ±2.3%"]
  expect tab.texts(css(".example, .reading-error")) == [
    "The dashed line joins p = 100 to D = 50, and reads F = 19 600.",
    "Likely reading error in F: ±2.3%.",
    "At the hardest spot, it’s ±3.3%.",
  ]
}

test "a half-typed formula is explained, and loses nothing" {
  tab = open_tab("/")
  tab.type("Formula", "N = 1000 V/(")
  expect tab.has_text(css(".problem"), "this has 2: N, V")
  expect tab.count(css(".stale .sheet")) == 1 and tab.value("Highest D") == "150"

  tab.type("Formula", "N = 1000 V/x")
  tab.type("Formula", "N = 320 V/D")
  expect tab.count(css(".problem p")) == 0 and tab.count(css(".stale")) == 0
  expect tab.texts(css("[data-scale=second] .end")) == ["3", "150"]
}

test "a half-filled range is explained, and is still there after a reload" {
  tab = open_tab("/")
  tab.type("Highest D", "")
  tab.reload()
  expect tab.texts(css(".problem p")) == ["Enter both ends of the range of D."]
  tab.type("Highest D", "2")
  expect tab.has_text(css(".problem"), "The range of D has to run from a smaller number")
  tab.type("Highest D", "75")
  expect tab.texts(css("[data-scale=second] .end")) == ["3", "75"]
}

test "the answer's scale can be cut to what the machine can do" {
  tab = open_tab("/")
  tab.type("Lowest N", "45")
  tab.type("Highest N", "2500")
  expect tab.texts(css("[data-scale=answer] .end")) == ["45", "2500"]
}

test "both screens fit a phone, and a mistake can be seen from its field" {
  tab = open_tab("/")
  tab.resize(360, 740)
  expect not tab.overflows_horizontally(css("html"))
  tab.type("Highest D", "lots")
  expect 0.0 < tab.bounding_box(css(".problem p")).y < 100.0
  tab.click("The wall")
  expect not tab.overflows_horizontally(css("html"))
}

fn falling(formula: Str) -> Rule {
  quantities = [("g", "9"), ("h", "8")].map(((symbol, example)) => Quantity {
    symbol,
    low: "1",
    high: "10",
    example,
  })

  Rule { title: "Falling", formula, quantities }
}

test "a handbook's formula is read once it's written in just one way" {
  (formula, reading) = each(
    ("v = √(2 g h)", "v = 12"),
    ("v = √2 * g h", "v = 102"),
    ("v = √(2) g h", "v = 102"),
    ("v = g √h", "v = 25.5"),
    ("v = 2·g·h", "v = 144"),
    ("v = g h^(1/3)", "v = 18"),
    ("v = pi g h^2/4", "v = 452"),
  )
  expect open_with(falling(formula)).texts(css(".reading strong")) == [reading]
}

test "a saved rule that can be read two ways stays on the wall as it was typed" {
  formula = each("v = √2 g h", "v = 2 ³√(g h)")
  tab = open_with(falling(formula))
  expect tab.has_text(css(".problem"), "can be read two ways") and tab.is_disabled("Print")
  tab.click("The wall")
  expect tab.has_text(css(".unfinished"), "can be read two ways")
  tab.click("Open Falling")
  expect tab.value("Formula") == formula
  tab.type("Formula", "v = √(2 g h)")
  expect tab.texts(css(".reading strong")) == ["v = 12"]
}
