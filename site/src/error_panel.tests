import test_tabs { BrowserTab, css, open_tab }
import ./helpers { with_ruler }
import ./reading_back { open_with }

with test_tabs

// The figures for this chart are worked out by hand in accuracy.tests.
fn open_product() -> BrowserTab {
  tab = open_tab("/")
  tab.type("Formula", "w = a b")
  tab.click("Straight")
  tab
}

fn color_at(tab: BrowserTab, column: Int, row: Int) -> Text? {
  tab.attribute(css(".error-map rect[x='{column}'][y='{row}']"), "fill")
}

test "the panel and the printout give the same error" {
  tab = open_product()
  expect tab.texts(css(".error-summary dd")) == ["±1.3%", "Hardest ±1.9%"]
  expect tab.texts(css(".reading-error"))
    == ["Likely reading error in w: ±1.3%.", "At the hardest spot, it’s ±1.9%."]
  expect tab.texts(css(".reading span")) == ["±1.3%"]
}

test "a useful range gets its own figures, and is marked on the map and the scales" {
  tab = open_product()
  expect tab.count(css(".useful, .useful-part")) == 0
  tab.type("Highest useful a", "1.1")
  tab.type("Lowest useful b", "9")

  // Every ruler there is close to the diagonal, which is the steepest.
  expect tab.texts(css(".error-summary dt")) == ["Useful range", "Whole chart"]
  expect tab.texts(css(".typical")) == ["±1.9%", "±1.3%"]
  expect tab.count(css(".mat .useful")) == 3
  box = ["x", "y", "width", "height"].map(
    name => tab.attribute(css(".useful-part"), name)?.to_float()?.round_to(2)
  )
  expect box == [13.36, 13.42, 0.64, 0.58]
}

test "a useful range that has no answers on the scale gets no figures, and the sheet omits it" {
  tab = open_tab("/")
  tab.type("Lowest N", "5000")
  expect tab.texts(css(".error-summary dd"))[0] == "No answers on the scale"
  expect tab.texts(css(".reading-error"))
    == ["Likely reading error in N: ±4.1%.", "At the hardest spot, it’s ±10%."]
}

test "a hurried reader doubles the error, and larger paper shrinks it" {
  tab = open_product()
  tab.type("Read", "At a glance, 0.7 mm")
  expect tab.texts(css(".typical")) == ["±2.7%"]
  tab.type("Paper", "A3 or Tabloid")
  expect tab.texts(css(".typical")) == ["±1.9%"]
  expect tab.has_text(css(".assumption"), "within 0.7 mm of each value, on A3 or Tabloid")
}

test "the map is lightest where the ruler is level, and blank where there's no answer" {
  tab = open_product()

  // 1.278% is 0.339 of the way from 0.5% to 8%, going by ratios, and 1.853% is 0.472.
  expect color_at(tab, 0, 13) == "hsl(86 62% 68%)" and color_at(tab, 0, 0) == "hsl(60 62% 61%)"
  tab.type("Highest w", "9.9")
  expect tab.count(css(".error-map rect")) == 91
  expect tab.count(css(".error-map rect[x='13'][y='0']")) == 0
}

test "squeezing the chart makes the stated error larger" {
  tab = open_product()
  for _ in 0..8 {
    tab.press_in("Top left corner", "shift+down")
    tab.press_in("Top right corner", "shift+down")
  }

  // It's 76 mm high and not 156, so a level ruler's 1.278% grows by that ratio.
  expect tab.texts(css(".reading span")) == ["±2.6%"]
}

test "the first input runs up the map, and the second across it" {
  tab = open_product()
  tab.type("Formula", "w = a b^9")
  tab.type("Highest w", "100")

  // That leaves every value of a, but only the lowest few of b.
  expect tab.count(css(".error-map rect[x='0']")) == 14
  expect tab.count(css(".error-map rect[y='13']")) == 3
  expect tab.texts(css(".axis.up b")) == ["a"]
    and tab.texts(css(".legend span")) == ["±0.5%", "±8%"]
}

test "a large error is what the slip costs the worse way" {
  // The slip is 0.005546 in 1/R, which takes 50 up to 69.2 or down to 39.1.
  tab = open_with(with_ruler("1/R = 1/a + 1/b", "1", "1000", ("100", "100")))
  expect tab.texts(css(".reading :is(strong, span)")) == ["R = 50", "±38%"]
}

test "an error that's only just large is what the slip costs the worse way" {
  // The slip is 0.0767 in ln w, which is 7.97% up or 7.38% down.
  expect open_with(with_ruler("w = a b", "1", "1000000", ("1000", "1000")))
      .texts(css(".reading span"))
    == ["±8%"]
}

test "the ruler, the panel, the printout and the SVG all say when an error is too large to state" {
  tab = open_with(with_ruler("1/R = 1/a + 1/b", "1", "1000", ("1000", "1000")))
  sentences: List<Text> = [
    "Likely reading error in R: ±3.5%.",
    "At the hardest spot, it’s too large to state.",
  ]
  expect tab.texts(css(".reading span")) == ["error too large to state"]
  expect tab.texts(css(".error-summary dd")) == ["±3.5%", "Hardest too large to state"]
  expect tab.texts(css(".reading-error")) == sentences
  expect tab.count(css(".error-map rect")) == 196 and color_at(tab, 13, 0) == "hsl(-40 62% 30%)"

  tab.click("SVG")
  expect sentences.all(sentence => tab.downloads()[0].text().contains(sentence))
  tab.set_printing(true)
  expect tab.texts(css(".printout .reading-error")) == sentences
}
