import test_tabs { BrowserTab, css, open_tab }
import ./reading_back { strokes, tick_at }

with test_tabs

fn open_sum() -> BrowserTab {
  tab = open_tab("/")
  tab.type("Formula", "w = a + b")
  tab.click("Straight")
  tab
}

test "the heading has the formula, with its powers raised, and the advice" {
  tab = open_tab("/")
  tab.type("Formula", "w=2*a^3/b")
  tab.type("A word of advice", "Measure twice.")
  expect tab.texts(css(".formula")) == ["w = 2 × a3/b"]
    and tab.texts(css(".note")) == ["Measure twice."]

  shifts = ["a", "3", "/"].map(
    text => tab.attribute(css(".mat .formula tspan", text: text), "dy")?.to_float()?.round()
  )
  expect shifts == [0.0, -26.0, 26.0]
}

test "each scale is shaded over just its useful part" {
  tab = open_sum()
  for (field, text) in [
    ("Lowest useful a", "2"), ("Highest useful a", "4"), ("Lowest useful b", "7"),
  ] {
    tab.type(field, text)
  }

  for (scale, low, high) in [("first", "2", "4"), ("second", "7", "10"), ("answer", "9", "14")] {
    band = strokes(tab, "[data-scale={scale}] .useful")[0]
    expect [band[0], band[band.size - 1]] == [tick_at(tab, scale, low), tick_at(tab, scale, high)]
  }
}

test "ticks point away from the chart" {
  tab = open_sum()
  expect strokes(tab, "[data-scale=first] .ticks").all(tick => tick[1].x < tick[0].x)
  expect strokes(tab, "[data-scale=second] .ticks").all(tick => tick[1].x > tick[0].x)
}
