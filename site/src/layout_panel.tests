import test_tabs { BrowserTab, css, open_tab, wait }
import ./reading_back { corners, miss, new_rule, strokes, tick_at }

with test_tabs

// How far the first input's scale bows out from the line between its ends.
fn bow(tab: BrowserTab) -> F64 {
  spine = strokes(tab, "[data-scale=first] .spine")[0]
  spine.map(point => miss(point, spine[0], spine[spine.size - 1])).max() else 0.0
}

test "each shape solves the same formula" {
  tab = open_tab("/")
  tab.type("Formula", "N = V D")
  tab.type("Highest V", "60")
  tab.type("Highest D", "20")
  for shape in ["Straight", "Slanted", "Circular"] {
    tab.click(shape)
    expect tab.texts(css(".shapes [aria-pressed=true]")) == [shape]
    expect (bow(tab) > 1.0) == (shape == "Circular")
    expect miss(
      tick_at(tab, "answer", "500"),
      tick_at(tab, "first", "50"),
      tick_at(tab, "second", "10"),
    ) < 0.3
  }
}

test "the slider unbends a circle" {
  tab = open_tab("/")
  expect bow(tab) > 350.0
  tab.type("Bend", "10")
  expect 1.0 < bow(tab) < 30.0
}

test "only the shapes that the formula allows are offered, and a choice comes back with its formula" {
  tab = open_tab("/")
  expect tab.count(css(".limitation")) == 0
  tab.type("Formula", "N = V D + D^2")
  expect tab.is_disabled("Circular") and tab.is_disabled("Straight")
  expect tab.texts(css(".shapes [aria-pressed=true]")) == ["Slanted"]
  tab.type("Formula", "N = V + D")
  expect tab.is_disabled("Slanted") and tab.is_visible("A sum has no slanted chart.")
  expect tab.texts(css(".shapes [aria-pressed=true]")) == ["Circular"]
}

test "Square up puts the corners back" {
  tab = open_tab("/")
  before = corners(tab)
  expect tab.is_disabled("Square up")
  tab.press_in("Bottom left corner", "up")
  expect corners(tab) != before
  tab.click("Square up")
  wait(1s)
  expect corners(tab) == before
}

test "a fit lowers the error, and says so when it can do no more" {
  tab = open_tab("/")
  tab.click("Slanted")
  before = tab.texts(css(".typical"))[0]
  tab.click("Fit for me")
  wait(1s)
  expect percent(tab.texts(css(".typical"))[0]) < 0.85 * percent(before)

  fitted = corners(tab)
  tab.click("Fit for me")
  expect tab.is_visible("No better fit was found for this shape.") and corners(tab) == fitted
}

test "a fit lowers both errors of a beam whose answers are cut short, and changes no answer" {
  set_time_limit(120s)
  tab = new_rule("I = b h^3/12", [("b", "0", "100"), ("h", "0", "300"), ("I", "0", "1000")])
  tab.type("b on the ruler", "6")
  tab.type("h on the ruler", "10")
  figures = css(".reading strong, .error-summary dd")
  expect tab.texts(figures) == ["I = 500", "±120", "Hardest ±710"]
  tab.click("Fit for me")
  wait(1s)
  expect tab.texts(figures) == ["I = 500", "±17", "Hardest ±220"]
}

fn percent(error: Str) -> F64 {
  error.replace("±", "").replace("%", "").to_float() else panic("{error} isn't in percent")
}

test "a glide that's interrupted ends where it was going" {
  tab = open_tab("/")
  tab.click("Slanted")
  tab.click("Fit for me")
  wait(200ms)
  midway = corners(tab)
  tab.type("Title", "Lathe")
  arrived = corners(tab)
  wait(1s)
  tab.reload()
  expect midway != arrived and corners(tab) == arrived
}
