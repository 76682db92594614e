import test_tabs { BrowserTab, css, open_tab }
import ./reading_back { advice, marks_only, strokes }

with test_tabs

const stock_sizes: List<Text> =
  "6 8 10 12 16 20 25 30 40 50 60 80 100".words().list().map(it => "{it}")

fn open_shaft() -> BrowserTab {
  tab = open_tab("/")
  tab.click("The wall")
  tab.click("Open Shaft size for power")
  tab
}

fn example_ends_with(tab: BrowserTab, words: Str) -> Bool {
  tab.texts(css(".example"))[0].ends_with(words)
}

test "the shaft sample shows its stock sizes, and says which to take" {
  tab = open_shaft()
  expect tab.texts(css("[data-marks=answer] .mark-name")) == stock_sizes
  expect strokes(tab, ".marks").size == 13 and tab.count(css(".mark-notes p")) == 0
  expect tab.has_text(css(".instruction"), "For d, take the next larger mark.")
  expect advice(tab) == ["d = 15.1 mm", "Take 16 mm."]
  expect example_ends_with(tab, "reads d = 15.1 mm. Take 16 mm.")

  warning = "A ruler could fall on either side of 16 mm."
  tab.type("P on the ruler", "4.7")
  expect advice(tab) == ["d = 15.98 mm", "Take 16 mm.", warning]
  tab.type("P on the ruler", "4.75")
  expect advice(tab) == ["d = 16.03 mm", "Take 20 mm.", warning]
  expect example_ends_with(tab, "reads d = 16.03 mm. Take 20 mm.")

  tab.type("Take", "As read")
  expect advice(tab) == ["d = 16 mm"] and example_ends_with(tab, "reads d = 16 mm.")
  expect not tab.has_text(css(".instruction"), "take")
}

test "a size that's off the shaft's scale is never taken" {
  tab = open_shaft()
  tab.type("Marks of d", "{tab.value("Marks of d")}\n200")
  expect strokes(tab, ".marks").size == 13
  expect tab.texts(css(".mark-notes p"))
    == ["Off the scale of 3.4 to 160, so not drawn or used: 200."]

  tab.type("P on the ruler", "100")
  tab.type("n on the ruler", "30")
  expect advice(tab) == ["d = 159 mm", "No mark is large enough."]
  expect example_ends_with(tab, "reads d = 159 mm. No mark is large enough.")
}

test "the shaft sample's ring stops at ticks that aren't printed" {
  set_time_limit(120s)
  tab = open_shaft()
  tab.type("n on the ruler", "250")
  for (speed, size) in [("260", "26.5"), ("280", "25.9"), ("300", "25.3")] {
    tab.press_in("Ruler at n", "down")
    expect tab.value("n on the ruler") == speed
      and advice(tab)[..2] == ["d = {size} mm", "Take 30 mm."]
  }
}

test "Take stays with its quantity when the shaft's formula is given another answer" {
  set_time_limit(120s)
  tab = open_shaft()
  tab.type("Formula", "P = n (d/106.7)^3")
  tab.type("Lowest d", "6")
  tab.type("Highest d", "100")
  expect tab.value("Take") == "as_read"
  expect example_ends_with(tab, "joins n = 1400 rpm to d = 25 mm, and reads P = 18 kW.")

  tab.type("Formula", "d = 106.7 (P/n)^(1/3)")
  expect tab.value("Take") == "larger" and example_ends_with(tab, "reads d = 15.1 mm. Take 16 mm.")
}

test "the spindle sample names its materials, and can take the next slower speed" {
  tab = open_tab("/")
  expect tab.texts(css(".mark-name")) == ["stainless", "mild steel", "brass", "aluminium"]
  expect tab.texts(css(".example"))
    == ["The dashed line joins V = 25 m/min (mild steel) to D = 16 mm, and reads N = 497 rpm."]

  tab.type("Marks of N", "1400\n45\n710\n90\n360\n180")
  tab.type("Take", "Next smaller mark")
  expect advice(tab) == ["N = 497 rpm", "Take 360 rpm."]
  tab.type("V on the ruler", "brass")
  expect advice(tab) == ["N = 1190 rpm", "Take 710 rpm."]
  tab.type("V on the ruler", "10")
  tab.type("D on the ruler", "150")
  expect advice(tab) == ["N = 21.2 rpm", "No mark is small enough."]
}

test "each sample's footnote gives the ruler's slip, the paper and the length of the bar" {
  tab = open_tab("/")
  tab.click("The wall")
  footnote = "That’s for a ruler within 0.35 mm of each value, on A4 or Letter at full size, when this bar is 50 mm long."
  expect tab.texts(css(".wall .assumption")) == [footnote, footnote, footnote, footnote]
}

test "no sample has Marks only on" {
  tab = open_tab("/")
  tab.click("The wall")
  tab.click("Open {rules[each(0..4)].title}")
  expect tab.count(css(".marks-only input")) == 3 and marks_only(tab).is_empty()
}
