import test_tabs { BrowserTab, css, open_tab }

with test_tabs

const samples: List<Text> = [
  "Spindle speed",
  "Shaft size for power",
  "Sheet for a closed tank",
  "Length of a brace",
]

fn open_wall() -> BrowserTab {
  tab = open_tab("/")
  tab.click("The wall")
  tab
}

fn titles(tab: BrowserTab) -> List<Text> { tab.texts(css(".wall .rule-title")) }

test "a rule is opened from the wall, and is still open after a reload" {
  tab = open_wall()
  expect titles(tab) == samples
  tab.click("Open Length of a brace")
  tab.reload()
  expect tab.texts(css(".reading strong")) == ["c = 150 cm"]
}

test "a new rule goes at the end, and leaves the others alone" {
  tab = open_wall()
  tab.click("New rule")
  expect tab.is_focused("Formula")
  tab.type("Title", "Belts")
  tab.click("The wall")
  expect titles(tab) == samples + ["Belts"]
}

test "a copy can be changed without changing the original" {
  tab = open_wall()
  tab.click("Copy Spindle speed")
  expect titles(tab)[..3] == ["Spindle speed", "Spindle speed (copy)", "Shaft size for power"]
  tab.click("Open Spindle speed (copy)")
  tab.type("Highest D", "50")
  tab.click("The wall")
  expect tab.texts(css(".wall [data-scale=second] .end"))[..4] == ["3", "150", "3", "50"]
}

test "a rule that's taken down can be put back where it was" {
  tab = open_wall()
  tab.click("Take down Shaft size for power")
  expect titles(tab) == [samples[0], samples[2], samples[3]]
  tab.click("Put it back")
  expect titles(tab) == samples
}

test "a bare wall says what to do, and stays bare after a reload" {
  tab = open_wall()
  for title in samples { tab.click("Take down {title}") }
  tab.reload()
  expect tab.has_text(css(".wall"), "The wall is bare")
  tab.click("New rule")
  expect tab.value("Formula") == "w = a b"
}

test "an unfinished rule says so, and never shows another's chart" {
  tab = open_tab("/")
  tab.type("Formula", "N =")
  tab.click("The wall")
  expect tab.has_text(css(".unfinished"), "This isn’t finished")
  tab.click("Open Length of a brace")
  tab.type("Title", "Brace")
  tab.click("The wall")
  tab.click("Open Spindle speed")
  expect tab.count(css(".mat .sheet, .quantity")) == 0 and tab.count(css(".problem p")) == 1
}

test "the rules can be put in another order" {
  tab = open_wall()
  tab.focus(css(".wall li:first-child > button"))
  for key in ["space", "right", "space"] { tab.press(key) }
  tab.reload()
  tab.click("The wall")
  expect titles(tab) == [samples[1], samples[0], samples[2], samples[3]]
}

test "two tabs can work on different rules at once" {
  (one, other) = (open_tab("/"), open_wall())
  other.click("Open Length of a brace")
  one.type("Title", "Lathe")
  other.type("Title", "Brace")
  one.type("Highest D", "50")
  other.click("The wall")
  expect titles(other) == ["Lathe", samples[1], samples[2], "Brace"]

  other.click("Take down Lathe")
  expect one.value("Title") == samples[1]
}
