import json
import test_tabs { BrowserTab, css, open_blank_tab, open_tab }
import ./reading_back { corners, marks_only, open_with, strokes }
import ./samples as sample
import ./wall { Wall }

with test_tabs

const samples: List<Text> = [
  "Spindle speed",
  "Shaft size for power",
  "Sheet for a closed tank",
  "Length of a brace",
]

fn open_wall() -> BrowserTab {
  tab = open_tab("/")
  tab.click("The wall")
  tab
}

fn titles(tab: BrowserTab) -> List<Text> { tab.texts(css(".wall .rule-title")) }

test "a rule is opened from the wall, and is still open after a reload" {
  tab = open_wall()
  expect titles(tab) == samples
  tab.click("Open Length of a brace")
  tab.reload()
  expect tab.texts(css(".reading strong")) == ["c = 150 cm"]
}

test "a new rule goes at the end, and leaves the others alone" {
  tab = open_wall()
  tab.click("New rule")
  expect tab.is_focused("Formula")
  tab.type("Title", "Belts")
  tab.click("The wall")
  expect titles(tab) == samples + ["Belts"]
}

test "a copy can be changed without changing the original" {
  tab = open_wall()
  tab.click("Copy Spindle speed")
  expect titles(tab)[..3] == ["Spindle speed", "Spindle speed (copy)", "Shaft size for power"]
  tab.click("Open Spindle speed (copy)")
  tab.type("Highest D", "50")
  tab.click("The wall")
  expect tab.texts(css(".wall [data-scale=second] .end"))[..4] == ["3", "150", "3", "50"]
}

test "a rule that's taken down can be put back where it was" {
  tab = open_wall()
  tab.click("Take down Shaft size for power")
  expect titles(tab) == [samples[0], samples[2], samples[3]]
  tab.click("Put it back")
  expect titles(tab) == samples
}

test "a bare wall says what to do, and stays bare after a reload" {
  tab = open_wall()
  for title in samples { tab.click("Take down {title}") }
  tab.reload()
  expect tab.has_text(css(".wall"), "The wall is bare")
  tab.click("New rule")
  expect tab.value("Formula") == "w = a b"
}

test "an unfinished rule says so, and never shows another's chart" {
  tab = open_tab("/")
  tab.type("Formula", "N =")
  tab.click("The wall")
  expect tab.has_text(css(".unfinished"), "This isn’t finished")
  tab.click("Open Length of a brace")
  tab.type("Title", "Brace")
  tab.click("The wall")
  tab.click("Open Spindle speed")
  expect tab.count(css(".mat .sheet, .quantity")) == 0 and tab.count(css(".problem p")) == 1
}

test "the rules can be put in another order" {
  tab = open_wall()
  tab.focus(css(".wall li:first-child > button"))
  for key in ["space", "right", "space"] { tab.press(key) }
  tab.reload()
  tab.click("The wall")
  expect titles(tab) == [samples[1], samples[0], samples[2], samples[3]]
}

test "two tabs can work on different rules at once" {
  (one, other) = (open_tab("/"), open_wall())
  other.click("Open Length of a brace")
  one.type("Title", "Lathe")
  other.type("Title", "Brace")
  one.type("Highest D", "50")
  other.click("The wall")
  expect titles(other) == ["Lathe", samples[1], samples[2], "Brace"]

  other.click("Take down Lathe")
  expect one.value("Title") == samples[1]
}

fn saved_file(tab: BrowserTab) -> Text {
  tab.click("Save the wall")
  tab.downloads().last()?.text() else panic("nothing was downloaded")
}

// Opens a file, and gives what the page says of it.
fn choose(tab: BrowserTab, bytes: [u8]) -> Text {
  tab.add_file("wall.json", "application/json", bytes)
  tab.type(css("input[type=file]"), "wall.json")
  said = copy tab.texts(css(".toast")).first() else panic("nothing was said")
  tab.click(css(".toast:first-child [aria-label=Dismiss]"))
  said.replace(" ×", "")
}

fn stored(tab: BrowserTab) -> Wall {
  json.decode<Wall>(tab.stored(:local, "wall") else panic("nothing is stored"))
}

test "a wall is carried to another browser, which skips the rules that it has" {
  set_time_limit(120s)
  title = `Größe "A" & <B>`
  home = open_tab("/")
  home.press_in("Top left corner", "shift+right")
  (moved, ticks) = (corners(home), strokes(home, "[data-scale=first] .ticks"))
  home.click("New rule")
  home.type("Title", title)
  home.type("Formula", "T = 0.2 F")
  home.click("The wall")
  file = saved_file(home)
  expect home.downloads()[0].name == "Rule of Thumb wall.json"

  away = open_tab("/", browser: "workshop")
  away.click("The wall")
  expect choose(away, file) == "Added 2 rules, and skipped 3 already on the wall."
  expect titles(away) == samples + ["Spindle speed"] and away.texts(css(".unfinished b")) == [title]
  (rules, typed) = (stored(away).rules, stored(home).rules)
  expect rules == sample.rules + [Rule { ..typed[0], id: 5 }, Rule { ..typed[4], id: 6 }]
  expect choose(away, file) == "Added 0 rules, and skipped 5 already on the wall."

  away.click(css(".wall li:nth-child(5) .paper"))
  expect corners(away) == moved and strokes(away, "[data-scale=first] .ticks") == ticks
  away.click("Undo")
  expect titles(away) == samples and stored(away).rules == sample.rules and away.is_disabled("Undo")
}

test "a rule that differs only in its Take is hung, with its marks" {
  set_time_limit(120s)
  home = open_wall()
  home.click("Open Shaft size for power")
  home.type("Take", "Next smaller mark")
  home.click("The wall")

  away = open_tab("/", browser: "workshop")
  away.click("The wall")
  expect choose(away, saved_file(home)) == "Added 1 rule, and skipped 3 already on the wall."
  away.click(css(".wall li:nth-child(5) .paper"))
  expect away.value("Take") == "smaller" and away.count(css(".mat .mark-name")) == 13
}

test "a rule that differs only in its Marks only is hung, with that box on" {
  set_time_limit(120s)
  home = open_tab("/")
  home.click("Marks only for V")
  home.click("The wall")

  away = open_tab("/", browser: "workshop")
  away.click("The wall")
  expect choose(away, saved_file(home)) == "Added 1 rule, and skipped 3 already on the wall."
  away.click(css(".wall li:nth-child(5) .paper"))
  expect marks_only(away) == ["V"]
}

// The shaft sample, as the version before marks saved it.
const old_rules = [
  `[{"id":2,"title":"Shaft size for power","note":"Solid steel at 40 MPa in shear. Go up to the `,
  `next stock size, and never down.","formula":"d = 106.7 (P/n)^(1/3)","quantities":[`,
  `{"symbol":"d","caption":"Shaft diameter","unit":"mm","low":"","high":"","useful_low":"",`,
  `"useful_high":"","example":""},{"symbol":"P","caption":"Power","unit":"kW","low":"0.1",`,
  `"high":"100","useful_low":"0.5","useful_high":"7.5","example":"4"},{"symbol":"n",`,
  `"caption":"Speed","unit":"rpm","low":"30","high":"3000","useful_low":"500",`,
  `"useful_high":"3000","example":"1400"}],"shape":"straight","bend":100,"frame":{`,
  `"top_left":{"x":720,"y":530},"top_right":{"x":1420,"y":530},`,
  `"bottom_left":{"x":260,"y":2090},"bottom_right":{"x":1640,"y":2090}}}]`,
].join("")

test "a wall and a file from before there were marks open with the sheet that they had" {
  tab = open_blank_tab()
  tab.store(:local, "wall", "\{\"rules\":{old_rules}}")
  tab.visit("/")
  tab.click("The wall")
  file = `{"kind":"Rule of Thumb Nomograms wall","checksum":3368582852,"rules":` + old_rules + "}"
  expect choose(tab, file) == "Added 0 rules, and skipped 1 already on the wall."
  tab.click("Take down Shaft size for power")
  expect choose(tab, file).starts_with("Added 1 rule")

  expect tab.count(css("[data-marks]")) == 0
  expect tab.texts(css(".example, .instruction, .reading-error")) == [
    "The dashed line joins P = 4 kW to n = 1400 rpm, and reads d = 15.1 mm.",
    "Lay a ruler through the two values that you know, and read the third.",
    "Likely reading error in d: ±1% in the shaded range, and ±1.5% overall.",
    "At the hardest spots, it’s ±1.4% in that range and ±2.3% overall.",
  ]

  tab.click("Open Shaft size for power")
  expect marks_only(tab).is_empty()
}

// A rule with marks, as the version before Marks only saved it.
const marked_rules = [
  `[{"id":3,"title":"","note":"","formula":"T = 0.2 F d","quantities":[{"symbol":"T","caption":"",`,
  `"unit":"","low":"","high":"","useful_low":"","useful_high":"","example":"","marks":"120",`,
  `"taking":"larger"},{"symbol":"d","caption":"","unit":"","low":"4","high":"36","useful_low":"",`,
  `"useful_high":"","example":"","marks":"M8 = 8\nM10 = 10","taking":"as_read"},{"symbol":"F",`,
  `"caption":"","unit":"","low":"2","high":"300","useful_low":"","useful_high":"","example":"",`,
  `"marks":"","taking":"as_read"}],"shape":"straight","bend":100,"frame":{`,
  `"top_left":{"x":260,"y":530},"top_right":{"x":1640,"y":530},`,
  `"bottom_left":{"x":260,"y":2090},"bottom_right":{"x":1640,"y":2090}}}]`,
].join("")

test "a wall and a file from before Marks only open with their marks, and with it off" {
  tab = open_blank_tab()
  tab.store(:local, "wall", "\{\"rules\":{marked_rules}}")
  tab.visit("/")
  expect marks_only(tab).is_empty() and tab.texts(css(".mark-name")) == ["120", "M8", "M10"]

  tab.click("The wall")
  file =
    `{"kind":"Rule of Thumb Nomograms wall","checksum":3666965937,"rules":` + marked_rules + "}"
  expect choose(tab, file) == "Added 0 rules, and skipped 1 already on the wall."
}

const belts = Rule { id: 1, title: "Belts", formula: "L =" }
const bolts = Rule { id: 1, title: "Bolts", formula: "T =" }

test "a file that isn't a sound wall is refused, and changes nothing" {
  tab = open_with(sample.rules[3])
  tab.click("SVG")
  svg = tab.downloads()[0].text()
  tab.click("The wall")
  before = tab.stored(:local, "wall")

  file = wall_file.write([belts, sample.rules[0]])
  swapped =
    file.replace("top_left", "_").replace("top_right", "top_left").replace(`"_"`, `"top_right"`)
  for bad in [
    "",
    svg,
    "\{}",
    file.first_bytes(file.size / 2),
    swapped,
    file.replace("150", "750"),
  ] {
    expect choose(tab, bad) == "That file isn’t a saved wall, or it’s damaged. Nothing was added."
  }

  expect choose(tab, [0xff, 0xfe]).starts_with("That file isn’t a saved wall")
  expect tab.stored(:local, "wall") == before and tab.is_disabled("Undo")
  expect choose(tab, file).starts_with("Added 2 rules")
}

test "opening a wall leaves the choices of Read and Paper" {
  set_time_limit(120s)
  home = open_with(sample.rules[3])
  home.type("Read", "At a glance, 0.7 mm")
  home.click("The wall")
  away = open_tab("/", browser: "workshop")
  away.type("Title", "Lathe")
  away.type("Paper", "A3 or Tabloid")
  away.click("The wall")
  away.click("Take down Length of a brace")
  expect choose(away, saved_file(home)) == "Added 1 rule, and skipped 0 already on the wall."
  expect stored(away).reader.aim == :ordinary and stored(away).reader.paper == :large
}

test "a bare wall can open a file, and then shows what it hung" {
  tab = open_with(belts)
  tab.click("The wall")
  tab.click("Take down Belts")
  tab.reload()
  _ = choose(tab, wall_file.write([bolts, belts]))
  expect tab.texts(css(".unfinished b")) == ["Bolts", "Belts"]
}

test "an unfinished rule from a file never shows the chart of one that was taken down" {
  tab = open_with(Rule { id: 1, title: "Product", formula: "w = a b" })
  tab.type("Highest a", "20")
  tab.click("The wall")
  tab.click("Take down Product")
  _ = choose(tab, wall_file.write([belts]))
  tab.click("Open Belts")
  expect tab.count(css(".mat .sheet, .quantity")) == 0 and tab.value("Formula") == "L ="
}

test "two tabs that open files keep each other's rules and changes" {
  (one, other) = (open_with(belts), open_tab("/"))
  one.click("The wall")
  other.type("Title", "Vee belts")
  _ = choose(one, wall_file.write([bolts]))
  other.click("The wall")
  expect choose(other, wall_file.write([bolts, belts])).starts_with("Added 1 rule, and skipped 1")
  expect one.texts(css(".unfinished b")) == ["Vee belts", "Bolts", "Belts"]
  expect one.is_disabled("Undo")
}

test "a file that the browser has no room for loses nothing, and the page says that it isn't saved" {
  tab = open_with(belts)
  tab.click("The wall")
  tab.set_storage_full(true)
  _ = choose(tab, wall_file.write([bolts]))
  expect stored(tab).rules == [belts] and tab.texts(css(".unfinished b")) == ["Belts", "Bolts"]
  expect tab.screen().contains("Your changes couldn't be saved")
}
