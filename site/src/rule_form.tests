import test_tabs { css, open_tab, wait }
import ./reading_back { marks_only }

with test_tabs

test "a bad line of marks makes the rule unfinished, and is still there after a reload" {
  set_time_limit(120s)
  tab = open_tab("/")
  for lines in [
    ["M8"][..],
    ["M8 ="],
    ["= 8"],
    ["8,5"],
    ["10 = 25.4"],
    ["abcdefghijklmnopqrstuvwxy = 8"],
    ["M8 = 8", "M8 = 10"],
    ["M8 = 8", "8.0"],
  ] {
    tab.type("Marks of D", lines.join("\n"))
    tab.reload()
    expect tab.value("Marks of D") == lines.join("\n") and tab.is_disabled("Print")
    expect tab.has_text(
      css(".problem"),
      "Line {lines.size} of the marks of D, “{lines[lines.size - 1]}”, ",
    )
  }

  tab.type("Marks of D", "M8 = 8")
  expect tab.count(css(".problem p")) == 0 and tab.is_enabled("Print")
}

test "marks are part of a rule for Undo and Copy" {
  tab = open_tab("/")
  tab.type("Marks of D", "8")
  wait(2s)
  tab.type("Marks of D", "8\nM10 = 10")
  tab.click("Undo")
  expect tab.value("Marks of D") == "8"
  tab.click("Redo")
  tab.click("The wall")
  tab.click("Copy Spindle speed")
  tab.click("Open Spindle speed (copy)")
  expect tab.value("Marks of D") == "8\nM10 = 10"
}

test "Take is part of a rule for Undo and Copy, and is a step of its own" {
  tab = open_tab("/")
  tab.type("Marks of N", "360")
  tab.type("Take", "Next smaller mark")
  tab.click("Undo")
  expect tab.value("Take") == "as_read" and tab.value("Marks of N") == "360"
  tab.click("Redo")
  tab.reload()
  tab.click("The wall")
  tab.click("Copy Spindle speed")
  tab.click("Open Spindle speed (copy)")
  expect tab.value("Take") == "smaller"
}

test "each quantity's Marks only is part of a rule for Undo and Copy, and is a step of its own" {
  set_time_limit(120s)
  tab = open_tab("/")
  tab.type("Marks of D", "8")
  tab.click("Marks only for D")
  tab.click("Marks only for N")
  expect marks_only(tab) == ["N", "D"]
  tab.click("Undo")
  expect marks_only(tab) == ["D"]
  tab.click("Undo")
  expect marks_only(tab).is_empty() and tab.value("Marks of D") == "8"
  tab.click("Redo")
  tab.reload()
  tab.click("The wall")
  tab.click("Copy Spindle speed")
  tab.click("Open Spindle speed (copy)")
  expect marks_only(tab) == ["D"]

  // It stays with its quantity, as the marks do.
  tab.type("Formula", "D = V/x")
  expect marks_only(tab) == ["D"]
  tab.click("Marks only for D")
  expect marks_only(tab).is_empty()
}

test "a quantity that has left the formula keeps its marks, and a bad one does no harm" {
  tab = open_tab("/")
  tab.type("Marks of D", "M8")
  tab.type("Formula", "N = V x")
  expect tab.is_enabled("Print") and tab.value("Marks of x") == ""
  tab.type("Formula", "N = V D")
  expect tab.is_disabled("Print") and tab.value("Marks of D") == "M8"
}

test "the hint's example has only spaces at which a line can't break" {
  expect open_tab("/").attribute("Marks of D", "placeholder")
    == "One to a line, as in 16 or M8\u{a0}=\u{a0}8"
}
