import test_tabs { css, open_tab, wait }
import ./reading_back { corners, drag_to, pull }

with test_tabs

test "a burst of typing is undone in one step, and can be redone" {
  tab = open_tab("/")
  expect tab.is_disabled("Undo") and tab.is_disabled("Redo")
  for title in ["L", "La", "Lathe"] { tab.type("Title", title) }
  wait(2s)
  tab.type("Title", "Big lathe")
  tab.click("Undo")
  expect tab.value("Title") == "Lathe"
  tab.click("Undo")
  expect tab.value("Title") == "Spindle speed" and tab.is_disabled("Undo")
  tab.click("Redo")
  tab.reload()
  expect tab.value("Title") == "Lathe"
}

test "a whole drag is one step, and a press that changes nothing is none" {
  tab = open_tab("/")
  before = corners(tab)
  tab.click("Circular")
  tab.click("Top right corner")
  expect tab.is_disabled("Undo")

  pull(tab, "Top left corner", 400.0, 700.0)
  tab.point_at(css(".mat .sheet"), 500.0, 800.0)
  tab.pointer_up()
  tab.press("ctrl+z")
  expect corners(tab) == before and tab.is_disabled("Undo")
}

test "Undo in the middle of a drag ends the drag" {
  tab = open_tab("/")
  before = corners(tab)
  drag_to(tab, "Top right corner", 1400.0, 700.0)
  pull(tab, "Top left corner", 400.0, 700.0)
  tab.press("ctrl+z")
  tab.pointer_up()
  expect corners(tab) == before
}

test "Undo goes back to the rule that was changed" {
  tab = open_tab("/")
  tab.click("Straight")
  tab.click("The wall")
  tab.click("Open Length of a brace")
  tab.click("Undo")
  expect tab.value("Title") == "Spindle speed"
  expect tab.texts(css(".shapes [aria-pressed=true]")) == ["Circular"]
}

test "a rule that's put back twice is there once" {
  tab = open_tab("/")
  tab.click("The wall")
  tab.click("Take down Spindle speed")
  tab.click("Undo")
  tab.click("Put it back")
  expect tab.count(css(".wall .sheet")) == 4
}

test "Undo can't erase another tab's work" {
  (one, other) = (open_tab("/"), open_tab("/"))
  one.type("Title", "Lathe")
  expect one.is_enabled("Undo")
  other.type("Highest D", "50")
  expect one.value("Highest D") == "50" and one.is_disabled("Undo")
}

test "random clicks and typing never break the page" {
  set_time_limit(120s)
  tab = open_tab("/")
  tab.run_random_steps(60)
}
