import test_tabs { BrowserTab, css, open_blank_tab, open_tab, wait }
import ./reading_back { corners, drag_to, miss, pull, tick_at }

with test_tabs

const upright = [(260.0, 530.0), (1640.0, 530.0), (260.0, 2090.0), (1640.0, 2090.0)]

// The corner is 48 units inside its handle. A pixel of the screen is nearly 4 units of the sheet.
fn is_top_left_near(tab: BrowserTab, x: F64, y: F64) -> Bool {
  corner = corners(tab)[0]
  corner.0.is_near(x + 48.0, 8.0) and corner.1.is_near(y + 48.0, 8.0)
}

test "printed ticks that satisfy the formula are in line after a drag" {
  tab = open_tab("/")
  tab.type("Formula", "N = 100 V/D")
  drag_to(tab, "Top left corner", 520.0, 700.0)
  drag_to(tab, "Bottom right corner", 1500.0, 1800.0)
  expect is_top_left_near(tab, 520.0, 700.0)

  for (first, second, answer) in [("20", "10", "200"), ("50", "10", "500"), ("30", "30", "100")] {
    (from, to) = (tick_at(tab, "first", first), tick_at(tab, "second", second))
    expect miss(tick_at(tab, "answer", answer), from, to) < 0.2
    expect miss(tick_at(tab, "answer", "50"), from, to) > 20.0
  }
}

test "a corner stays where it's dropped, and the others don't move" {
  tab = open_tab("/")
  drag_to(tab, "Top left corner", 600.0, 800.0)
  tab.point_at(css(".mat .sheet"), 300.0, 900.0)
  tab.reload()
  expect is_top_left_near(tab, 600.0, 800.0) and corners(tab)[1..] == upright[1..]
}

test "Escape takes a drag back, even if the pointer moves on" {
  tab = open_tab("/")
  pull(tab, "Top left corner", 600.0, 800.0)
  expect is_top_left_near(tab, 600.0, 800.0)
  tab.press("escape")
  tab.point_at(css(".mat .sheet"), 500.0, 900.0)
  tab.pointer_up()
  expect corners(tab) == upright
}

test "a touch that's canceled moves nothing" {
  tab = open_blank_tab()
  tab.add_touch_screen()
  tab.visit("/")
  tab.finger_down("Top left corner", 15.0, 15.0)
  tab.finger_move(css(".mat .sheet"), 600.0, 800.0)
  expect is_top_left_near(tab, 600.0, 800.0)
  tab.cancel_touch()
  expect corners(tab) == upright
}

test "a corner follows the pointer on a sheet that's zoomed in" {
  tab = open_tab("/")
  drag_to(tab, "Top left corner", 750.0, 1000.0)
  tab.click("Zoom in")
  wait(1s)
  drag_to(tab, "Top left corner", 600.0, 900.0)
  expect is_top_left_near(tab, 600.0, 900.0)
}

test "the arrow keys move a corner, as far as the edge" {
  tab = open_tab("/")
  for key in ["down", "shift+down", "shift+left"] { tab.press_in("Top left corner", key) }
  expect corners(tab)[0] == (200.0, 650.0)
}

test "no two labels overlap in a real browser, even on a chart that's crushed" {
  tab = open_tab("/")
  drag_to(tab, "Top right corner", 500.0, 1500.0)
  drag_to(tab, "Top left corner", 200.0, 1550.0)
  expect tab.texts(css(".end")) == ["21", "22 000", "10", "200", "3", "150"]

  boxes = tab.bounding_boxes(css(".mat :is(.label.end, .label.figure)"))
  expect boxes.size > 12
  for i, box in boxes { expect not boxes[..i].any(other => other.overlaps(box)) }
}
