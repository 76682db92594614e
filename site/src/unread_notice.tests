import json
import test_tabs { BrowserTab, css, open_blank_tab, open_tab }
import ./rule { Rule }
import ./wall { Wall }

with test_tabs

const whole = json.encode(Wall { rules: [Rule { id: 1, title: "Belts" }] })
const cut_short: Text = whole[..whole.size - 3]

fn open_stored(text: Str, is_full: Bool = false) -> BrowserTab {
  tab = open_blank_tab()
  tab.store(:local, "wall", text)
  tab.set_storage_full(is_full)
  tab.visit("/")
  tab
}

fn has_notice(tab: BrowserTab) -> Bool {
  tab.is_visible(
    "The wall that this browser had saved couldn’t be read, so the samples stand in for it."
  )
}

fn dismiss(tab: BrowserTab) { tab.click(css(".unread button")) }

test "a first visit has no notice, and nor has a wall that can be read" {
  expect not has_notice(open_tab("/")) and not has_notice(open_stored(whole))
}

test "a wall that can't be read gives the samples and a notice, until that's dismissed" {
  tab = open_stored(cut_short)
  expect has_notice(tab) and tab.value("Title") == "Spindle speed"
  dismiss(tab)
  expect not has_notice(tab)
  tab.reload()
  expect not has_notice(tab) and tab.stored(:local, "wall") == cut_short
}

test "the notice outlasts a change to the samples, another screen and a reload" {
  tab = open_stored(cut_short)
  tab.type("Formula", "N =")
  expect has_notice(tab) and tab.stored(:local, "wall.unread") == cut_short
  tab.reload()
  tab.click("The wall")
  expect has_notice(tab)
  dismiss(tab)
  expect not has_notice(tab)
}

test "a wall that's lost again gets a new notice" {
  dismisses_first = each(true, false)
  tab = open_stored(cut_short)
  if dismisses_first { dismiss(tab) }
  tab.type("Formula", "N =")
  if not dismisses_first { dismiss(tab) }
  tab.store(:local, "wall", "")
  expect has_notice(tab)
}

test "every tab shows the notice, and one dismisses it for all" {
  (one, other) = (open_stored(cut_short), open_tab("/"))
  expect has_notice(one) and has_notice(other)
  dismiss(other)
  expect not has_notice(one) and not has_notice(other)
}

test "the notice shows, and can be dismissed, when the browser can't save anything" {
  tab = open_stored(cut_short, is_full: true)
  expect has_notice(tab)
  dismiss(tab)
  expect not has_notice(tab)
}

test "the notice fits a phone, and isn't printed" {
  tab = open_stored(cut_short)
  tab.resize(360, 740)
  expect has_notice(tab) and not tab.overflows_horizontally(css("html"))
  tab.set_printing(true)
  expect not has_notice(tab)
}
