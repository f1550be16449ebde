import test_tabs { BrowserTab, css, open_blank_tab, open_tab }
import ./steps { cell, enter, open_screen, shown, sign_all }

with test_tabs

test "every screen fits a phone" {
  tab = open_tab("/")
  enter(tab, 8, :calcium, "9.62")  // This gives the record something to show.
  tab.resize(360, 740)
  for screen in Screen.all {
    open_screen(tab, screen)
    expect not tab.overflows_horizontally(css("html"))
  }
}

test "on a phone a reading can be entered, and the chart follows the cursor" {
  tab = open_blank_tab()
  tab.add_touch_screen()
  tab.resize(390, 800)
  tab.visit("/")
  tab.tap(cell(12, :sodium))
  expect tab.texts(css(".inspector h2")) == ["IC-108 vial 12"]
  tab.type(css(".vials input"), "0.9")
  tab.press("enter")
  expect shown(tab, 12, :sodium) == "0.9"
  column = tab.bounding_box(css(".column[aria-pressed=true]"))
  expect 0.0 < column.x and column.x + column.width < 390.0
}

fn are_tabs_clear(tab: BrowserTab) -> Bool {
  notices = tab.bounding_box(css(".toasts"))
  boxes = tab.bounding_boxes(css("[role=tab]"))
  boxes.size == 6 and notices.height > 0.0 and boxes.all(box => not box.overlaps(notices))
}

test "all six tabs can be seen and clicked while notices show" {
  tab = open_tab("/")
  tab.resize(1280, 800)
  sign_all(tab, 4)
  open_screen(tab, :bench)
  enter(tab, 4, :sodium, "2.3")
  for screen in Screen.all {
    open_screen(tab, screen)
    expect tab.has_text(css("[role=tab][aria-selected=true]"), screen.label)
    expect tab.is_visible("1 signed certificate is now void.") and are_tabs_clear(tab)
  }
}

test "notices keep clear of tabs that have wrapped, or that are scrolled back into sight" {
  tab = open_tab("/")
  tab.resize(each(360, 800, 1280), 640)
  enter(tab, 8, :calcium, "9.62")
  expect tab.bounding_box(css("[role=tablist]")).y < 0.0
  expect 0.0 < tab.bounding_box(css(".toasts")).y < 320.0
  tab.scroll_by(css("html"), 0.0, -5000.0)
  expect tab.bounding_box(css("[role=tablist]")).y > 0.0 and are_tabs_clear(tab)
}

test "random use doesn't break the page" {
  set_time_limit(3m)
  tab = open_tab("/")
  open_screen(tab, each(Screen.bench, Screen.reruns, Screen.certificates, Screen.setup))
  tab.run_random_steps(40)
}

test "nor does random use of the record" {
  set_time_limit(3m)
  tab = open_tab("/")
  enter(tab, 8, :calcium, "9.62")
  open_screen(tab, :corrections)
  tab.run_random_steps(40)
}
