import test_tabs { css, open_blank_tab, open_tab }
import ./steps { cell, enter, open_screen, shown }

with test_tabs

test "every screen fits a phone" {
  tab = open_tab("/")
  enter(tab, 8, :calcium, "9.62")  // This gives the record something to show.
  tab.resize(360, 740)
  for screen in Screen.all {
    open_screen(tab, screen)
    expect not tab.overflows_horizontally(css("html"))
  }
}

test "on a phone a reading can be entered, and the chart follows the cursor" {
  tab = open_blank_tab()
  tab.add_touch_screen()
  tab.resize(390, 800)
  tab.visit("/")
  tab.tap(cell(12, :sodium))
  expect tab.texts(css(".inspector h2")) == ["IC-108 vial 12"]
  tab.type(css(".vials input"), "0.9")
  tab.press("enter")
  expect shown(tab, 12, :sodium) == "0.9"
  column = tab.bounding_box(css(".column[aria-pressed=true]"))
  expect 0.0 < column.x and column.x + column.width < 390.0
}

test "random use doesn't break the page" {
  set_time_limit(3m)
  tab = open_tab("/")
  open_screen(tab, each(Screen.bench, Screen.reruns, Screen.certificates, Screen.setup))
  tab.run_random_steps(40)
}

test "nor does random use of the record" {
  set_time_limit(3m)
  tab = open_tab("/")
  enter(tab, 8, :calcium, "9.62")
  open_screen(tab, :corrections)
  tab.run_random_steps(40)
}
