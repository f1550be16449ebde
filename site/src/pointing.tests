import test_tabs { BrowserTab, css, open_blank_tab, open_tab, wait }
import ./steps { Heading, amounts_at, cell, open_screen, shown, start_long_run, status_of }

with test_tabs

// A person's click takes a moment, in which the browser notices what has moved under the pointer.
fn press(tab: BrowserTab) {
  tab.pointer_down()
  wait(200ms)
  tab.pointer_up()
}

fn press_on(tab: BrowserTab, vial: Int, heading: Heading) {
  tab.point_at(cell(vial, heading), 40.0, 18.0)
  press(tab)
}

test "on a long sheet, what's typed after a click goes to the vial that was clicked" {
  set_time_limit(2m)
  tab = open_tab("/")
  start_long_run(tab)
  press_on(tab, 2, :sodium)
  tab.press("3")
  tab.press("enter")
  expect (status_of(tab, 2, :sodium), status_of(tab, 3, :sodium)) == ("outside", "within")
  expect (amounts_at(tab, 2)[2], amounts_at(tab, 3)[2]) == ("22.5 mg", "3.00 mg")
}

test "so does a paste further down, after a reload, another screen or the Undo button" {
  set_time_limit(2m)
  tab = open_tab("/")
  start_long_run(tab)
  for (way, sodium) in [("reload", "3"), ("screen", "4"), ("undo", "5")] {
    if way == "screen" {
      open_screen(tab, :results)
      open_screen(tab, :bench)
    }

    if way == "undo" { tab.click("Undo") }
    tab.scroll_by(css("h1"), 0.0, 5000.0)
    press_on(tab, 10, :sodium)
    tab.paste(css(".vials :focus"), sodium)
    expect tab.texts(css(".vials tr:has(.corrected) .vial-name")) == ["10 S-7"]
    expect shown(tab, 10, :sodium) == sodium
  }
}

test "on a long sheet, a tap opens the cell that was tapped" {
  set_time_limit(2m)
  tab = open_blank_tab()
  tab.add_touch_screen()
  tab.visit("/")
  start_long_run(tab)
  tab.tap(cell(3, :sodium))
  expect tab.count(css(".vials tr[aria-rowindex='4'] > :nth-child(8) input")) == 1
}

// A test's browser gives scroll bars no room, so the window is narrower by two wide ones.
test "at 1280 pixels, a long sheet fits beside its own scroll bar and the page's" {
  set_time_limit(2m)
  tab = open_tab("/")
  start_long_run(tab)
  tab.resize(1280 - 2 * 17, 800)
  expect not tab.overflows_horizontally(css(".vials"))
}
