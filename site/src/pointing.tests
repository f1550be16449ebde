import test_tabs { BoundingBox, BrowserTab, css, open_blank_tab, open_tab, wait }
import ./steps { Heading, amounts_at, cell, inside, open_screen, shown, start_long_run, status_of }

with test_tabs

// A person's click takes a moment, in which the browser notices what has moved under the pointer.
fn press(tab: BrowserTab) {
  tab.pointer_down()
  wait(200ms)
  tab.pointer_up()
}

fn press_on(tab: BrowserTab, vial: Int, heading: Heading) {
  tab.point_at(cell(vial, heading), 40.0, 18.0)
  press(tab)
}

test "on a long sheet, what's typed after a click goes to the vial that was clicked" {
  set_time_limit(2m)
  tab = open_tab("/")
  start_long_run(tab)
  press_on(tab, 2, :sodium)
  tab.press("3")
  tab.press("enter")
  expect (status_of(tab, 2, :sodium), status_of(tab, 3, :sodium)) == ("outside", "within")
  expect (amounts_at(tab, 2)[2], amounts_at(tab, 3)[2]) == ("22.5 mg", "3.00 mg")
}

test "so does a paste further down, after a reload, another screen or the Undo button" {
  set_time_limit(2m)
  tab = open_tab("/")
  start_long_run(tab)
  for (way, sodium) in [("reload", "3"), ("screen", "4"), ("undo", "5")] {
    if way == "screen" {
      open_screen(tab, :results)
      open_screen(tab, :bench)
    }

    if way == "undo" { tab.click("Undo") }
    tab.scroll_by(css("h1"), 0.0, 5000.0)
    press_on(tab, 10, :sodium)
    tab.paste(css(".vials :focus"), sodium)
    expect tab.texts(css(".vials tr:has(.corrected) .vial-name")) == ["10 S-7"]
    expect shown(tab, 10, :sodium) == sodium
  }
}

test "on a long sheet, a tap opens the cell that was tapped" {
  set_time_limit(2m)
  tab = open_blank_tab()
  tab.add_touch_screen()
  tab.visit("/")
  start_long_run(tab)
  tab.tap(cell(3, :sodium))
  expect tab.count(inside(3, :sodium, "input")) == 1
}

// A test's browser gives scroll bars no room, so the window is narrower by two wide ones.
test "at 1280 pixels, a long sheet fits beside its own scroll bar and the page's" {
  set_time_limit(2m)
  tab = open_tab("/")
  start_long_run(tab)
  tab.resize(1280 - 2 * 17, 800)
  expect not tab.overflows_horizontally(css(".vials"))
}

// A point of the window, in pixels.
data Spot { x: F64, y: F64 }

fn is_in(spot: Spot, box: BoundingBox) -> Bool {
  box.x <= spot.x < box.x + box.width and box.y <= spot.y < box.y + box.height
}

// The number of the vial whose row is at this spot.
fn vial_at(tab: BrowserTab, spot: Spot) -> Int {
  drawn = tab.bounding_boxes(css(".vials tbody tr")).find_where(box => is_in(spot, box))
  number = tab.texts(css(".vials .vial-name small"))[drawn else panic("a row is there")]
  number.to_int() else panic("a row begins with its number")
}

fn point(tab: BrowserTab, spot: Spot) {
  page = tab.bounding_box(css(".app"))
  tab.point_at(css(".app"), spot.x - page.x, spot.y - page.y)
}

// Spots in the iron column, at the top, the middle and the bottom of the rows that are in sight.
fn spot_for(tab: BrowserTab, window_height: Int, share: F64) -> Spot {
  (sheet, heading) =
    (tab.bounding_box(css(".vials")), tab.bounding_box(css(".vials th", text: "Fe mg/L")))
  masthead = tab.bounding_box(css(".masthead"))
  top = max(0.0, max(heading.y + heading.height, masthead.y + masthead.height)) + 2.0
  bottom = min(sheet.y + sheet.height, F64(window_height)) - 3.0
  Spot { x: heading.x + 10.0, y: top + (bottom - top) * share }
}

type Focus = elsewhere | on_sheet | in_open_cell

test "wherever the focus is and however it's scrolled, a click or a double click keeps to its cell" {
  set_time_limit(3m)
  (samples, width, height) = each((24, 1280, 650), (60, 900, 800))
  tab = open_tab("/")
  start_long_run(tab, samples)
  tab.resize(width, height)
  for focus in Focus.all {
    tab.scroll_by(css(".sheet h2", showing: "Vials"), 0.0, 130.0)
    for share in [0.0, 0.5, 1.0] {
      if focus == :elsewhere { tab.focus("New run") }
      if focus == :in_open_cell { tab.press("enter") }
      point(tab, spot_for(tab, height, 0.5))
      tab.scroll_by(css(".app"), 0.0, 31.0)

      spot = spot_for(tab, height, share)
      vial = vial_at(tab, spot)
      point(tab, spot)
      if focus == :on_sheet {
        tab.double_click(css(".app"))
        expect tab.count(inside(vial, :iron, "input")) == 1
        tab.press("escape")
      } else {
        press(tab)
      }

      expect tab.count(css(".vials td[aria-selected=true]")) == 1
      expect tab.attribute(cell(vial, :iron), "aria-selected") == "true"
    }
  }
}

test "so does each tap, even after the sheet has been scrolled" {
  set_time_limit(3m)
  tab = open_blank_tab()
  tab.add_touch_screen()
  tab.visit("/")
  start_long_run(tab)
  for share in [1.0, 0.0, 0.5, 0.0, 1.0] {
    point(tab, spot_for(tab, 800, 0.5))
    tab.scroll_by(css(".app"), 0.0, 131.0)
    spot = spot_for(tab, 800, share)
    vial = vial_at(tab, spot)
    page = tab.bounding_box(css(".app"))
    tab.finger_down(css(".app"), spot.x - page.x, spot.y - page.y)
    tab.finger_up()
    expect tab.count(css(".vials td[aria-selected=true]")) == 1
    expect tab.count(inside(vial, :iron, "input")) == 1
    tab.press("escape")
  }
}

test "dragging still chooses a block" {
  tab = open_tab("/")
  tab.point_at(cell(2, :iron), 40.0, 18.0)
  tab.pointer_down()
  tab.point_at(cell(4, :calcium), 40.0, 18.0)
  tab.pointer_up()
  expect tab.count(css(".vials td[aria-selected=true]")) == 6
}
