import test_tabs { css, open_tab }
import ./steps { enter }

with test_tabs

test "the chart gives each recovery, and shades from the control before a failure to the one after" {
  tab = open_tab("/")
  expect tab.texts(css(".cell[data-nutrient=calcium] .recovery"))
    == ["101%", "96.4%", "86.2%", "102%", "101%"]
  shadow = css("svg[data-nutrient=calcium] .shadow")
  expect (tab.attribute(shadow, "x"), tab.attribute(shadow, "width")) == (some("4.5"), some("5"))
  expect tab.count(css("rect.shadow")) == 1
  expect tab.count(css(".cell[data-nutrient=calcium] .dot[data-status=rerun]")) == 4

  enter(tab, 8, :calcium, "9")
  expect tab.count(css("rect.shadow")) == 0
}

test "a recovery is drawn over its own vial, on the line" {
  tab = open_tab("/")
  mark = tab.bounding_box(css(".recovery[data-status=failed]"))
  lane = tab.bounding_box(css("svg[data-nutrient=calcium]"))
  expect ((mark.x + mark.width / 2.0 - lane.x) / lane.width - 7.5 / 13.0).abs() < 0.005
  expect ((mark.y + mark.height / 2.0 - lane.y) / lane.height - 0.8036).abs() < 0.02
}

test "choosing a vial in the chart shows its working" {
  tab = open_tab("/")
  tab.click("Vial 11, IC-107")
  expect tab.texts(css(".inspector h2")) == ["IC-107 vial 11"]
}

test "the line runs through each control's recovery" {
  tab = open_tab("/")
  written = tab.attribute(css("svg[data-nutrient=calcium] polyline"), "points") else ""
  numbers = written.replace(",", " ").words().list().filter_map(it => it.to_float())
  expect numbers.map(it => it.to_fixed(1)).join(" ")
    == "0.5 47.8 4.5 57.9 7.5 80.4 9.5 45.6 12.5 47.8"
}
