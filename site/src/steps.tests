// What a person does on the page, for the page tests to share.
import test_tabs { BrowserTab, css }
import ./navigation { Screen }

pub fn open_screen(tab: BrowserTab, screen: Screen) {
  tab.click(css("[role=tab]", showing: screen.label))
}

pub table Heading | column: Int {
  name            | 1
  product         | 2
  weight          | 3
  volume          | 4
  dilution        | 5
  iron            | 6
  calcium         | 7
  sodium          | 8
}

// Vials count from 1, as they do on the page.
pub fn cell(vial: Int, heading: Heading) -> Text {
  css(".vials tr[aria-rowindex='{vial + 1}'] > :nth-child({heading.column})")
}

pub fn enter(tab: BrowserTab, vial: Int, heading: Heading, text: Str) {
  tab.double_click(cell(vial, heading))
  tab.type(css(".vials :is(input, select)"), text)
  tab.press("enter")
}

pub fn paste_at(tab: BrowserTab, vial: Int, heading: Heading, text: Str) {
  tab.click(cell(vial, heading))
  tab.paste(css(".vials :focus, .vials:focus"), text)
}

pub fn shown(tab: BrowserTab, vial: Int, heading: Heading) -> Text {
  tab.texts(cell(vial, heading)).join("")
}

pub fn status_of(tab: BrowserTab, vial: Int, heading: Heading) -> Text {
  place = ".vials tr[aria-rowindex='{vial + 1}'] > :nth-child({heading.column}) .reading"
  tab.attribute(css(place), "data-status") else ""
}

// Adds the example run's four reruns, and enters the calcium from their first control down.
pub fn read_reruns(tab: BrowserTab, calcium: Str) {
  open_screen(tab, :reruns)
  tab.click("Add 4 reruns to the run")
  paste_at(tab, 14, :calcium, calcium.replace(" ", "\n"))
}
