import test_tabs { BrowserTab, css, open_tab }
import ./steps { enter, open_screen }

with test_tabs

fn choices(tab: BrowserTab) -> List<Text> {
  open_screen(tab, :certificates)
  read(tab, ".choice")
}

fn read(tab: BrowserTab, selector: Str) -> List<Text> {
  tab.texts(css(selector)).map(text => text.words().list().join(" "))
}

fn choose(tab: BrowserTab, showing: Str) { tab.click(css(".choice", showing: showing)) }

test "only the complete samples have certificates" {
  expect choices(open_tab("/")) == [
    "IC-101 Not signed Conforms",
    "IC-102 Not signed Conforms",
    "IC-103 Not signed Does not conform",
    "IC-108 Not signed Conforms",
  ]
}

test "a certificate gives its results, its controls and its conclusion" {
  tab = open_tab("/")
  open_screen(tab, :certificates)
  choose(tab, "IC-103")
  expect read(tab, ".document dd") == [
    "IC-103",
    "Multigrain",
    "Little Acorn",
    "Example: infant cereals",
    "January 8, 2027",
    "25 g of dry cereal",
  ]
  expect read(tab, ".document tbody tr") == [
    "Iron QC-1 101%, QC-2 98.1% 5.46 3 to 7 Within limits",
    "Calcium QC-1 101%, QC-2 96.4% 142 at least 100 Within limits",
    "Sodium QC-1 99.4%, QC-2 102% 30.004 at most 30 Above maximum",
  ]
  expect tab.is_visible("This sample does not conform to the customer's limits for sodium.")

  choose(tab, "IC-102")
  expect read(tab, ".document .amount") == ["6.03", "106", "< 1.51"]
  expect tab.is_visible("This sample conforms to the customer's limits.")
  expect tab.is_visible("Not valid until it's signed")
}

test "with no complete sample, the screen says what one needs" {
  tab = open_tab("/")
  enter(tab, 1, :iron, "2")
  enter(tab, 13, :sodium, "")
  expect choices(tab).is_empty() and tab.has_text(css(".empty"), "No sample is complete yet.")
}
