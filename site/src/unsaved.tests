import test_tabs { BrowserTab, css, open_tab, role, wait }
import ./steps { enter, shown, start_run }

with test_tabs

fn delete_open_run(tab: BrowserTab) {
  tab.click("Runs")
  tab.click("Delete this run…")
  tab.click("Delete")
}

fn run_names(tab: BrowserTab) -> List<Text> {
  tab.click("Runs")
  names = tab.texts(role(:menuitemradio)).map(it => Text(it.cut(',').0))
  tab.press("escape")
  names
}

const example_name = "Example: infant cereals"

test "a tab whose save failed saves again, after another tab has deleted an old run" {
  (first, second) = (open_tab("/"), open_tab("/"))
  start_run(second, "Old")
  first.set_storage_full(true)
  enter(first, 3, :iron, "0.8123")
  first.set_storage_full(false)
  delete_open_run(second)
  if first.is_visible("Dismiss") { first.click("Dismiss") }
  enter(first, 6, :iron, "0.6")
  first.reload()
  expect (shown(first, 3, :iron), shown(first, 6, :iron)) == ("0.8123", "0.6")
  expect run_names(first) == [example_name] and first.browser_messages().is_empty()
}
