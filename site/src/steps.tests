// What a person does on the page, for the page tests to share.
import test_tabs { BrowserTab, css, open_tab, wait }
import ./navigation { Screen }

pub fn open_screen(tab: BrowserTab, screen: Screen) {
  tab.click(css("[role=tab]", showing: screen.label))
}

// The text of each element that matches, on one line.
pub fn lines_in(tab: BrowserTab, selector: Str) -> List<Text> {
  tab.texts(css(selector)).map(text => text.words().list().join(" "))
}

// This is kept apart from columns.Column, so that the tests would notice if a column moved.
pub table Heading | column: Int {
  name            | 1
  product         | 2
  weight          | 3
  volume          | 4
  dilution        | 5
  iron            | 6
  calcium         | 7
  sodium          | 8
}

// Vials count from 1, as they do on the page.
pub fn cell(vial: Int, heading: Heading) -> Text { inside(vial, heading, "") }

pub fn inside(vial: Int, heading: Heading, selector: Str) -> Text {
  css(".vials tr[aria-rowindex='{vial + 1}'] > :nth-child({heading.column}) {selector}")
}

pub fn enter(tab: BrowserTab, vial: Int, heading: Heading, text: Str) {
  tab.double_click(cell(vial, heading))
  tab.type(css(".vials input"), text)
  tab.press("enter")
}

pub fn paste_at(tab: BrowserTab, vial: Int, heading: Heading, text: Str) {
  tab.click(cell(vial, heading))
  tab.paste(css(".vials :focus, .vials:focus"), text)
}

pub fn shown(tab: BrowserTab, vial: Int, heading: Heading) -> Text {
  tab.texts(cell(vial, heading)).join("")
}

pub fn status_of(tab: BrowserTab, vial: Int, heading: Heading) -> Text {
  tab.attribute(inside(vial, heading, ".reading"), "data-status") else ""
}

// The amounts that the side panel gives for a vial.
pub fn amounts_at(tab: BrowserTab, vial: Int) -> List<Text> {
  open_screen(tab, :bench)
  tab.click(cell(vial, :name))
  tab.texts(css(".inspector .headline strong"))
}

// Presses a button on the Certificates screen, such as "Sign all 4", which opens the dialog.
pub fn open_signing(tab: BrowserTab, button: Str) {
  open_screen(tab, :certificates)
  tab.click(button)
}

// The spaces round the name aren't kept.
pub fn sign_and_issue(tab: BrowserTab) {
  tab.type("Your name", " Ada Okafor ")
  tab.click("Sign and issue")
}

pub fn sign_all(tab: BrowserTab, count: Int) {
  open_signing(tab, "Sign all {count}")
  sign_and_issue(tab)
}

// Signs the certificate that's on show, which is the first unless another has been chosen.
pub fn sign_shown(tab: BrowserTab) {
  open_signing(tab, "Sign this certificate")
  sign_and_issue(tab)
}

pub fn show_certificate(tab: BrowserTab, showing: Str) {
  open_screen(tab, :certificates)
  tab.click(css(".choice", showing: showing))
}

pub fn certificate_list(tab: BrowserTab) -> List<Text> {
  open_screen(tab, :certificates)
  lines_in(tab, ".choice")
}

// The numbers of the first four certificates in that list.
pub fn first_numbers(tab: BrowserTab) -> List<Text> {
  open_screen(tab, :certificates)
  lines_in(tab, ".choice small")[..4]
}

// The number of a sample's current certificate, and its days.
pub fn measured_on(tab: BrowserTab, code: Str) -> Text {
  position = certificate_list(tab).find_where(it => it.starts_with(code)) else return "none"
  tab.click(css(".certificates li:nth-child({position + 1}) .choice"))
  "{lines_in(tab, ".document .serial")[0]}: {lines_in(tab, ".document dd")[4]}"
}

pub fn void_codes(tab: BrowserTab) -> List<Text> {
  certificate_list(tab).filter(it => it.ends_with("Void")).map(it => it.cut(' ').0)
}

// Without a day, it takes the one that's offered.
pub fn add_reruns(tab: BrowserTab, day: Str? = none, count: Int = 4) {
  open_screen(tab, :reruns)
  tab.click("Add {count.with_noun("rerun", "reruns")} to the run")
  if day is some(typed) { tab.type("Read on", typed) }
  tab.click("Add them")
}

// Adds the example run's four reruns, and enters the calcium from their first control down.
pub fn read_reruns(tab: BrowserTab, day: Str, calcium: Str = "10.1 12.9 12.4 13.3 14.6 9.9") {
  add_reruns(tab, day: day)
  paste_at(tab, 14, :calcium, calcium.replace(" ", "\n"))
}

pub fn correct_day(tab: BrowserTab, vial: Int, day: Str) {
  open_screen(tab, :bench)
  tab.click(cell(vial, :name))
  tab.click("Correct its day")
  tab.type("Read on", day)
  tab.click("Save")
}

// Each vial at which the bench sheet shows a change of day, and then that day.
pub fn day_changes(tab: BrowserTab) -> List<Text> {
  open_screen(tab, :bench)
  tab.texts(css(".vials tr:has(.new-day) :is(.vial-name small, .new-day)"))
}

// The vial goes at once, unless the page asks first.
pub fn press_remove(tab: BrowserTab, vial: Int) {
  tab.click(cell(vial, :name))
  tab.click("Remove")
}

pub fn remove_with_yes(tab: BrowserTab, vial: Int) {
  press_remove(tab, vial)
  tab.click("Remove it")
}

// Drags one vial to another's place, by the names that they show.
pub fn move(tab: BrowserTab, name: Str, to: Str) {
  tab.click("Reorder")
  tab.drag(css("dialog li", showing: name), css("dialog li", showing: to))
  wait(1s)
  tab.click("Done")
}

// Each correction's number, with its kind unless it's an edit, and then a line for each thing that
// it changed or did. The newest is first.
pub fn recorded(tab: BrowserTab) -> List<Text> {
  open_screen(tab, :corrections)
  tab.texts(css(".corrections :is(.serial strong, .serial .badge, li)"))
}

pub fn fill_in_reason(tab: BrowserTab, number: Int, text: Str, name: Str = "Ada") {
  open_screen(tab, :corrections)
  tab.click("Give a reason for correction {number}")
  tab.type("Reason", text)
  tab.type("Your name", name)
}

pub fn give_reason(tab: BrowserTab, number: Int, text: Str = "Misread the printout") {
  fill_in_reason(tab, number, text)
  tab.click("Save the reason")
}

pub fn stored_notebook(tab: BrowserTab) -> Text? { tab.stored(:unsent, "notebook") }

// The page takes this for another tab's save.
pub fn store_notebook(tab: BrowserTab, text: Text?, is_heard: Bool = true) {
  tab.store(:unsent, "notebook", text, is_heard: is_heard)
}

// Another tab does something while this one is frozen, and doesn't hear of it.
pub fn unheard(tab: BrowserTab, act: fn(BrowserTab)) {
  other = open_tab("/", browser: "other")
  store_notebook(other, stored_notebook(tab))
  act(other)
  store_notebook(tab, stored_notebook(other), is_heard: false)
}

// Without a day or a number between controls, it takes those that are offered.
pub fn start_run(
  tab: BrowserTab,
  name: Str,
  samples: Int = 2,
  day: Str? = none,
  between_controls: Int? = none,
) {
  tab.click("New run")
  tab.type("Name of the run", name)
  if day is some(typed) { tab.type("Measured on", typed) }
  tab.type("Samples", "{samples}")
  if between_controls is some(count) { tab.type("Samples between controls", "{count}") }
  tab.click("Start")
}

// Picks a run or a command from the menu of runs.
pub fn pick(tab: BrowserTab, showing: Str) {
  tab.click("Runs")
  tab.click(css("[role^=menuitem]", showing: showing))
}

pub fn delete_open_run(tab: BrowserTab) {
  pick(tab, "Delete this run…")
  tab.click("Delete")
}

// Starts a run with 3 samples between controls, in which everything passes, and reloads.
pub fn start_long_run(tab: BrowserTab, samples: Int = 40) {
  start_run(tab, "Long", samples)
  control: Text = "\t\t\t1\t10\t5"
  var lines: List<Text> = [control]
  for number in 1..=samples {
    lines.push("0.5\t50\t5\t0.78\t13\t0.4")
    if number % 3 == 0 or number == samples { lines.push(control) }
  }

  paste_at(tab, 1, :weight, lines.join("\n"))
  tab.scroll_by(css("h1"), 0.0, -5000.0)
  tab.reload()
}

// What the line under the bench sheet says.
pub fn news(tab: BrowserTab) -> Text { tab.texts(css(".sheet > [role=status]")).join("") }

// Types a key at a time, wherever the focus is.
pub fn type_keys(tab: BrowserTab, text: Str) {
  for key in text.chars {
    tab.press(if key == ' ' { "space" } else { "{key}" })
  }
}

pub fn add_product(
  tab: BrowserTab,
  name: Str,
  customer: Str,
  grams: Int = 30,
  most_sodium: Str = "",
) {
  open_screen(tab, :setup)
  tab.click("Product")
  tab.type("Name", name)
  tab.type("Customer", customer)
  tab.type("Dry cereal in a prepared serving, g", "{grams}")
  if not most_sodium.is_empty() { tab.type("Maximum sodium", most_sodium) }
  tab.click("Save")
  open_screen(tab, :bench)
}

// The notices under the tabs, without their buttons.
pub fn notices(tab: BrowserTab) -> List<Text> { tab.texts(css(".toasts [id^=toast-]")) }

pub fn dismiss_notices(tab: BrowserTab) {
  while tab.is_visible("Dismiss") {
    tab.click("Dismiss")
    wait(1s)
  }
}
