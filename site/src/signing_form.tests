import test_tabs { BrowserTab, css, open_tab }
import ./steps {
  enter, give_reason, lines_in, open_screen, open_signing, paste_at, read_reruns, show_certificate,
  sign_and_issue, unheard,
}

with test_tabs

fn corrections_shown(tab: BrowserTab) -> List<Text> {
  lines_in(tab, ".shown-corrections :is(h3, p > strong, li, .explanation, p.muted)")
}

fn is_held(tab: BrowserTab) -> Bool {
  open_screen(tab, :certificates)
  tab.is_disabled("Sign all 4") and tab.is_disabled("Sign this certificate")
}

test "a cleared failure holds up signing until it has a reason, which the signer is shown" {
  tab = open_tab("/")
  enter(tab, 4, :sodium, "2.3")
  expect is_held(tab)
  expect tab.is_visible(
    "None of this run's certificates can be signed, since correction 1 cleared a failure and has no reason."
  )
  tab.click("Explain correction 1")
  expect tab.has_text(css("dialog"), "from 2.4018 to 2.3")
  tab.type("Reason", "Misread the printout")
  tab.type("Your name", "Ada")
  tab.click("Save the reason")

  open_signing(tab, "Sign all 4")
  expect corrections_shown(tab) == [
    "1 correction cleared a failure",
    "Correction 1",
    "Vial 4, IC-103: Sodium (mg/L) from 2.4018 to 2.3",
    "Cleared: IC-103's sodium was 30.004 mg, outside its limits.",
    "“Misread the printout” Ada, Mar 1, 2027",
  ]
  sign_and_issue(tab)
  expect tab.is_visible("Issued 4 certificates.")
  show_certificate(tab, "IC-103")
  expect tab.texts(css(".document .amount"))[2] == "28.7"
}

test "corrections that were undone hold it up too, and the page leads to each in turn" {
  tab = open_tab("/")
  for reading in ["2.3", "2.2"] {
    enter(tab, 4, :sodium, reading)
    tab.click("Undo")
  }

  expect is_held(tab)
  expect tab.has_text(
    css(".alert"),
    "correction 1 and 1 other cleared failures and have no reason.",
  )
  give_reason(tab, 1)
  tab.click("Explain correction 3")
  expect tab.is_visible("Reason for correction 3")
  tab.click("Cancel")
  expect is_held(tab)
  give_reason(tab, 3)
  open_signing(tab, "Sign all 4")
  expect corrections_shown(tab).filter(it => it.lower_ascii().contains("correction")) == [
    "2 corrections cleared a failure",
    "Correction 1",
    "Correction 3",
    "2 other corrections cleared no failure.",
  ]
}

test "a correction that cleared nothing is counted, and doesn't hold up signing, even from another tab" {
  (first, second) = (open_tab("/"), open_tab("/"))
  paste_at(first, 2, :iron, "0.781\n0.812\n0.447")
  open_signing(first, "Sign all 4")
  expect corrections_shown(first) == ["1 other correction cleared no failure."]
  enter(second, 6, :iron, "0.6")
  sign_and_issue(first)
  expect first.is_visible("Issued 4 certificates.")
}

const not_shown = "Nothing was signed, since another tab has made a correction that cleared a failure. You have to see it, with its reason, before you sign."

fn clear_qc_3(tab: BrowserTab) {
  enter(tab, 8, :calcium, "9.62")
  give_reason(tab, 1)
}

test "nothing is signed if another tab clears a failure while the dialog is open" {
  is_frozen = each(false, true)
  tab = open_tab("/")
  open_signing(tab, "Sign all 4")
  if is_frozen { unheard(tab, other => clear_qc_3(other)) } else { clear_qc_3(open_tab("/")) }
  sign_and_issue(tab)
  expect tab.is_visible(not_shown)
    and tab.texts(css(".choice small")) == List.filled(7, Text("Not signed"))

  open_signing(tab, "Sign all 7")
  expect corrections_shown(tab)[2] == "Vial 8, QC-3: Calcium (mg/L) from 8.62 to 9.62"
  sign_and_issue(tab)
  expect tab.is_visible("Issued 7 certificates.")
}

test "the dialog opens at the top of a long list, and says how many don't conform" {
  tab = open_tab("/")
  read_reruns(tab, "2027-01-11")
  tab.resize(800, 420)
  open_signing(tab, "Sign all 8")
  expect tab.texts(css(".tally")) == ["1 certificate doesn't conform."]
  expect corrections_shown(tab) == ["Nothing in this run has been corrected."]
  expect tab.bounding_box(css("dialog h2")).y >= 0.0
  expect tab.bounding_box(css("dialog input")).y > 420.0
  sign_and_issue(tab)
  expect tab.is_visible("Issued 8 certificates.")
}

test "that count is of just the certificates that are being signed" {
  tab = open_tab("/")
  enter(tab, 3, :iron, "2")
  open_signing(tab, "Sign all 4")
  expect tab.texts(css(".tally")) == ["2 certificates don't conform."]
  tab.click("Cancel")
  tab.click("Sign this certificate")
  expect tab.texts(css(".tally")) == ["No certificate here is outside its limits."]
}
