import test_tabs { BrowserTab, css, open_tab, wait }
import ./steps {
  correct_day, day_changes, enter, lines_in, open_screen, open_signing, pick, read_reruns, recorded,
  stored_notebook, show_certificate, sign_all, sign_and_issue, sign_shown, store_notebook,
}

with test_tabs

fn choices(tab: BrowserTab) -> List<Text> {
  open_screen(tab, :certificates)
  lines_in(tab, ".choice")
}

test "only the complete samples have certificates" {
  expect choices(open_tab("/")) == [
    "IC-101 Not signed Conforms",
    "IC-102 Not signed Conforms",
    "IC-103 Not signed Does not conform",
    "IC-108 Not signed Conforms",
  ]
}

test "a certificate gives its results, its controls and its conclusion" {
  tab = open_tab("/")
  show_certificate(tab, "IC-103")
  expect lines_in(tab, ".document dd") == [
    "IC-103",
    "Multigrain",
    "Little Acorn",
    "Example: infant cereals",
    "January 8, 2027",
    "25 g of dry cereal",
  ]
  expect lines_in(tab, ".document tbody tr") == [
    "Iron QC-1 101%, QC-2 98.1% 5.46 3 to 7 Within limits",
    "Calcium QC-1 101%, QC-2 96.4% 142 at least 100 Within limits",
    "Sodium QC-1 99.4%, QC-2 102% 30.004 at most 30 Above maximum",
  ]
  expect tab.is_visible("This sample does not conform to the customer's limits for sodium.")

  show_certificate(tab, "IC-102")
  expect lines_in(tab, ".document .amount") == ["6.03", "106", "< 1.51"]
  expect tab.is_visible("This sample conforms to the customer's limits.")
  expect tab.is_visible("Not valid until it's signed")
}

test "with no complete sample, the screen says what one needs" {
  tab = open_tab("/")
  enter(tab, 1, :iron, "2")
  enter(tab, 13, :sodium, "")
  expect choices(tab).is_empty() and tab.has_text(css(".empty"), "No sample is complete yet.")
}

test "signing numbers each certificate once, and lasts through a reload" {
  tab = open_tab("/")
  show_certificate(tab, "IC-103")
  sign_shown(tab)
  expect lines_in(tab, ".document :is(.serial, .name)") == ["No. 0001", "Ada Okafor"]
  sign_all(tab, 3)
  tab.reload()
  expect choices(tab) == [
    "IC-101 No. 0002 Conforms",
    "IC-102 No. 0003 Conforms",
    "IC-103 No. 0001 Does not conform",
    "IC-108 No. 0004 Conforms",
    "All issued certificates To print together",
  ]
  expect not tab.is_visible("Sign this certificate")

  show_certificate(tab, "All issued certificates")
  expect lines_in(tab, ".document .serial") == ["No. 0002", "No. 0003", "No. 0001", "No. 0004"]
}

test "nothing is signed without a name" {
  tab = open_tab("/")
  open_signing(tab, "Sign all 4")
  tab.type("Your name", "  ")
  tab.press("enter")
  tab.click("Cancel")
  expect choices(tab).all(choice => choice.contains("Not signed"))
}

test "a correction voids the certificate, which keeps its old figures, until a new one replaces it" {
  tab = open_tab("/")
  sign_shown(tab)
  open_screen(tab, :bench)
  enter(tab, 2, :iron, "0.871")
  expect choices(tab).filter(it => it.starts_with("IC-101"))
    == ["IC-101 Not signed Conforms", "IC-101 No. 0001 Void"]
  sign_shown(tab)
  expect lines_in(tab, ".document :is(.serial, .amount)")[..2]
    == ["No. 0002, which replaces No. 0001", "6.52"]
  show_certificate(tab, "No. 0001")
  expect lines_in(tab, ".document :is(.serial, .amount)")[..2]
    == ["No. 0001 is void. It no longer stands for this run.", "5.84"]
}

test "a control that turns out to have failed voids the certificates that rest on it" {
  tab = open_tab("/")
  sign_all(tab, 4)
  open_screen(tab, :bench)
  enter(tab, 5, :iron, "0.5")
  expect tab.is_visible("3 signed certificates are now void.")
  expect choices(tab) == [
    "IC-108 No. 0004 Conforms",
    "IC-101 No. 0001 Void",
    "IC-102 No. 0002 Void",
    "IC-103 No. 0003 Void",
  ]
}

test "a draft that another tab changes while the dialog is open isn't signed" {
  (first, second) = (open_tab("/"), open_tab("/"))
  open_signing(first, "Sign all 4")
  enter(second, 2, :iron, "0.871")
  sign_and_issue(first)
  expect first.is_visible("Issued 3 of 4. The rest changed in another tab, so look at them again.")
  expect choices(second)[0] == "IC-101 Not signed Conforms"
}

test "a printout has the certificate, and none of the page round it" {
  tab = open_tab("/")
  open_screen(tab, :certificates)
  expect tab.is_visible("Print") and tab.is_visible(css("h1"))
  tab.set_printing(true)
  expect tab.is_visible("Certificate of Analysis")
  expect not tab.is_visible("Print") and not tab.is_visible(css("h1"))
}

test "the signer sees each conclusion, and the certificate has the day on which she signed" {
  tab = open_tab("/")
  open_signing(tab, "Sign all 4")
  expect lines_in(tab, "dialog li")
    == ["IC-101 Conforms", "IC-102 Conforms", "IC-103 Does not conform", "IC-108 Conforms"]
  sign_and_issue(tab)
  expect tab.is_visible("Signed on March 1, 2027")  // That's where a test's clock starts.
}

const not_saved = "Nothing was signed, since this browser couldn't save it. If its storage is full, delete an old run. Otherwise reload the page."

fn numbers(tab: BrowserTab) -> List<Text> {
  open_screen(tab, :certificates)
  lines_in(tab, ".choice small")[..4]
}

test "a signature that can't be saved issues nothing, so its number is never on two certificates" {
  tab = open_tab("/")
  sign_shown(tab)
  tab.set_storage_full(true)
  always(() => not tab.is_visible("No. 0002"), () => sign_all(tab, 3))
  expect tab.is_visible(not_saved) and not tab.is_visible("Issued 3 certificates.")
  expect numbers(tab) == ["No. 0001", "Not signed", "Not signed", "Not signed"]

  // It isn't slipped in with a later save, either.
  tab.set_storage_full(false)
  open_screen(tab, :bench)
  enter(tab, 6, :iron, "0.6")
  tab.reload()
  expect numbers(tab) == ["No. 0001", "Not signed", "Not signed", "Not signed"]
  sign_all(tab, 3)
  expect tab.is_visible("Issued 3 certificates.")
  expect numbers(tab) == ["No. 0001", "No. 0002", "No. 0003", "No. 0004"]
}

test "an unsaved entry outlasts a refused signature, and is saved with the next one" {
  tab = open_tab("/")
  tab.set_storage_full(true)
  enter(tab, 2, :iron, "0.871")
  expect tab.is_visible("Your changes couldn't be saved on this device.")
  sign_shown(tab)
  expect lines_in(tab, ".document :is(.serial, .amount)")[..2] == ["Draft", "6.52"]

  tab.set_storage_full(false)
  sign_shown(tab)
  tab.reload()
  open_screen(tab, :certificates)
  expect lines_in(tab, ".document :is(.serial, .amount)")[..2] == ["No. 0001", "6.52"]
}

test "a tab that has fallen behind can't issue a number that another tab has used" {
  (first, second) = (open_tab("/"), open_tab("/"))
  first.set_storage_full(true)
  enter(first, 6, :iron, "0.6")
  first.set_storage_full(false)
  show_certificate(second, "IC-103")
  sign_shown(second)

  sign_shown(first)
  for tab in [first, second] {
    expect numbers(tab) == ["No. 0002", "Not signed", "No. 0001", "Not signed"]
  }
}

test "nor can one that's unable to catch up" {
  (first, second) = (open_tab("/"), open_tab("/"))
  first.set_storage_full(true)
  enter(first, 6, :iron, "0.6")
  first.set_storage_full(false)
  enter(second, 7, :iron, "0.6")
  show_certificate(second, "IC-103")
  sign_shown(second)

  sign_shown(first)
  expect first.is_visible(not_saved) and numbers(first)[0] == "Not signed"
  first.reload()
  sign_shown(first)
  expect numbers(second) == ["No. 0002", "Not signed", "No. 0001", "Not signed"]
}

test "two tabs that sign the same drafts issue each one once" {
  (first, second) = (open_tab("/"), open_tab("/"))
  open_signing(first, "Sign all 4")
  show_certificate(second, "IC-103")
  sign_shown(second)
  sign_and_issue(first)
  for tab in [first, second] {
    expect numbers(tab) == ["No. 0002", "No. 0003", "No. 0001", "No. 0004"]
  }
}

test "the seal says whether a certificate is a draft, issued or void" {
  tab = open_tab("/")
  open_screen(tab, :certificates)
  expect tab.texts(css(".seal")) == ["Draft"]
  sign_shown(tab)
  expect tab.texts(css(".seal")) == ["Issued"]
  open_screen(tab, :bench)
  enter(tab, 2, :iron, "0.871")
  show_certificate(tab, "No. 0001")
  expect tab.texts(css(".seal")) == ["Void"]
}

test "a certificate names each nutrient that's outside its limits, on either side" {
  tab = open_tab("/")
  enter(tab, 4, :iron, "0")
  enter(tab, 4, :calcium, "8")
  show_certificate(tab, "IC-103")
  expect lines_in(tab, ".document tbody td") == [
    "< 0.250", "3 to 7", "Below minimum",
    "99.9", "at least 100", "Below minimum",
    "30.004", "at most 30", "Above maximum",
  ]
  expect tab.is_visible(
    "This sample does not conform to the customer's limits for iron, calcium and sodium."
  )
}

test "numbers go on from the last, even if the saved runs can't be read" {
  tab = open_tab("/")
  sign_all(tab, 4)
  store_notebook(tab, "damaged")
  tab.reload()
  sign_shown(tab)
  expect numbers(tab)[0] == "No. 0005"
}

type Mishap = cut_short | other_version | removed | older_copy

test "whatever becomes of the saved runs, no number that has been issued is issued again" {
  set_time_limit(2m)
  (mishap, is_other_tab) = (each(Mishap.all), each(false, true))
  tab = open_tab("/")
  sign_shown(tab)
  older = stored_notebook(tab)
  sign_all(tab, 3)
  saved = stored_notebook(tab) else panic("signing saves")
  store_notebook(tab, match mishap {
    :cut_short => some(saved.first_bytes(500))
    :other_version => some(saved.replace("\"sheets\"", "\"runs\""))
    :removed => none
    :older_copy => older
  })

  if not is_other_tab { tab.reload() }
  signer = if is_other_tab { open_tab("/") } else { tab }
  show_certificate(signer, "IC-108")
  sign_shown(signer)
  expect lines_in(signer, ".document .serial") == ["No. 0005"]
}

// The example run with its four certificates signed, as it was saved before vials had days.
const saved_before_days: [u8] = embed "golden/signed_before_days.json"

fn open_old_save() -> BrowserTab {
  tab = open_tab("/")
  store_notebook(tab, saved_before_days.utf8_lossy())
  tab.reload()
  tab
}

test "a run that an earlier version saved opens with its certificates in force" {
  tab = open_old_save()
  expect numbers(tab) == ["No. 0001", "No. 0002", "No. 0003", "No. 0004"]
  show_certificate(tab, "All issued certificates")
  expect tab.texts(css(".seal")) == List.filled(4, Text("Issued"))
  expect tab.count(css(".document dd", text: "January 8, 2027")) == 4
  expect day_changes(tab).is_empty()
}

fn calcium_of(tab: BrowserTab, code: Str) -> Text {
  show_certificate(tab, code)
  lines_in(tab, ".document tbody tr")[1]
}

test "a rerun that failed still counts once the first measurement turns out valid too" {
  tab = open_tab("/")
  read_reruns(tab, "2027-03-01", calcium: "10.1 17 12.4 13.3 14.6 9.9")
  enter(tab, 8, :calcium, "9.62")
  expect calcium_of(tab, "IC-104") == "Calcium QC-6 101%, QC-7 99.0% 169 90 to 160 Above maximum"
  expect calcium_of(tab, "IC-105") == "Calcium QC-2 96.4%, QC-3 96.2% 110 90 to 160 Within limits"
  expect choices(tab)[3..5] == ["IC-104 Not signed Does not conform", "IC-105 Not signed Conforms"]

  open_screen(tab, :bench)
  enter(tab, 6, :calcium, "8")
  expect calcium_of(tab, "IC-104") == "Calcium QC-2 96.4%, QC-3 96.2% 79.7 90 to 160 Below minimum"
}

// The number of a sample's current certificate, and its days.
fn measured_on(tab: BrowserTab, code: Str) -> Text {
  position = choices(tab).find_where(it => it.starts_with(code)) else return "none"
  tab.click(css(".certificates li:nth-child({position + 1}) .choice"))
  "{lines_in(tab, ".document .serial")[0]}: {lines_in(tab, ".document dd")[4]}"
}

fn void_codes(tab: BrowserTab) -> List<Text> {
  choices(tab).filter(it => it.ends_with("Void")).map(it => it.cut(' ').0)
}

test "a certificate gives the days of its own results" {
  tab = open_tab("/")
  sign_all(tab, 4)
  read_reruns(tab, "2027-01-11")
  expect measured_on(tab, "IC-104") == "Draft: January 8, 2027 and January 11, 2027"
  expect lines_in(tab, ".document .amount")[1] == "128"
  expect ["IC-101", "IC-102", "IC-103", "IC-108"].map(code => measured_on(tab, code))
    == [1, 2, 3, 4].map(number => "No. 000{number}: January 8, 2027")

  pick(tab, "Change the name or date…")
  tab.type("Measured on", "2027-01-07")
  tab.click("Save")
  expect void_codes(tab) == ["IC-101", "IC-102", "IC-103", "IC-108"]
  expect measured_on(tab, "IC-104") == "Draft: January 7, 2027 and January 11, 2027"
}

test "correcting the reruns' day voids their certificates, until one Undo" {
  tab = open_tab("/")
  read_reruns(tab, "2027-01-11")
  sign_all(tab, 8)
  correct_day(tab, 14, "2027-01-12")
  expect day_changes(tab) == ["14", "Jan 12, 2027"]
  codes: List<Text> = ["IC-104", "IC-105", "IC-106", "IC-107"]
  expect void_codes(tab) == codes
  for code in codes {
    expect measured_on(tab, code) == "Draft: January 8, 2027 and January 12, 2027"
  }

  tab.click("Undo")
  expect void_codes(tab).is_empty()
  expect codes.map(code => measured_on(tab, code))
    == [4, 5, 6, 7].map(number => "No. 000{number}: January 8, 2027 and January 11, 2027")
}

const too_soon = "This certificate can't be signed yet, since it gives a day after today, March 1, 2027. If that's a slip, correct the run's date or the vial's day."

test "a certificate with a day after today can't be signed, and signing all leaves it out" {
  tab = open_tab("/")
  read_reruns(tab, "2027-03-02")
  open_screen(tab, :certificates)
  for number in 104..=107 {
    show_certificate(tab, "IC-{number}")
    expect tab.is_disabled("Sign this certificate") and tab.is_visible(too_soon)
  }

  sign_all(tab, 4)
  expect tab.is_visible("Issued 4 certificates.")
  expect lines_in(tab, ".choice small")[..8]
    == ["No. 0001", "No. 0002", "No. 0003"]
      + List.filled(4, Text("Can't be signed yet"))
      + ["No. 0004"]

  correct_day(tab, 14, "2027-03-01")
  sign_all(tab, 4)
  expect measured_on(tab, "IC-107") == "No. 0008: January 8, 2027 and March 1, 2027"
}

test "a run that's dated tomorrow can be signed once tomorrow comes" {
  tab = open_tab("/")
  correct_day(tab, 1, "2027-03-02")
  open_screen(tab, :certificates)
  expect tab.is_visible(too_soon) and not tab.is_visible("Sign all 4")
  wait(24h)
  expect not tab.is_visible(too_soon)
  sign_all(tab, 4)
  expect tab.is_visible("Signed on March 2, 2027")
}

fn rename(tab: BrowserTab, vial: Int, code: Str) {
  open_screen(tab, :bench)
  enter(tab, vial, :name, code)
}

test "a certificate under a corrected code names the one that it replaces, which stays void" {
  tab = open_tab("/")
  sign_all(tab, 4)
  rename(tab, 2, "IC-191")
  sign_shown(tab)
  expect lines_in(tab, ".document .serial") == ["No. 0005, which replaces No. 0001"]

  rename(tab, 2, "IC-101")
  expect choices(tab).filter(it => it.starts_with("IC-101") or it.starts_with("IC-191"))
    == ["IC-101 Not signed Conforms", "IC-101 No. 0001 Void", "IC-191 No. 0005 Void"]
  sign_shown(tab)
  expect lines_in(tab, ".document .serial") == ["No. 0006, which replaces No. 0001 and No. 0005"]
}

test "when two codes are swapped, each new certificate replaces both old ones" {
  tab = open_tab("/")
  sign_all(tab, 4)
  for (vial, code) in [(2, "IC-000"), (3, "IC-101"), (2, "IC-102")] { rename(tab, vial, code) }
  sign_all(tab, 2)
  tab.reload()
  expect void_codes(tab) == ["IC-102", "IC-101"]
  show_certificate(tab, "All issued certificates")
  expect lines_in(tab, ".document .serial") == [
    "No. 0005, which replaces No. 0001 and No. 0002",
    "No. 0006, which replaces No. 0001 and No. 0002",
    "No. 0003",
    "No. 0004",
  ]
}

test "a certificate that an earlier version saved is replaced by its code, and keeps what it named" {
  tab = open_old_save()
  enter(tab, 2, :iron, "0.871")
  sign_shown(tab)
  tab.reload()
  expect measured_on(tab, "IC-101") == "No. 0005, which replaces No. 0001: January 8, 2027"
  expect void_codes(tab) == ["IC-101"]

  renumbered = saved_before_days.utf8_lossy().replace(`"number":1,`, `"number":9,"replaces":8,`)
  store_notebook(tab, renumbered)
  expect measured_on(tab, "IC-101") == "No. 0009, which replaces No. 0008: January 8, 2027"
}

// The same, as it was saved before runs had a record of corrections.
const saved_before_record: [u8] = embed "golden/signed_before_record.json"

test "a run that was saved with no record opens with its certificates in force" {
  tab = open_tab("/")
  store_notebook(tab, saved_before_record.utf8_lossy())
  tab.reload()
  expect numbers(tab) == ["No. 0001", "No. 0002", "No. 0003", "No. 0004"]
  show_certificate(tab, "All issued certificates")
  expect tab.texts(css(".seal")) == List.filled(4, Text("Issued"))
  expect recorded(tab).is_empty() and tab.is_visible("Nothing in this run has been corrected.")
}

// IC-103's sodium was retyped and explained before signing, when readings had four decimal places.
const saved_before_six_places: [u8] = embed "golden/signed_before_six_places.json"

test "a run that was saved with shorter readings keeps its results, certificates and record" {
  tab = open_tab("/")
  store_notebook(tab, saved_before_six_places.utf8_lossy())
  tab.reload()
  expect numbers(tab) == ["No. 0001", "No. 0002", "No. 0003", "No. 0004"]
  show_certificate(tab, "All issued certificates")
  expect tab.texts(css(".seal")) == List.filled(4, Text("Issued"))
  expect lines_in(tab, ".document .amount").join(" ")
    == "5.84 102 3.08 6.03 106 < 1.51 5.46 142 28.7 6.32 127 8.68"
  expect recorded(tab) == [
    "Correction 1",
    "Vial 4, IC-103: Sodium (mg/L) from 2.4018 to 2.3",
    "Cleared: IC-103's sodium was 30.004 mg, outside its limits.",
  ]
  expect lines_in(tab, ".corrections .explanation") == ["“Misread the printout” Ada, Mar 1, 2027"]
}

// All four were signed with IC-103's sodium as -2.4018, when that counted as a less-than.
const saved_on_far_negative: [u8] = embed "golden/signed_on_far_negative.json"

test "a saved certificate that rests on a far negative reading is void, and the others stand" {
  tab = open_tab("/")
  store_notebook(tab, saved_on_far_negative.utf8_lossy())
  tab.reload()
  expect numbers(tab) == ["No. 0001", "No. 0002", "No. 0004", "No. 0003"]
  expect lines_in(tab, ".choice").filter(it => it.contains("Void")) == ["IC-103 No. 0003 Void"]
  show_certificate(tab, "All issued certificates")
  expect tab.texts(css(".seal")) == List.filled(3, Text("Issued"))
}
