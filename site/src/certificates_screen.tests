import test_tabs { BrowserTab, css, open_tab, wait }
import ./steps {
  certificate_list, correct_day, day_changes, enter, lines_in, measured_on, open_screen,
  open_signing, pick, read_reruns, show_certificate, sign_all, sign_and_issue, sign_shown,
  void_codes,
}

with test_tabs

test "only the complete samples have certificates" {
  expect certificate_list(open_tab("/")) == [
    "IC-101 Not signed Conforms",
    "IC-102 Not signed Conforms",
    "IC-103 Not signed Does not conform",
    "IC-108 Not signed Conforms",
  ]
}

test "a certificate gives its results, its controls and its conclusion" {
  tab = open_tab("/")
  show_certificate(tab, "IC-103")
  expect lines_in(tab, ".document dd") == [
    "IC-103",
    "Multigrain",
    "Little Acorn",
    "Example: infant cereals",
    "January 8, 2027",
    "25 g of dry cereal",
  ]
  expect lines_in(tab, ".document tbody tr") == [
    "Iron QC-1 101%, QC-2 98.1% 5.46 3 to 7 Within limits",
    "Calcium QC-1 101%, QC-2 96.4% 142 at least 100 Within limits",
    "Sodium QC-1 99.4%, QC-2 102% 30.004 at most 30 Above maximum",
  ]
  expect tab.is_visible("This sample does not conform to the customer's limits for sodium.")

  show_certificate(tab, "IC-102")
  expect lines_in(tab, ".document .amount") == ["6.03", "106", "< 1.51"]
  expect tab.is_visible("This sample conforms to the customer's limits.")
  expect tab.is_visible("Not valid until it's signed")
}

test "with no complete sample, the screen says what one needs" {
  tab = open_tab("/")
  enter(tab, 1, :iron, "2")
  enter(tab, 13, :sodium, "")
  expect certificate_list(tab).is_empty()
    and tab.has_text(css(".empty"), "No sample is complete yet.")
}

test "nothing is signed without a name" {
  tab = open_tab("/")
  open_signing(tab, "Sign all 4")
  tab.type("Your name", "  ")
  tab.press("enter")
  tab.click("Cancel")
  expect certificate_list(tab).all(choice => choice.contains("Not signed"))
}

test "a correction voids the certificate, which keeps its old figures, until a new one replaces it" {
  tab = open_tab("/")
  sign_shown(tab)
  open_screen(tab, :bench)
  enter(tab, 2, :iron, "0.871")
  expect certificate_list(tab).filter(it => it.starts_with("IC-101"))
    == ["IC-101 Not signed Conforms", "IC-101 No. 0001 Void"]
  sign_shown(tab)
  expect lines_in(tab, ".document :is(.serial, .amount)")[..2]
    == ["No. 0002, which replaces No. 0001", "6.52"]
  show_certificate(tab, "No. 0001")
  expect lines_in(tab, ".document :is(.serial, .amount)")[..2]
    == ["No. 0001 is void. It no longer stands for this run.", "5.84"]
}

test "a control that turns out to have failed voids the certificates that rest on it" {
  tab = open_tab("/")
  sign_all(tab, 4)
  open_screen(tab, :bench)
  enter(tab, 5, :iron, "0.5")
  expect tab.is_visible("3 signed certificates are now void.")
  expect certificate_list(tab) == [
    "IC-108 No. 0004 Conforms",
    "IC-101 No. 0001 Void",
    "IC-102 No. 0002 Void",
    "IC-103 No. 0003 Void",
  ]
}

test "a draft that another tab changes while the dialog is open isn't signed" {
  (first, second) = (open_tab("/"), open_tab("/"))
  open_signing(first, "Sign all 4")
  enter(second, 2, :iron, "0.871")
  sign_and_issue(first)
  expect first.is_visible("Issued 3 of 4. The rest changed in another tab, so look at them again.")
  expect certificate_list(second)[0] == "IC-101 Not signed Conforms"
}

test "a printout has the certificate, and none of the page round it" {
  tab = open_tab("/")
  open_screen(tab, :certificates)
  expect tab.is_visible("Print") and tab.is_visible(css("h1"))
  tab.set_printing(true)
  expect tab.is_visible("Certificate of Analysis")
  expect not tab.is_visible("Print") and not tab.is_visible(css("h1"))
}

test "the signer sees each conclusion, and the certificate has the day on which she signed" {
  tab = open_tab("/")
  open_signing(tab, "Sign all 4")
  expect lines_in(tab, "dialog li")
    == ["IC-101 Conforms", "IC-102 Conforms", "IC-103 Does not conform", "IC-108 Conforms"]
  sign_and_issue(tab)
  expect tab.is_visible("Signed on March 1, 2027")  // That's where a test's clock starts.
}

test "the seal says whether a certificate is a draft, issued or void" {
  tab = open_tab("/")
  open_screen(tab, :certificates)
  expect tab.texts(css(".seal")) == ["Draft"]
  sign_shown(tab)
  expect tab.texts(css(".seal")) == ["Issued"]
  open_screen(tab, :bench)
  enter(tab, 2, :iron, "0.871")
  show_certificate(tab, "No. 0001")
  expect tab.texts(css(".seal")) == ["Void"]
}

test "a certificate names each nutrient that's outside its limits, on either side" {
  tab = open_tab("/")
  enter(tab, 4, :iron, "0")
  enter(tab, 4, :calcium, "8")
  show_certificate(tab, "IC-103")
  expect lines_in(tab, ".document tbody td") == [
    "< 0.250", "3 to 7", "Below minimum",
    "99.9", "at least 100", "Below minimum",
    "30.004", "at most 30", "Above maximum",
  ]
  expect tab.is_visible(
    "This sample does not conform to the customer's limits for iron, calcium and sodium."
  )
}

fn calcium_of(tab: BrowserTab, code: Str) -> Text {
  show_certificate(tab, code)
  lines_in(tab, ".document tbody tr")[1]
}

test "a rerun that failed still counts once the first measurement turns out valid too" {
  tab = open_tab("/")
  read_reruns(tab, "2027-03-01", calcium: "10.1 17 12.4 13.3 14.6 9.9")
  enter(tab, 8, :calcium, "9.62")
  expect calcium_of(tab, "IC-104") == "Calcium QC-6 101%, QC-7 99.0% 169 90 to 160 Above maximum"
  expect calcium_of(tab, "IC-105") == "Calcium QC-2 96.4%, QC-3 96.2% 110 90 to 160 Within limits"
  expect certificate_list(tab)[3..5]
    == ["IC-104 Not signed Does not conform", "IC-105 Not signed Conforms"]

  open_screen(tab, :bench)
  enter(tab, 6, :calcium, "8")
  expect calcium_of(tab, "IC-104") == "Calcium QC-2 96.4%, QC-3 96.2% 79.7 90 to 160 Below minimum"
}

test "a certificate gives the days of its own results" {
  tab = open_tab("/")
  sign_all(tab, 4)
  read_reruns(tab, "2027-01-11")
  expect measured_on(tab, "IC-104") == "Draft: January 8, 2027 and January 11, 2027"
  expect lines_in(tab, ".document .amount")[1] == "128"
  expect ["IC-101", "IC-102", "IC-103", "IC-108"].map(code => measured_on(tab, code))
    == [1, 2, 3, 4].map(number => "No. 000{number}: January 8, 2027")

  pick(tab, "Change the name or date…")
  tab.type("Measured on", "2027-01-07")
  tab.click("Save")
  expect void_codes(tab) == ["IC-101", "IC-102", "IC-103", "IC-108"]
  expect measured_on(tab, "IC-104") == "Draft: January 7, 2027 and January 11, 2027"
}

test "correcting the reruns' day voids their certificates, until one Undo" {
  tab = open_tab("/")
  read_reruns(tab, "2027-01-11")
  sign_all(tab, 8)
  correct_day(tab, 14, "2027-01-12")
  expect day_changes(tab) == ["14", "Jan 12, 2027"]
  codes: List<Text> = ["IC-104", "IC-105", "IC-106", "IC-107"]
  expect void_codes(tab) == codes
  for code in codes {
    expect measured_on(tab, code) == "Draft: January 8, 2027 and January 12, 2027"
  }

  tab.click("Undo")
  expect void_codes(tab).is_empty()
  expect codes.map(code => measured_on(tab, code))
    == [4, 5, 6, 7].map(number => "No. 000{number}: January 8, 2027 and January 11, 2027")
}

const too_soon = "This certificate can't be signed yet, since it gives a day after today, March 1, 2027. If that's a slip, correct the run's date or the vial's day."

test "a certificate with a day after today can't be signed, and signing all leaves it out" {
  tab = open_tab("/")
  read_reruns(tab, "2027-03-02")
  open_screen(tab, :certificates)
  for number in 104..=107 {
    show_certificate(tab, "IC-{number}")
    expect tab.is_disabled("Sign this certificate") and tab.is_visible(too_soon)
  }

  sign_all(tab, 4)
  expect tab.is_visible("Issued 4 certificates.")
  expect lines_in(tab, ".choice small")[..8]
    == ["No. 0001", "No. 0002", "No. 0003"]
      + List.filled(4, Text("Can't be signed yet"))
      + ["No. 0004"]

  correct_day(tab, 14, "2027-03-01")
  sign_all(tab, 4)
  expect measured_on(tab, "IC-107") == "No. 0008: January 8, 2027 and March 1, 2027"
}

test "a run that's dated tomorrow can be signed once tomorrow comes" {
  tab = open_tab("/")
  correct_day(tab, 1, "2027-03-02")
  open_screen(tab, :certificates)
  expect tab.is_visible(too_soon) and not tab.is_visible("Sign all 4")
  wait(24h)
  expect not tab.is_visible(too_soon)
  sign_all(tab, 4)
  expect tab.is_visible("Signed on March 2, 2027")
}
