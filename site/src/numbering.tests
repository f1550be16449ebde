// The numbers that certificates get, and those of the ones that they replace.
import test_tabs { BrowserTab, css, open_tab }
import ./steps {
  certificate_list, enter, first_numbers, lines_in, open_screen, open_signing, show_certificate,
  sign_all, sign_and_issue, sign_shown, store_notebook, stored_notebook, void_codes,
}

with test_tabs

test "signing numbers each certificate once, and lasts through a reload" {
  tab = open_tab("/")
  show_certificate(tab, "IC-103")
  sign_shown(tab)
  expect lines_in(tab, ".document :is(.serial, .name)") == ["No. 0001", "Ada Okafor"]
  sign_all(tab, 3)
  tab.reload()
  expect certificate_list(tab) == [
    "IC-101 No. 0002 Conforms",
    "IC-102 No. 0003 Conforms",
    "IC-103 No. 0001 Does not conform",
    "IC-108 No. 0004 Conforms",
    "All issued certificates To print together",
  ]
  expect not tab.is_visible("Sign this certificate")

  show_certificate(tab, "All issued certificates")
  expect lines_in(tab, ".document .serial") == ["No. 0002", "No. 0003", "No. 0001", "No. 0004"]
}

test "two tabs that sign the same drafts issue each one once" {
  (first, second) = (open_tab("/"), open_tab("/"))
  open_signing(first, "Sign all 4")
  show_certificate(second, "IC-103")
  sign_shown(second)
  sign_and_issue(first)
  for tab in [first, second] {
    expect first_numbers(tab) == ["No. 0002", "No. 0003", "No. 0001", "No. 0004"]
  }
}

test "numbers go on from the last, even if the saved runs can't be read" {
  tab = open_tab("/")
  sign_all(tab, 4)
  store_notebook(tab, "damaged")
  tab.reload()
  sign_shown(tab)
  expect first_numbers(tab)[0] == "No. 0005"
}

type Mishap = cut_short | other_version | removed | older_copy

test "whatever becomes of the saved runs, no number that has been issued is issued again" {
  set_time_limit(2m)
  (mishap, is_other_tab) = (each(Mishap.all), each(false, true))
  tab = open_tab("/")
  sign_shown(tab)
  older = stored_notebook(tab)
  sign_all(tab, 3)
  saved = stored_notebook(tab) else panic("signing saves")
  store_notebook(tab, match mishap {
    :cut_short => some(saved.first_bytes(500))
    :other_version => some(saved.replace("\"sheets\"", "\"runs\""))
    :removed => none
    :older_copy => older
  })

  if not is_other_tab { tab.reload() }
  signer = if is_other_tab { open_tab("/") } else { tab }
  show_certificate(signer, "IC-108")
  sign_shown(signer)
  expect lines_in(signer, ".document .serial") == ["No. 0005"]
}

fn rename(tab: BrowserTab, vial: Int, code: Str) {
  open_screen(tab, :bench)
  enter(tab, vial, :name, code)
}

test "a certificate under a corrected code names the one that it replaces, which stays void" {
  tab = open_tab("/")
  sign_all(tab, 4)
  rename(tab, 2, "IC-191")
  sign_shown(tab)
  expect lines_in(tab, ".document .serial") == ["No. 0005, which replaces No. 0001"]

  rename(tab, 2, "IC-101")
  expect certificate_list(tab).filter(it => it.starts_with("IC-101") or it.starts_with("IC-191"))
    == ["IC-101 Not signed Conforms", "IC-101 No. 0001 Void", "IC-191 No. 0005 Void"]
  sign_shown(tab)
  expect lines_in(tab, ".document .serial") == ["No. 0006, which replaces No. 0001 and No. 0005"]
}

test "when two codes are swapped, each new certificate replaces both old ones" {
  tab = open_tab("/")
  sign_all(tab, 4)
  for (vial, code) in [(2, "IC-000"), (3, "IC-101"), (2, "IC-102")] { rename(tab, vial, code) }
  sign_all(tab, 2)
  tab.reload()
  expect void_codes(tab) == ["IC-102", "IC-101"]
  show_certificate(tab, "All issued certificates")
  expect lines_in(tab, ".document .serial") == [
    "No. 0005, which replaces No. 0001 and No. 0002",
    "No. 0006, which replaces No. 0001 and No. 0002",
    "No. 0003",
    "No. 0004",
  ]
}
