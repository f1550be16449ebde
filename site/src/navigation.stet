// Which screen is showing.
pub table Screen | label: Str {
  bench          | "Bench sheet"
  results        | "Results"
  reruns         | "Reruns"
  corrections | "Corrections"
  certificates   | "Certificates"
  setup          | "Limits"
}

pub var screen = Screen.bench

// The vial that the bench sheet should open on.
pub var sought: Int? = none

pub fn show(next: Screen) { (@screen, @sought) = (next, none) }

pub fn show_vial(vial_id: Int) { (@screen, @sought) = (:bench, vial_id) }
