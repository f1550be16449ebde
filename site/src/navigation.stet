// Which screen is showing.
pub table Screen | label: Str {
  bench          | "Bench sheet"
  results        | "Results"
  reruns         | "Reruns"
  corrections    | "Corrections"
  certificates   | "Certificates"
  setup          | "Limits"
}

pub var screen = Screen.bench

// The vial that the bench sheet should open on.
pub var sought: Int? = none

// The correction that the Corrections screen has yet to open on.
pub var sought_correction: Int? = none

pub fn show(next: Screen) { (@screen, @sought) = (next, none) }

pub fn show_vial(vial_id: Int) { (@screen, @sought) = (:bench, vial_id) }

pub fn show_correction(number: Int) {
  show(:corrections)
  @sought_correction = number
}

pub fn take_sought_correction() -> Int? { @sought_correction.take() }
