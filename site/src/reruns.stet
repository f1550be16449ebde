// The rerun list: every result that can't be reported yet, and how to measure it again.
import ./certificate
import ./measurement
import ./nutrients { Nutrient }
import ./quantities { Dilution, Factor, Reading }
import ./results { Attempt }
import ./run { Method, Portion, Run, Sample }

// `attempt` is none if no vial holds the sample.
pub data Item { sample: Sample, nutrient: Nutrient, attempt: Attempt? }

fn is_settled(attempt: Attempt?) -> Bool { attempt?.outcome is some(:settled(_)) }

pub fn outstanding(run: Run, sample: Sample) -> List<Item> {
  // No sample falls between the two: it has a certificate or is on the list, and never both.
  claim result.is_empty() == (certificate.for_sample(run, sample) is not none)

  var items = List<Item>()
  add_if_unsettled(edit items, run, sample, :iron)
  add_if_unsettled(edit items, run, sample, :calcium)
  add_if_unsettled(edit items, run, sample, :sodium)
  items
}

fn add_if_unsettled(edit items: List<Item>, run: Run, sample: Sample, nutrient: Nutrient) {
  attempt = results.deciding_attempt(run, sample.id, nutrient)
  if not is_settled(attempt) { items.push(Item { sample, nutrient, attempt }) }
}

pub fn all(run: Run) -> List<Item> { run.samples.flat_map(sample => outstanding(run, sample)) }

// `weigh_again` is for a solution that no dilution can bring into range.
pub type Remedy = repeat | dilute(Dilution) | weigh_again

// Returns none for an item that's only waiting for an entry. The remedy goes by the reading, and
// not by the fault, so a vial that was both over range and beside a failed control is rerun only
// once.
pub fn remedy(run: Run, item: Item) -> Remedy? {
  attempt = try item.attempt
  if attempt.outcome is not :ruled_out(_) { return none }

  portion = portion_at(run, attempt.position)
  product = try run.product_of(item.sample.id)
  method = run.methods.of(item.nutrient)
  reading = run.vials[attempt.position].readings.of(item.nutrient) else return :repeat
  preparation = measurement.preparation_of(portion, product.serving) else return :repeat
  match measurement.measure(reading, preparation, method, product.limits.of(item.nutrient)) {
    :judged(_, _) => :repeat
    :over_range => dilute_into_range(reading, preparation.dilution, method)
    :too_dilute(_) => if preparation.dilution > 1 { :dilute(1) } else { :weigh_again }
  }
}

// A reading that's over range tends to be too low, so this leaves a fifth of the range to spare.
fn dilute_into_range(reading: Reading, dilution: Dilution, method: Method) -> Remedy {
  for factor in [2, 5, 10, 20, 50, 100, 200, 500, 1000] {
    if reading * 5 <= method.highest * (4 * factor) {
      return :dilute(Dilution.of(Factor.units(dilution.units * factor)) else break)
    }
  }

  :weigh_again
}

fn portion_at(run: Run, position: Size) -> Portion {
  :portion(portion) = run.vials[position].contents else panic("an attempt is made on a portion")
  portion
}

// The vials to prepare. A sample's nutrients share one where they need the same solution.
pub fn portions(run: Run) -> List<Portion> {
  var planned = List<Portion>()
  for item in all(run) {
    some(attempt) = item.attempt else continue
    needed = remade(run, attempt.position, remedy(run, item) else continue)
    if not planned.any(it => is_same_solution(it, needed)) { planned.push(needed) }
    for edit portion in planned {
      if is_same_solution(portion, needed) { portion.wants.of(item.nutrient) = true }
    }
  }

  planned
}

fn remade(run: Run, position: Size, how: Remedy) -> Portion {
  portion = portion_at(run, position)
  drawn_from = portion.drawn_from else run.vials[position].id
  again = Portion { ..portion, drawn_from, wants: nutrients.for_each(_ => false) }
  match how {
    :repeat => again
    :dilute(dilution) => Portion { ..again, dilution }
    :weigh_again => Portion {
      ..again,
      weight: none,
      volume: none,
      dilution: none,
      drawn_from: none,
    }
  }
}

fn is_same_solution(a: Portion, b: Portion) -> Bool {
  (a.sample_id, a.drawn_from, a.dilution) == (b.sample_id, b.drawn_from, b.dilution)
}
