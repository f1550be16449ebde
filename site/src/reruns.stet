// The rerun list: every result that can't be reported yet, and how to measure it again.
import ./certificate
import ./measurement
import ./nutrients { Nutrient }
import ./quantities { Dilution, Factor, Reading, as_reading }
import ./results { Attempt }
import ./run { Method, Portion, Run, Sample }

// `attempt` is none if no vial holds the sample.
pub data Item { sample: Sample, nutrient: Nutrient, attempt: Attempt? }

fn is_settled(attempt: Attempt?) -> Bool { attempt?.outcome is some(:settled(_)) }

spec fn item_for(run: Run, sample: Sample, nutrient: Nutrient) -> Item {
  Item { sample, nutrient, attempt: results.deciding_attempt(run, sample.id, nutrient) }
}

pub fn outstanding(run: Run, sample: Sample) -> List<Item> {
  // No sample falls between the two: it has a certificate or is on the list, and never both.
  claim result.is_empty() == (certificate.for_sample(run, sample) is not none)

  // Each nutrient that can't be reported is there once, with the attempt that speaks for it.
  claim every nutrient: Nutrient {
    result.count(item => item.nutrient == nutrient)
      == if certificate.is_settled(run, sample.id, nutrient) { 0 } else { 1 }
  }

  claim every item in result { item == item_for(run, sample, item.nutrient) }

  var items = List<Item>()
  add_if_unsettled(edit items, run, sample, :iron)
  add_if_unsettled(edit items, run, sample, :calcium)
  add_if_unsettled(edit items, run, sample, :sodium)
  items
}

fn add_if_unsettled(edit items: List<Item>, run: Run, sample: Sample, nutrient: Nutrient) {
  attempt = results.deciding_attempt(run, sample.id, nutrient)
  if not is_settled(attempt) { items.push(Item { sample, nutrient, attempt }) }
}

pub fn all(run: Run) -> List<Item> {
  claim every sample in run.samples {
    every nutrient: Nutrient {
      certificate.is_settled(run, sample.id, nutrient)
        or result.has(item_for(run, sample, nutrient))
    }
  }

  claim every item in result {
    run.samples.has(item.sample)
      and item == item_for(run, item.sample, item.nutrient)
      and not certificate.is_settled(run, item.sample.id, item.nutrient)
  }

  run.samples.flat_map(sample => outstanding(run, sample))
}

// `weigh_again` is for a solution that no dilution can bring into range, and `replace_vial` for a
// nutrient whose vial has been removed.
pub type Remedy = repeat | dilute(Dilution) | weigh_again | replace_vial

// Returns none for an item that's only waiting for an entry. The remedy goes by the reading, and
// not by the fault, so a vial that was both over range and beside a failed control is rerun only
// once.
pub fn remedy(run: Run, item: Item) -> Remedy? {
  claim (result is not none)
    == (item.attempt is none
      or (item.attempt?.outcome is some(:ruled_out(_))
        and run.product_of(item.sample.id) is not none))

  attempt = item.attempt else return :replace_vial
  if attempt.outcome is not :ruled_out(_) { return none }

  portion = portion_at(run, attempt.position)
  product = try run.product_of(item.sample.id)
  method = run.methods.of(item.nutrient)
  reading = run.vials[attempt.position].readings.of(item.nutrient) else return :repeat
  preparation = measurement.preparation_of(portion, product.serving) else return :repeat
  match measurement.measure(reading, preparation, method, product.limits.of(item.nutrient)) {
    :judged(_, _) | :far_negative => :repeat
    :over_range => dilute_into_range(reading, preparation.dilution, method)
    :too_dilute(_) => if preparation.dilution > 1 { :dilute(1) } else { :weigh_again }
  }
}

// A reading that's over range tends to be too low, so this leaves a fifth of the range to spare.
fn dilute_into_range(reading: Reading, dilution: Dilution, method: Method) -> Remedy {
  claim result != :repeat
  claim if result is :dilute(weaker) {
    weaker > dilution
      and reading.units * dilution.units * 5 <= as_reading(method.highest).units * weaker.units * 4
  }

  for factor in [2, 5, 10, 20, 50, 100, 200, 500, 1000] {
    if reading * 5 <= as_reading(method.highest) * (4 * factor) {
      return :dilute(Dilution.of(Factor.units(dilution.units * factor)) else break)
    }
  }

  :weigh_again
}

fn portion_at(run: Run, position: Size) -> Portion {
  :portion(portion) = run.vials[position].contents else panic("an attempt is made on a portion")
  portion
}

// Every vial that the sample has for this nutrient is ruled out, or it has none.
spec fn needs_vial(run: Run, sample_id: Int, nutrient: Nutrient) -> Bool {
  results.deciding_attempt(run, sample_id, nutrient)?.outcome is none | some(:ruled_out(_))
}

spec fn is_planned(planned: [Portion], sample_id: Int, nutrient: Nutrient) -> Bool {
  any portion in planned {
    portion.sample_id == sample_id and portion.wants.of(nutrient)
  }
}

spec fn is_waiting(run: Run, sample_id: Int, nutrient: Nutrient) -> Bool {
  results.deciding_attempt(run, sample_id, nutrient)?.outcome is some(:waiting(_))
}

// The vials to prepare. A sample's nutrients share one where they need the same solution.
pub fn portions(run: Run) -> List<Portion> {
  // Each result that's ruled out or has no vial gets one, and no other result is measured again.
  claim every sample in run.samples {
    every nutrient: Nutrient {
      if needs_vial(run, sample.id, nutrient) { is_planned(result, sample.id, nutrient) }
    }
  }

  claim every portion in result {
    every nutrient: Nutrient {
      if portion.wants.of(nutrient) { needs_vial(run, portion.sample_id, nutrient) }
    }
  }

  // No result is stuck. It's reported, or waits for an entry on the bench sheet, or gets a vial.
  claim every sample in run.samples {
    every nutrient: Nutrient {
      certificate.is_settled(run, sample.id, nutrient)
        or is_waiting(run, sample.id, nutrient)
        or is_planned(result, sample.id, nutrient)
    }
  }

  var planned = List<Portion>()
  items = all(run)
  for done, item in items {
    invariant every it in items[..done] {
      if needs_vial(run, it.sample.id, it.nutrient) {
        is_planned(planned, it.sample.id, it.nutrient)
      }
    }

    needed = remade(run, item, remedy(run, item) else continue)
    plan(edit planned, needed, item.nutrient)
  }

  planned
}

fn plan(edit planned: List<Portion>, needed: Portion, nutrient: Nutrient) {
  claim is_planned(planned, needed.sample_id, nutrient)
  claim every sample_id: Int {
    every other: Nutrient {
      if is_planned(old planned, sample_id, other) { is_planned(planned, sample_id, other) }
    }
  }

  position = planned.find_where(it => is_same_solution(it, needed)) else planned.size
  if position == planned.size { planned.push(needed) }
  planned[position].wants.of(nutrient) = true
}

fn remade(run: Run, item: Item, how: Remedy) -> Portion {
  blank = Portion {
    sample_id: item.sample.id,
    weight: none,
    volume: none,
    dilution: none,
    wants: nutrients.for_each(_ => false),
  }

  attempt = item.attempt else return blank
  source = portion_at(run, attempt.position)
  drawn_from = run.vials[attempt.position].id
  again = Portion { ..blank, weight: source.weight, volume: source.volume, drawn_from }
  match how {
    :repeat => Portion { ..again, dilution: source.dilution, keeps_dilution: true }
    :dilute(dilution) => Portion { ..again, dilution }
    :weigh_again | :replace_vial => blank
  }
}

fn is_same_solution(a: Portion, b: Portion) -> Bool {
  (a.sample_id, a.drawn_from, a.dilution) == (b.sample_id, b.drawn_from, b.dilution)
}
