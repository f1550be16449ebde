// What a certificate says. It holds copies of its facts, so a signed one never changes.
import json { Json }
import time
import ./controls
import ./figure { Figure }
import ./limits { Limits, Side }
import ./measurement { Amount }
import ./nutrients { Nutrient, PerNutrient }
import ./quantities { Serving }
import ./results
import ./run { Run, Sample }

pub data ControlNote { name: Text, recovery: Figure }

pub data Line {
  amount: Amount,
  side: Side,
  limits: Limits,
  before: ControlNote,
  after: ControlNote,
}

// `days` are those on which its three results were read.
pub data Certificate {
  sample_code: Text,
  product: Text,
  customer: Text,
  serving: Serving,
  run_name: Text,
  days: List<time.Date>,
  lines: PerNutrient<Line>,
}

pub Certificate is Json {
  version = 2
  fn upgrade(take old: CertificateV1) -> Certificate {
    Certificate {
      sample_code: old.sample_code,
      product: old.product,
      customer: old.customer,
      serving: old.serving,
      run_name: old.run_name,
      days: [old.run_date],
      lines: old.lines,
    }
  }
}

// A certificate as it was saved before vials had days.
data CertificateV1 {
  sample_code: Text,
  product: Text,
  customer: Text,
  serving: Serving,
  run_name: Text,
  run_date: time.Date,
  lines: PerNutrient<Line>,
}

pub CertificateV1 is Json

pub type Conclusion = conforms | does_not_conform | no_limits

pub fn Certificate.conclusion(self) -> Conclusion {
  claim (result == :does_not_conform)
    == any nutrient: Nutrient { @lines.of(nutrient).side != :within }
  claim if result != :does_not_conform {
    (result == :no_limits) == every nutrient: Nutrient { @lines.of(nutrient).limits == Limits {} }
  }

  lines = [@lines.iron, @lines.calcium, @lines.sodium]
  if lines.any(line => line.side != :within) { return :does_not_conform }
  if lines.any(line => line.limits.are_set()) { :conforms } else { :no_limits }
}

pub fn Certificate.is_measured_by(self, today: time.Date) -> Bool { @days.all(day => day <= today) }

pub spec fn is_settled(run: Run, sample_id: Int, nutrient: Nutrient) -> Bool {
  results.deciding_attempt(run, sample_id, nutrient) is some(attempt)
    and attempt.outcome is :settled(_)
}

spec fn is_note_on(note: ControlNote, run: Run, position: Size, nutrient: Nutrient) -> Bool {
  position < run.vials.size
    and run.vials[position].contents is :control(control)
    and note.name == control.name
    and run.vials[position].readings.of(nutrient) is some(reading)
    and controls.is_recovery(note.recovery, reading, control.strengths.of(nutrient))
}

// The line gives the sample's deciding result, which is sound, beside its own two controls and its
// product's limits.
spec fn is_backed(line: Line, run: Run, sample_id: Int, nutrient: Nutrient) -> Bool {
  results.deciding_attempt(run, sample_id, nutrient) is some(attempt)
    and attempt.outcome is :settled(finding)
    and results.is_sound(finding, run, attempt.position, sample_id, nutrient)
    and (line.amount, line.side) == (finding.amount, finding.side)
    and is_note_on(line.before, run, finding.before, nutrient)
    and is_note_on(line.after, run, finding.after, nutrient)
    and run.product_of(sample_id) is some(product)
    and line.limits == product.limits.of(nutrient)
}

// The sample's deciding result and both its controls were read on this day.
spec fn was_read_on(day: time.Date, run: Run, sample_id: Int, nutrient: Nutrient) -> Bool {
  results.deciding_attempt(run, sample_id, nutrient) is some(attempt)
    and attempt.outcome is :settled(finding)
    and finding.before < attempt.position < finding.after < run.vials.size
    and run.day_at(finding.before) == day
    and run.day_at(attempt.position) == day
    and run.day_at(finding.after) == day
}

// Returns none unless all three of the sample's results can be reported.
pub fn for_sample(run: Run, sample: Sample) -> Certificate? {
  claim never panics
  claim terminates
  claim (result is not none) == every nutrient: Nutrient { is_settled(run, sample.id, nutrient) }
  claim if result is some(it) {
    every nutrient: Nutrient { is_backed(it.lines.of(nutrient), run, sample.id, nutrient) }
  }

  claim if result is some(it) {
    run.product_of(sample.id) is some(own)
      and (it.sample_code, it.run_name) == (sample.code, run.name)
      and (it.product, it.customer, it.serving) == (own.name, own.customer, own.serving)
  }

  // It gives the day of each result and no other, each once, earliest first.
  claim if result is some(it) {
    every nutrient: Nutrient {
      any day in it.days { was_read_on(day, run, sample.id, nutrient) }
    }
  }

  claim if result is some(it) {
    every day in it.days {
      any nutrient: Nutrient { was_read_on(day, run, sample.id, nutrient) }
    }
  }

  claim if result is some(it) {
    every i in 1..it.days.size { it.days[i - 1] < it.days[i] }
  }

  // A sample that has a valid result outside its limits, in any of its vials, never conforms.
  claim every position in 0..run.vials.size {
    every nutrient: Nutrient {
      if results.outcome_for(run, position, sample.id, nutrient) is some(:settled(finding))
          and finding.side != :within
          and result is some(it) {
        it.conclusion() == :does_not_conform
      }
    }
  }

  // A customer who checks a printed amount against the printed limits reaches the printed verdict,
  // and never finds a zero.
  claim if result is some(it) {
    every nutrient: Nutrient {
      line = it.lines.of(nutrient)
      line.amount.figure().trillionths > 0
        and measurement.reads_as_judged(line.amount, line.side, line.limits)
    }
  }

  product = try run.product_of(sample.id)
  (iron, iron_day) = try line_for(run, sample.id, :iron, product.limits.iron)
  (calcium, calcium_day) = try line_for(run, sample.id, :calcium, product.limits.calcium)
  (sodium, sodium_day) = try line_for(run, sample.id, :sodium, product.limits.sodium)
  Certificate {
    sample_code: sample.code,
    product: product.name,
    customer: product.customer,
    serving: product.serving,
    run_name: run.name,
    days: each_once_in_order([iron_day, calcium_day, sodium_day]),
    lines: PerNutrient { iron, calcium, sodium },
  }
}

// Returns the line, and the day on which its result was read.
fn line_for(run: Run, sample_id: Int, nutrient: Nutrient, limits: Limits) -> (Line, time.Date)? {
  attempt = try results.deciding_attempt(run, sample_id, nutrient)
  :settled(finding) = attempt.outcome else return none
  line = Line {
    amount: finding.amount,
    side: finding.side,
    limits,
    before: note_on(run, finding.before, nutrient),
    after: note_on(run, finding.after, nutrient),
  }

  (line, run.day_at(attempt.position))
}

fn each_once_in_order(days: [time.Date]) -> List<time.Date> {
  claim every day in days { result.has(day) }
  claim every day in result { days.has(day) }
  claim every i in 1..result.size { result[i - 1] < result[i] }

  var kept = List<time.Date>()
  for day in days {
    invariant every i in 1..kept.size { kept[i - 1] < kept[i] }

    place = kept.find_where(it => it >= day) else kept.size
    if kept.get(place) != day { kept.insert(place, day) }
  }

  kept
}

fn note_on(run: Run, position: Size, nutrient: Nutrient) -> ControlNote {
  :control(control) = run.vials[position].contents else panic("a finding stands between controls")
  some(:passed(recovery)) =
    controls.check_at(run, position, nutrient) else panic("a finding's controls have passed")
  ControlNote { name: control.name, recovery }
}

pub fn all(run: Run) -> List<Certificate> {
  claim every sample in run.samples {
    if for_sample(run, sample) is some(it) { result.has(it) }
  }

  claim every it in result {
    any sample in run.samples { for_sample(run, sample) == it }
  }

  run.samples.filter_map(sample => for_sample(run, sample))
}
