// Small runs for tests. Every nutrient can be measured from 0.1 to 20 mg/L, and every control holds
// 10 mg/L and may be off by 10%. With 0.5 g in 50 mL and a serving of 20 g, each mg/L of an
// undiluted reading is 2 mg per serving.
import time
import ./limits { Limits }
import ./nutrients
import ./quantities { Dilution, Reading }
import ./record { Step }
import ./run { Control, Method, Portion, Product, Run, Sample, Vial }

pub const method = Method { lowest: 0.1, highest: 20, tolerance: 10 }

pub fn january(day_of_month: Int) -> time.Date {
  time.Date.of(2027, 1, day_of_month) else panic("that's a date")
}

// The date of a run.
pub fn day() -> time.Date { january(8) }

pub fn by_hand() -> Step { Step { kind: :direct, at: Clock.now() } }

// A control with this reading for iron, which is spot on for the other two.
pub fn control(iron: Reading?) -> Vial {
  Vial {
    id: 0,
    contents: :control(Control { name: "QC", strengths: nutrients.for_each(_ => 10) }),
    readings: nutrients.PerNutrient { iron, calcium: 10, sodium: 10 },
  }
}

// A portion of a sample with this reading for iron, and 5 mg/L of the other two.
pub fn portion(sample_id: Int, iron: Reading?, dilution: Dilution = 1) -> Vial {
  wants = nutrients.for_each(_ => true)
  Vial {
    id: 0,
    contents: :portion(Portion { sample_id, weight: 0.5, volume: 50, dilution, wants }),
    readings: nutrients.PerNutrient { iron, calcium: 5, sodium: 5 },
  }
}

// The samples are named S1, S2 and so on, and only iron has limits.
pub fn run_of(vials: [Vial], iron: Limits = Limits {}) -> Run {
  limits = nutrients.PerNutrient { iron, calcium: Limits {}, sodium: Limits {} }
  var made = Run {
    name: "Test run",
    date: day(),
    methods: nutrients.for_each(_ => method),
    products: [Product { id: 100, name: "Rice", customer: "Acme", serving: 20, limits }],
    samples: [],
    vials: [],
    next_id: 1000,
  }

  for position, vial in vials {
    made.vials.push(Vial { ..vial, id: 200 + position })
    if vial.contents is :portion(it) and made.sample(it.sample_id) is none {
      made.samples.push(Sample { id: it.sample_id, code: "S{it.sample_id}", product_id: 100 })
    }
  }

  made
}
