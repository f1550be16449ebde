// The made-up run that a first visit opens on. It has one of everything: a control that fails for
// calcium, a reading over range, one too low to measure, and a failure that rounding would hide.
import time
import ./editing
import ./limits { Limits }
import ./nutrients { PerNutrient }
import ./quantities { Dilution, Reading, Weight }
import ./run { Method, Portion, Product, Run, Sample }

const rice = 1
const oat = 2
const multigrain = 3

pub fn cereals() -> Run {
  var run = Run {
    name: "Example: infant cereals",
    date: time.Date.of(2027, 1, 8) else panic("that's a date"),
    methods: PerNutrient {
      iron: Method { lowest: 0.02, highest: 5, tolerance: 10 },
      calcium: Method { lowest: 0.1, highest: 25, tolerance: 10 },
      sodium: Method { lowest: 0.2, highest: 20, tolerance: 10 },
    },
    products: products(),
    samples: [],
    vials: [],
    next_id: 4,
  }

  control(edit run, (1.012, 10.08, 4.97))
  sample(edit run, "IC-101", rice, 0.5012, 5, (0.781, 13.62, 0.412))
  sample(edit run, "IC-102", rice, 0.4987, 5, (0.802, 14.1, 0.063))
  sample(edit run, "IC-103", multigrain, 0.5003, 5, (0.437, 11.35, 2.4018))
  control(edit run, (0.981, 9.64, 5.09))
  sample(edit run, "IC-104", oat, 0.5021, 5, (0.613, 11.48, 0.924))
  sample(edit run, "IC-105", oat, 0.4994, 5, (0.588, 11.02, 1.107))
  control(edit run, (1.034, 8.62, 5.16))
  sample(edit run, "IC-106", rice, 0.5008, 5, (0.745, 12.37, 0.388))
  control(edit run, (1.021, 10.21, 4.88))
  sample(edit run, "IC-107", multigrain, 0.4979, 2, (1.094, 28.7, 4.312))
  sample(edit run, "IC-108", oat, 0.5016, 5, (0.634, 12.71, 0.871))
  control(edit run, (0.993, 10.13, 4.93))
  run
}

fn products() -> List<Product> {
  [
    Product {
      id: rice,
      name: "Rice cereal",
      customer: "Meadowlark Foods",
      serving: 15,
      limits: PerNutrient {
        iron: Limits { least: 4.5, most: 7.5 },
        calcium: Limits { least: 75, most: 135 },
        sodium: Limits { most: 15 },
      },
    },
    Product {
      id: oat,
      name: "Oat & banana",
      customer: "Meadowlark Foods",
      serving: 20,
      limits: PerNutrient {
        iron: Limits { least: 4, most: 8 },
        calcium: Limits { least: 90, most: 160 },
        sodium: Limits { most: 20 },
      },
    },
    Product {
      id: multigrain,
      name: "Multigrain",
      customer: "Little Acorn",
      serving: 25,
      limits: PerNutrient {
        iron: Limits { least: 3, most: 7 },
        calcium: Limits { least: 100 },
        sodium: Limits { most: 30 },
      },
    },
  ]
}

type Readings = (Reading, Reading, Reading)

fn control(edit run: Run, readings: Readings) {
  editing.add_control(edit run)
  read_last(edit run, readings)
}

fn sample(
  edit run: Run,
  code: Str,
  product_id: Int,
  weight: Weight,
  dilution: Dilution,
  readings: Readings,
) {
  sample_id = editing.new_id(edit run)
  run.samples.push(Sample { id: sample_id, code, product_id })
  wants = nutrients.for_each(_ => true)
  portion = Portion { sample_id, weight, volume: 50, dilution, wants }
  editing.insert(edit run, :portion(portion))
  read_last(edit run, readings)
}

fn read_last(edit run: Run, readings: Readings) {
  (iron, calcium, sodium) = readings
  run.vials[run.vials.size - 1].readings = PerNutrient { iron, calcium, sodium }
}
