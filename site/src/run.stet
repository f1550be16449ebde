// A run is everything that the analyst has entered. Results are never stored in it: they're worked
// out afresh from the run, so they can't fall behind it.
import json { Json }
import time
import ./limits { Limits, Thousandths }
import ./nutrients { Nutrient, PerNutrient }
import ./quantities {
  Dilution, FineMgPerLitre, MgPerLitre, Reading, Serving, Strength, Volume, Weight,
}

// How far a control may read from its known strength, in percent.
pub type Tolerance = Thousandths where 0 < it <= 50, "must be above 0, up to 50%"

// The instrument can measure a solution from `lowest`, the limit of quantitation, to `highest`.
pub data Method { lowest: Strength, highest: Strength, tolerance: Tolerance }
  where lowest < highest, "The lowest measurable reading has to be under the highest."

// `serving` is the dry cereal in one prepared serving, and the limits are in mg per serving.
pub data Product {
  key id: Int,
  name: Text,
  customer: Text,
  serving: Serving,
  limits: PerNutrient<Limits>,
}

// No two products have the same title.
pub fn Product.title(self) -> Text { "{@name}, {@customer}" }

pub data Sample { key id: Int, code: Text, product_id: Int }

pub data Control { name: Text, strengths: PerNutrient<Strength> }

// Some of a sample, weighed, dissolved, made up to a volume and diluted. A rerun only wants the
// nutrients that it's for, and `drawn_from` is the vial that it measures again, from the same
// weighed solution. If it `keeps_dilution`, it has that vial's dilution too.
pub data Portion {
  sample_id: Int,
  weight: Weight?,
  volume: Volume?,
  dilution: Dilution?,
  wants: PerNutrient<Bool>,
  drawn_from: Int? = none,
  keeps_dilution: Bool = false,
}

pub type Contents = control(Control) | portion(Portion)

// A vial that has no day of its own was read on the run's date, and follows a correction to that.
pub data Vial {
  key id: Int,
  contents: Contents,
  readings: PerNutrient<Reading?>,
  own_day: time.Date? = none,
}

pub Vial is Json {
  version = 2
  fn upgrade(take old: VialV1) -> Vial {
    readings = nutrients.for_each(it => lengthened(old.readings.of(it)))
    Vial { id: old.id, contents: old.contents, readings, own_day: old.own_day }
  }
}

// A vial as it was saved when readings had four decimal places.
data VialV1 {
  key id: Int,
  contents: Contents,
  readings: PerNutrient<ReadingV1?>,
  own_day: time.Date? = none,
}

pub VialV1 is Json

type ReadingV1 = MgPerLitre where -100_000 <= it <= 100_000, "must be within ±100,000 mg/L"

fn lengthened(saved: ReadingV1?) -> Reading? {
  claim (result is none) == (saved is none)
  claim if saved is some(was) and result is some(now) {
    now.units * 10.power(MgPerLitre.places) == was.units * 10.power(FineMgPerLitre.places)
  }

  FineMgPerLitre.units((try saved).units * 100)
}

// The vials are in the order in which the instrument read them.
pub data Run {
  name: Text,
  date: time.Date,
  methods: PerNutrient<Method>,
  products: List<Product>,
  samples: List<Sample>,
  vials: List<Vial>,
  next_id: Int,
}

pub fn Vial.is_control(self) -> Bool { @contents is :control(_) }

pub fn Vial.control(self) -> Control? {
  if @contents is :control(control) { control } else { none }
}

pub fn Vial.portion(self) -> Portion? {
  if @contents is :portion(portion) { portion } else { none }
}

pub fn Vial.measures(self, sample_id: Int, nutrient: Nutrient) -> Bool {
  @contents is :portion(portion) and portion.sample_id == sample_id and portion.wants.of(nutrient)
}

pub fn Run.sample(self, id: Int) -> read Sample? { @samples.first_where(sample => sample.id == id) }

pub fn Run.product(self, id: Int) -> read Product? {
  @products.first_where(product => product.id == id)
}

pub fn Run.product_of(self, sample_id: Int) -> read Product? {
  claim if result is some(product) {
    @products.has(product)
      and any it in @samples { it.id == sample_id and it.product_id == product.id }
  }

  claim if result is none {
    @samples.all(it => it.id != sample_id) or any it in @samples {
      it.id == sample_id and @products.all(product => product.id != it.product_id)
    }
  }

  @product((try @sample(sample_id)).product_id)
}

pub fn Run.day_at(self, position: Size) -> time.Date { @vials[position].own_day else @date }

// A vial goes by the name of its control or the code of its sample.
pub fn Run.name_at(self, position: Size) -> Text {
  match @vials[position].contents {
    :control(control) => control.name
    :portion(portion) => @sample(portion.sample_id)?.code else "Unknown sample"
  }
}
