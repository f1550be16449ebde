// The changes that an analyst can make to a run. Vials are named by id, since another tab may have
// moved them, and a change to one that has gone does nothing.
import time
import unicode
import ./nutrients { PerNutrient }
import ./quantities { Dilution, Reading, Strength, Volume, Weight }
import ./reruns
import ./run { Contents, Control, Portion, Product, Run, Sample, Vial }

// A block of reruns gets a control after at most this many vials.
const reruns_between_controls = 5

const usual_strengths = PerNutrient<Strength> { iron: 1, calcium: 10, sodium: 5 }

pub type Refusal = code_taken(code: Text) | title_taken | product_in_use | last_product

pub fn Refusal.message(self) -> Text {
  match self {
    :code_taken(code) => "Another sample is already called {code}, so nothing was changed."
    :title_taken => "That customer already has a product of that name."
    :product_in_use => "A sample in this run is of that product, so it has to stay."
    :last_product => "A run needs at least one product."
  }
}

pub fn new_id(edit run: Run) -> Int {
  run.next_id += 1
  run.next_id - 1
}

pub fn position_of(run: Run, vial_id: Int) -> Size? { run.vials.find_where(it => it.id == vial_id) }

// Adds an unread vial after another, or else at the end, and returns its id. It takes the day of
// the vial before it.
pub fn insert(edit run: Run, take contents: Contents, after: Int? = none) -> ignorable Int {
  id = new_id(edit run)
  position = if after is some(other) and position_of(run, other) is some(found) {
    found + 1
  } else {
    run.vials.size
  }

  own_day = run.vials[..position].last()?.own_day
  readings: PerNutrient<Reading?> = nutrients.for_each(_ => none)
  run.vials.insert(position, Vial { id, contents, readings, own_day })
  id
}

// Adds a control of the same strengths as the last one, and returns its vial's id.
pub fn add_control(edit run: Run, after: Int? = none) -> ignorable Int {
  controls = run.vials.filter_map(vial => vial.control())
  name = next_name(controls.map(it => it.name), "QC-1")
  insert(edit run, :control(Control { name, strengths: last_strengths(run) }), after)
}

fn last_strengths(run: Run) -> PerNutrient<Strength> {
  run.vials.filter_map(vial => vial.control()).last()?.strengths else usual_strengths
}

// Sets the strengths of one control, or of them all if `only` is none.
pub fn set_strengths(edit run: Run, only: Int?, strengths: PerNutrient<Strength>) {
  for edit vial in run.vials {
    if only is some(id) and id != vial.id { continue }
    if edit vial.contents is :control(control) { control.strengths = strengths }
  }
}

// Adds a sample of the same product as the last one, and returns its vial's id. Its weight, volume
// and dilution are left blank, since a guess could end up on a certificate.
pub fn add_sample(edit run: Run, after: Int? = none) -> ignorable Int {
  product_id = run.samples.last()?.product_id else run.products[0].id
  code = next_name(run.samples.map(it => it.code), "S-1")
  sample_id = new_id(edit run)
  run.samples.push(Sample { id: sample_id, code, product_id })

  wants = nutrients.for_each(_ => true)
  portion = Portion { sample_id, weight: none, volume: none, dilution: none, wants }
  insert(edit run, :portion(portion), after)
}

// A rerun that's given a weight or a volume of its own was weighed afresh, and no longer follows
// the vial that it was drawn from. One that's given its own dilution still follows in the rest.
pub fn set_preparation(
  edit run: Run,
  position: Size,
  weight: Weight?,
  volume: Volume?,
  dilution: Dilution?,
) {
  if edit run.vials[position].contents is :portion(portion) {
    if (weight, volume) != (portion.weight, portion.volume) { portion.drawn_from = none }
    if dilution != portion.dilution { portion.keeps_dilution = false }
    (portion.weight, portion.volume, portion.dilution) = (weight, volume, dilution)
  }

  pass_on_preparation(edit run, position)
}

// A correction carries over to the reruns that were drawn from this vial, and on to theirs.
fn pass_on_preparation(edit run: Run, position: Size) {
  source_id = run.vials[position].id
  source = run.vials[position].portion() else return
  for other in 0..run.vials.size {
    if edit run.vials[other].contents is :portion(rerun) and rerun.drawn_from == source_id {
      (rerun.weight, rerun.volume) = (source.weight, source.volume)
      if rerun.keeps_dilution { rerun.dilution = source.dilution }
      pass_on_preparation(edit run, other)
    }
  }
}

// The position of the last of the vials, from this one on, that share its day without a break.
pub fn last_of_day(run: Run, position: Size) -> Size {
  require position < run.vials.size

  for later in position + 1..run.vials.size {
    if run.day_at(later) != run.day_at(position) { return later - 1 }
  }

  run.vials.size - 1
}

// Corrects the day of a vial, and of those straight after it that had the same day.
pub fn correct_day(edit run: Run, vial_id: Int, day: time.Date) {
  position = position_of(run, vial_id) else return
  if run.day_at(position) == day { return }
  for other in position..=last_of_day(run, position) { run.vials[other].own_day = day }
}

// Counts on from the last name until it finds one that's free, so IC-099 is followed by IC-100.
pub fn next_name(taken: [Text], first: Str) -> Text {
  var name: Text = taken.last() else return first
  while taken.any(it => is_same_name(it, name)) { name = counted_on(name) }
  name
}

fn counted_on(name: Str) -> Text {
  start = name.bytes.find_last_where(byte => not byte.is_digit()).map(it => it + 1) else 0
  digits = name.slice(start, name.size) else ""
  number = digits.to_int()?.checked_add(1) else return "{name}-2"
  "{name.first_bytes(start)}{number.zero_pad(digits.size)}"
}

pub fn is_same_name(a: Str, b: Str) -> Bool { unicode.name_key(a) == unicode.name_key(b) }

// A certificate names its sample by its code, so no two samples may share one.
pub fn check_codes(run: Run) {
  var seen = Set<Text>()
  for sample in run.samples {
    if not seen.add(unicode.name_key(sample.code)) { fail Refusal.code_taken(sample.code) }
  }
}

// A sample goes with its last vial.
pub fn remove_vial(edit run: Run, vial_id: Int) {
  // It takes no other vial along, since nobody was asked about that one.
  claim run.vials.map(as_entered) == (old run.vials).filter(it => it.id != vial_id).map(as_entered)

  gone = run.vials.first_where(vial => vial.id == vial_id)?.portion()
  run.vials = run.vials.filter(it => it.id != vial_id).map(it => bypassing(it, vial_id, gone))
  held = Set.of(run.vials.filter_map(vial => vial.portion()?.sample_id))
  run.samples.retain(sample => held.has(sample.id))
}

// The reruns of a vial that has gone follow whatever that one followed.
fn bypassing(take vial: Vial, gone_id: Int, gone: Portion?) -> Vial {
  if edit vial.contents is :portion(rerun) and rerun.drawn_from == gone_id {
    rerun.drawn_from = gone?.drawn_from
    rerun.keeps_dilution = rerun.keeps_dilution and gone?.keeps_dilution == true
  }

  vial
}

// All of a vial but which other vial it follows.
spec fn as_entered(vial: Vial) -> Vial {
  :portion(portion) = vial.contents else return vial
  Vial {
    ..vial,
    contents: :portion(Portion { ..portion, drawn_from: none, keeps_dilution: false }),
  }
}

// Puts the reruns at the end, between controls of their own. Returns how many vials they take.
pub fn queue_reruns(edit run: Run, day: time.Date) -> ignorable Size {
  // It only adds to the end, so no earlier measurement loses its place to a rerun.
  claim (old run.vials).is_prefix_of(run.vials)
  claim every vial in run.vials[(old run.vials).size..] { vial.own_day == day }

  first_new = run.vials.size
  planned = reruns.portions(run)
  if planned.is_empty() { return 0 }

  add_control(edit run)
  for block in planned.chunks(reruns_between_controls) {
    for portion in block { insert(edit run, :portion(portion)) }
    add_control(edit run)
  }

  for edit vial in run.vials[first_new..] { vial.own_day = day }
  planned.size
}

// Replaces the product that has this id, or else adds it under a new one.
pub fn save_product(edit run: Run, take product: Product) {
  if run.products.any(it => it.id != product.id and is_same_name(it.title(), product.title())) {
    fail Refusal.title_taken
  }

  if run.products.find_where(it => it.id == product.id) is some(position) {
    run.products[position] = product
  } else {
    id = new_id(edit run)
    run.products.push(Product { ..product, id })
  }
}

pub fn remove_product(edit run: Run, id: Int) {
  if run.samples.any(sample => sample.product_id == id) { fail Refusal.product_in_use }
  if run.products.all(product => product.id == id) { fail Refusal.last_product }
  run.products.retain(product => product.id != id)
}

pub type SampleCount = Int where 1 <= it <= 200, "Enter a number from 1 to 200."

// A blank run with the methods, products and control strengths of an earlier one.
pub fn lay_out(
  earlier: Run,
  name: Str,
  date: time.Date,
  samples: SampleCount,
  between_controls: SampleCount,
) -> Run {
  var laid = Run { ..earlier, name, date, samples: [], vials: [] }
  first = Control { name: "QC-1", strengths: last_strengths(earlier) }
  insert(edit laid, :control(first))
  for number in 1..=samples {
    add_sample(edit laid)
    if number % between_controls == 0 or number == samples { add_control(edit laid) }
  }

  laid
}
