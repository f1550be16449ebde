import ./helpers { control, portion, run_of }
import ./limits { Limits }
import ./nutrients { PerNutrient }
import ./run { Vial }

fn remedy_for(vial: Vial, limits: Limits = Limits {}, closing: Reading = 10) -> Remedy? {
  tested = run_of([control(10), vial, control(closing)], limits)
  remedy(tested, all(tested)[0])
}

test "the list has just the results that can't be reported" {
  tested = run_of([control(10), portion(1, 2), portion(2, none), control(10), portion(3, 2)])
  expect all(tested).map(item => "{item.sample.code} {item.nutrient.symbol}")
    == ["S2 Fe", "S3 Fe", "S3 Ca", "S3 Na"]
  expect portions(tested).is_empty()
}

test "a reading over range is diluted to four fifths of the range, or less" {
  expect remedy_for(portion(1, 32)) == some(:dilute(2))
  expect remedy_for(portion(1, 32.0001)) == some(:dilute(5))
  expect remedy_for(portion(1, 32.000001)) == some(:dilute(5))
  expect remedy_for(portion(1, 90, dilution: 2.5)) == some(:dilute(25))
  expect remedy_for(portion(1, 30, dilution: 10_000)) == some(:weigh_again)
  expect remedy_for(portion(1, 100_000)) == some(:weigh_again)
}

test "a solution that's too weak is read undiluted, or else weighed again" {
  expect remedy_for(portion(1, 0, dilution: 10), Limits { most: 1 }) == some(:dilute(1))
  expect remedy_for(portion(1, 0), Limits { most: 0.1 }) == some(:weigh_again)
}

test "a far negative reading is repeated, even where a less-than would be too weak" {
  expect remedy_for(portion(1, -3, dilution: 10), Limits { most: 1 }, closing: each(10, 8))
    == some(:repeat)
}

test "a failed control means a repeat, unless the reading needs more than that" {
  expect remedy_for(portion(1, 2), closing: 8) == some(:repeat)
  expect remedy_for(portion(1, none), closing: 8) == some(:repeat)
  expect remedy_for(portion(1, 30), closing: 8) == some(:dilute(2))
}

test "every nutrient that can't be reported is listed, and rerun" {
  failed = Vial { ..control(8), readings: PerNutrient { iron: 8, calcium: 10, sodium: 8 } }
  tested = run_of([control(10), portion(1, 2), failed])
  expect all(tested).map(item => item.nutrient) == [:iron, :sodium]
  expect portions(tested).map(it => it.wants)
    == [PerNutrient { iron: true, calcium: false, sodium: true }]
}

test "a portion that has to be weighed again starts blank, and follows no other vial" {
  planned = portions(run_of([control(10), portion(1, 100_000), control(10)]))
  wants = PerNutrient { iron: true, calcium: false, sodium: false }
  expect planned == [Portion { sample_id: 1, weight: none, volume: none, dilution: none, wants }]
}

test "nutrients share a vial only if they need the same dilution" {
  vial = Vial { ..portion(1, none), readings: PerNutrient { iron: 2, calcium: 50, sodium: 3 } }
  planned = portions(run_of([vial, control(10)]))
  expect planned.map(it => it.dilution) == [some(1), some(5)]
  expect planned[0].wants == PerNutrient { iron: true, calcium: false, sodium: true }
  expect planned[1].wants == PerNutrient { iron: false, calcium: true, sodium: false }
}
