pub table Nutrient | label: Str | symbol: Str | atomic_number: Int {
  iron             | "Iron"     | "Fe"        | 26
  calcium          | "Calcium"  | "Ca"        | 20
  sodium           | "Sodium"   | "Na"        | 11
}

pub data PerNutrient<T> { iron: T, calcium: T, sodium: T }

pub fn PerNutrient.of<T>(self, nutrient: Nutrient) -> edit T {
  match nutrient {
    :iron => @iron
    :calcium => @calcium
    :sodium => @sodium
  }
}

pub fn for_each<T>(make: fn(Nutrient) -> T) -> PerNutrient<T> {
  PerNutrient { iron: make(:iron), calcium: make(:calcium), sodium: make(:sodium) }
}

// Both the code and its claims look values up with `of`, so neither would notice a mix-up there.
pub proof fn each_nutrient_has_its_own_value(values: PerNutrient<Int>) {
  claim (values.of(:iron), values.of(:calcium), values.of(:sodium))
    == (values.iron, values.calcium, values.sodium)
}
