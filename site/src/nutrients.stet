pub table Nutrient | label: Str | symbol: Str | atomic_number: Int {
  iron             | "Iron"     | "Fe"        | 26
  calcium          | "Calcium"  | "Ca"        | 20
  sodium           | "Sodium"   | "Na"        | 11
}

pub data PerNutrient<T> { iron: T, calcium: T, sodium: T }

pub fn PerNutrient.of<T>(self, nutrient: Nutrient) -> edit T {
  match nutrient {
    :iron => @iron
    :calcium => @calcium
    :sodium => @sodium
  }
}

pub fn for_each<T>(make: fn(Nutrient) -> T) -> PerNutrient<T> {
  PerNutrient { iron: make(:iron), calcium: make(:calcium), sodium: make(:sodium) }
}
