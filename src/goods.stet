// What's traded. Goods come in whole baskets, and are paid for in cowries.

pub table Good | kilos: Int | usual_price: Int {
  fish         | 10         | 8
  produce      | 15         | 10
  meals        | 5          | 12
}

// Such as "3 fish" or "1 meal".
pub fn Good.counted(self, baskets: Int) -> Text {
  if self is :meals and baskets == 1 { "1 meal" } else { "{baskets} {@name}" }
}

pub const max_price = 999

// In cowries for a basket.
pub type Price = Int where 1 <= it <= max_price
pub type Cowries = Int where it >= 0

pub const max_baskets = 999  // No hull has room for this many.

pub type Baskets = Int where 0 <= it <= max_baskets

pub data Cargo { fish: Baskets = 0, produce: Baskets = 0, meals: Baskets = 0 }

pub fn Cargo.count(self, good: Good) -> Baskets {
  match good {
    :fish => @fish
    :produce => @produce
    :meals => @meals
  }
}

pub fn Cargo.plus(self, good: Good, baskets: Int) -> Cargo {
  match good {
    :fish => Cargo { ..self, fish: @fish + baskets }
    :produce => Cargo { ..self, produce: @produce + baskets }
    :meals => Cargo { ..self, meals: @meals + baskets }
  }
}

pub fn Cargo.kilos(self) -> Int {
  @fish * Good.fish.kilos + @produce * Good.produce.kilos + @meals * Good.meals.kilos
}
