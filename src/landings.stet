// What the stilt houses buy and sell each day.
import random { Rng }
import ./goods { Cargo, Good, Price }
import ./hulls { Hull }
import ./lake { Landing }
import ./offers { Offer }
import ./town { Town }

const daily_supply = 200

table supply_of(landing: Landing) -> Good? {
  :acadja  => :fish
  :gardens => :produce
  :kitchen => :meals
  else     => none
}

pub fn households() -> List<Landing> { Landing.all.filter(landing => supply_of(landing) is none) }

fn needs_of(landing: Landing, edit rng: Rng) -> List<Good> {
  match landing {
    :kitchen => [:fish, :produce]
    :acadja | :gardens => [:meals]
    else => rng.sample(Good.all, 2)
  }
}

// A price between two percentages of the good's usual one.
pub fn draw_price(edit rng: Rng, good: Good, low: Int, high: Int) -> Price {
  good.usual_price * (low + rng.below(high - low + 1)) / 100
}

// Gives each landing the day's stock, offers and cowries. A busier lake has hungrier households.
pub fn open_for_the_day(edit town: Town, edit rng: Rng) {
  trader_count = town.traders().size
  for landing in Landing.all {
    owner = landing.name
    var deck = Hull { kind: :landing, square: landing.square() }
    if supply_of(landing) is some(good) {
      price = draw_price(edit rng, good, 85, 125)
      deck.cargo = Cargo {}.plus(good, daily_supply)
      town.offers.push(Offer { owner, side: :sell, good, baskets: daily_supply, price })
    }

    for good in needs_of(landing, edit rng) {
      baskets = 2 + rng.below(3) + trader_count
      price = draw_price(edit rng, good, 140, 190)
      deck.cowries += baskets * price
      town.offers.push(Offer { owner, side: :buy, good, baskets, price })
    }

    town.fleet.haul_out(owner)
    town.fleet.launch(owner, deck)
  }
}
