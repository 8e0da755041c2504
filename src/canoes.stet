// The canoes that a trader can have, and what the yard asks for them.
import ./lake { Landing }
import ./routes { Pace }

pub const yard = Landing.dossou
pub const yard_square = yard.square()

// A canoe keeps this pace with up to `max_kilos` aboard.
pub data Load { name: Str, pace: Pace, max_kilos: Int }

fn light(pace: Pace, max_kilos: Int) -> Load { Load { name: "light", pace, max_kilos } }
fn laden(pace: Pace, max_kilos: Int) -> Load { Load { name: "laden", pace, max_kilos } }
fn heavy(pace: Pace, max_kilos: Int) -> Load { Load { name: "heavy", pace, max_kilos } }

// `baskets_per_turn` is how many each of the canoe's offers to buy can take.
pub table Model | price: Int | baskets_per_turn: Int | loads: [Load] {
  dugout        | 0          | 3                     | [light(:brisk, 30), laden(:steady, 70), heavy(:slow, 100)]
  skiff         | 300        | 3                     | [light(:swift, 30), laden(:brisk, 60)]
  barge         | 500        | 6                     | [light(:steady, 150), heavy(:slow, 300)]
  pirogue       | 1500       | 3                     | [light(:swift, 60), laden(:brisk, 120), heavy(:steady, 160)]
}

pub fn Model.full_load(self) -> Load { @loads[@loads.size - 1] }

pub fn Model.load_with(self, kilos: Int) -> Load {
  @loads.first_where(load => kilos <= load.max_kilos) else @full_load()
}

// The yard takes the old canoe for half its price. The cost is negative if the yard pays.
pub fn Model.cost_in_place_of(self, traded_in: Model) -> Int { @price - traded_in.price / 2 }
