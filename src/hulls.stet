// A hull is anything that a basket can be set down on, which is a canoe or a landing.
import ./goods { Cargo, Cowries, Good }
import ./lake { Square }
import ./routes { Pace }

pub table Kind | max_kilos: Int {
  trader       | 100
  customer     | 60
  landing      | 4_000
}

pub data Hull { kind: Kind, square: Square, cargo: Cargo = Cargo {}, cowries: Cowries = 0 }

pub fn Hull.is_overloaded(self) -> Bool { @cargo.kilos() > @kind.max_kilos }

pub fn Hull.has_room_for(self, good: Good) -> Bool {
  @cargo.kilos() + good.kilos <= @kind.max_kilos
}

pub fn Hull.touches(self, other: Hull) -> Bool { lake.touches(@square, other.square) }

table pace_with(kilos: Int) -> Pace {
  0..=30  => :light
  31..=70 => :laden
  else    => :heavy
}

pub fn Hull.pace(self) -> Pace { pace_with(@cargo.kilos()) }

pub fn Hull.turns_to(self, goal: Square) -> Int { routes.turns(@pace(), @square, goal) }
