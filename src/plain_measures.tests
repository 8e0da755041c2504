// The weights, limits, strokes and distances that the audits and the slow models go by, written
// from README.md and NOTES.md. Of the real rules they share only the names of the paces, and it
// should stay that way.
import ./canoes { Model }
import ./goods { Cargo }
import ./hulls { Hull }
import ./routes { Pace }

fn kilos(cargo: Cargo) -> Int { 10 * cargo.fish + 15 * cargo.produce + 5 * cargo.meals }

pub table limit_of(model: Model) -> Int {
  :dugout  => 100
  :skiff   => 60
  :barge   => 300
  :pirogue => 160
}

pub fn spare_kilos(hull: Hull) -> Int {
  limit = match hull.kind {
    :trader => limit_of(hull.model)
    :customer => 75
    :landing => 4_000
  }

  limit - kilos(hull.cargo)
}

table strokes(model: Model, load: Int) -> Int {
  :dugout  | 0..=30   => 6
  :dugout  | 31..=70  => 4
  :dugout  | _        => 3
  :skiff   | 0..=30   => 8
  :skiff   | _        => 6
  :barge   | 0..=150  => 4
  :barge   | _        => 3
  :pirogue | 0..=60   => 8
  :pirogue | 61..=120 => 6
  :pirogue | _        => 4
}

fn pace_with(model: Model, load: Int) -> Pace {
  Pace.all.first_where(pace => pace.strokes == strokes(model, load)) else panic("it isn't charted")
}

pub fn pace_of(hull: Hull) -> Pace { pace_with(hull.model, kilos(hull.cargo)) }

pub fn pace_when_full(hull: Hull) -> Pace { pace_with(hull.model, limit_of(hull.model)) }

pub fn squares_apart(a: Int, b: Int) -> Int { (a / 18 - b / 18).abs() + (a % 18 - b % 18).abs() }
