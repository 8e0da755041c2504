// Plans a tow's way. A trip is the squares on which a canoe will end this turn and each later one,
// if nothing changes its course.
import ./hulls { Hull }
import ./lake { Square }
import ./routes { Pace }

// The trip of a tow behind `front`, whose own trip is `ahead`. It's cut short where the rope slips.
pub fn follow(tow: Hull, front: Hull, ahead: [Square]) -> List<Square> {
  pace = tow.pace()
  is_no_slower = pace.strokes >= front.pace().strokes
  places = lasting_places(pace, ahead)

  var trip = List<Square>(), here = tow.square
  for turn, goal in ahead {
    lasting = places[turn].first_where(place => is_no_slower and is_one_turn(pace, here, place))
    here = lasting else routes.nearest_in_reach(pace, here, goal)
    trip.push(here)
    if not lake.touches(here, goal) { break }
  }

  trip
}

// For each turn of a trip, the squares touching it from which a canoe could stay alongside to the
// end. The trip's own square comes first, and then the others in the map's order.
fn lasting_places(pace: Pace, trip: [Square]) -> List<List<Square>> {
  var places = trip.map(square => [square] + lake.water_beside(square).sorted())
  for turn in reverse 1..trip.size {
    later = copy places[turn]
    places[turn - 1].retain(place => later.any(next => is_one_turn(pace, place, next)))
  }

  places
}

fn is_one_turn(pace: Pace, from: Square, to: Square) -> Bool { routes.turns(pace, from, to) <= 1 }
