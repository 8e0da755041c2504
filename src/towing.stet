// Decides who is towed, and where to. A trip is the squares on which a canoe will end this turn and
// each later one, if nothing changes its course.
import ./hulls { Hull }
import ./lake { Square }
import ./rafts
import ./routes { Pace }
import ./town { Town }

// `wishes` has where each hull would be after this turn if nobody were towed. This changes those of
// the tows, passing each trip down the line from the trader who paddles.
pub fn take_in_tow(town: Town, edit wishes: Map<Text, Square>) {
  claim only_tows_differ(town, old wishes, wishes)

  tied_to = fronts(town)
  var trips = Map<Text, List<Square>>()  // Of the traders under way, for any tows to follow.
  for name in traders_from_the_front(town) {
    invariant only_tows_differ(town, old wishes, wishes)
    invariant every front, _ in trips { town.is_trader(front) }

    hull = town.fleet.hulls[name]
    if hull.is_at_meeting(town.fleet.now) { continue }

    if town.helms.get(name) is some(:tied(front)) and trips.get(front) is some(ahead) {
      trip = follow(hull, town.fleet.hulls[front], ahead)

      // Whatever the plan, a tow goes no farther than it could paddle.
      wishes[name] = routes.nearest_in_reach(hull.pace(), hull.square, trip[0])
      trips[name] = trip
    }

    if tied_to.has(name) and own_goal(town, name, wishes[name]) is some(goal) {
      trips[name] = routes.trip(hull.pace(), hull.square, goal)
    }
  }
}

// Whether every wish is as it was, unless it's a tow's and within that canoe's strokes.
spec fn only_tows_differ(town: Town, before: Map<Text, Square>, after: Map<Text, Square>) -> Bool {
  every name, hull in town.fleet.hulls {
    after.get(name) == before.get(name)
      or (is_tied_for_towing(town, name)
        and after.get(name) is some(wish)
        and hull.can_move_to(wish))
  }
}

pub spec fn is_tied_for_towing(town: Town, name: Text) -> Bool {
  town.is_trader(name) and town.rope_of(name) is some(front) and town.is_trader(front)
}

// ## The line

// The canoes that another is tied to.
fn fronts(town: Town) -> Set<Text> {
  Set.of(town.helms.filter_map((_, helm) => if helm is :tied(front) { Text(front) } else { none }))
}

// Every trader, each one after any trader that they're tied to.
fn traders_from_the_front(town: Town) -> List<Text> {
  claim every name in result { town.is_trader(name) }

  var traders = town.traders()
  traders.sort_by_int(name => rafts.line_ahead(town, name).size)
  traders
}

// Where a trader is paddling to, if anywhere. Setting off for a meeting comes before their helm.
fn own_goal(town: Town, name: Str, wish: Square) -> Square? {
  if town.fleet.hulls[name].summons(town.fleet.now, wish) is some(meeting) { return meeting.square }
  if town.helms.get(name) is some(:paddling(goal)) { goal } else { none }
}

// ## One tow's way

// The trip of a tow behind `front`, whose own trip is `ahead`. It's cut short where the rope slips.
fn follow(tow: Hull, front: Hull, ahead: [Square]) -> List<Square> {
  pace = tow.pace()
  is_no_slower = pace.strokes >= front.pace().strokes
  places = lasting_places(pace, ahead)

  var trip = List<Square>(), here = tow.square
  for turn, goal in ahead {
    lasting = places[turn].first_where(place => is_no_slower and is_one_turn(pace, here, place))
    here = lasting else routes.nearest_in_reach(pace, here, goal)
    trip.push(here)
    if not lake.touches(here, goal) { break }
  }

  trip
}

// For each turn of a trip, the squares touching it from which a canoe could stay alongside to the
// end. The trip's own square comes first, and then the others in the map's order.
fn lasting_places(pace: Pace, trip: [Square]) -> List<List<Square>> {
  var places = trip.map(square => [square] + lake.water_beside(square).sorted())
  for turn in reverse 1..trip.size {
    later = copy places[turn]
    places[turn - 1].retain(place => later.any(next => is_one_turn(pace, place, next)))
  }

  places
}

fn is_one_turn(pace: Pace, from: Square, to: Square) -> Bool { routes.turns(pace, from, to) <= 1 }
