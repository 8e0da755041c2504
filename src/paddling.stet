// Steers each canoe, and moves them all on by a turn. One that isn't paddling is towed, as
// towing.stet says, or drifts, as rafts.stet says.
import ./appointments { Appointment }
import ./hulls { Hull }
import ./lake { Square }
import ./news { News }
import ./rafts
import ./refusal { Refusal }
import ./routes
import ./towing { is_tied_for_towing }
import ./town { Town }

// Where a canoe should stop to visit a square: on it if it's water, or on a landing's nearest side.
pub fn berth(canoe: Hull, target: Square) -> Square? {
  if lake.is_water(target) { return target }
  if lake.terrain(target) is :reeds { return none }
  nearest_side(canoe, target)
}

pub fn nearest_side(canoe: Hull, target: Square) -> Square {
  lake.water_beside(target).min_by(side => canoe.turns_to(side))
    else panic("every hull has water beside it")
}

// `place` is a square, or the name of a hull. Returns the square that the canoe is heading for.
pub fn set_course(edit town: Town, name: Str, place: Str) -> Square {
  target = lake.parse_square(place)
    else town.fleet.hulls.get(place)?.square
    else fail Refusal("There's no square, landing or canoe called {place}.")
  goal =
    berth(town.fleet.hulls[name], target) else fail Refusal("{lake.label(target)} is all reeds.")
  town.helms[name] = :paddling(goal)
  goal
}

// Where a hull would be after this turn, if left to its helm and not towed.
pub fn next_square(town: Town, name: Str) -> Square {
  require town.fleet.hulls.has(name)
  claim town.fleet.hulls[name].can_move_to(result)
  claim if town.rope_of(name) is none {
    result == wish_alone(town.fleet.hulls[name], town.course_of(name))
  }

  hull = town.fleet.hulls[name]
  if town.helms.get(name) is some(:paddling(goal)) {
    routes.toward(hull.pace(), hull.square, goal)
  } else {
    rafts.drifted(town, name)
  }
}

// Where each hull would be after this turn, tows included, unless its own appointment overrules it.
fn plan_turn(town: Town) -> Map<Text, Square> {
  claim is_fair_plan(town, result)
  claim every name, hull in town.fleet.hulls {
    if town.rope_of(name) is none { result[name] == wish_alone(hull, town.course_of(name)) }
  }

  var wishes = Map<Text, Square>()
  for name, _ in town.fleet.hulls { wishes[name] = next_square(town, name) }

  // The plan is fair before any tow, and towing keeps it so.
  prove is_fair_plan(town, wishes)
  towing.take_in_tow(town, edit wishes)
  wishes
}

// The canoes that have to give up their wishes in this turn, each with the meeting that calls it.
fn departures_for_meetings(town: Town, wishes: Map<Text, Square>) -> Map<Text, Appointment> {
  var departures = Map<Text, Appointment>()
  for name, hull in town.fleet.hulls {
    if hull.summons(town.fleet.now, wishes[name]) is some(meeting) { departures[name] = meeting }
  }

  departures
}

// Moves every canoe, and the clock, on by one turn.
pub fn advance(edit town: Town, edit news: News) {
  // Only a trader whose own rope is tied to another trader can be towed.
  claim every name, hull in (old town).fleet.hulls {
    is_tied_for_towing(old town, name)
      or town.fleet.hulls[name].square
        == hull.square_after_turn((old town).fleet.now, next_square(old town, name))
  }

  // Whoever is tied to it, a canoe that's tied to nobody moves as it would alone.
  claim every name, hull in (old town).fleet.hulls {
    if (old town).rope_of(name) is none {
      town.fleet.hulls[name].square == hull.square_after_turn(
        (old town).fleet.now,
        wish_alone(hull, (old town).course_of(name)),
      )
    }
  }

  wishes = plan_turn(town)
  departures = departures_for_meetings(town, wishes)
  town.fleet.advance(wishes)
  rafts.slip_stretched_ropes(edit town, edit news)

  for name, hull in town.fleet.hulls {
    if departures.get(name) is some(meeting) {
      town.helms[name] = :paddling(meeting.square)
      news.tell(name, "You set off for your meeting {meeting.label()}.")
    }

    if town.helms.get(name) == :paddling(hull.square) {
      town.helms.swap_remove(name)
      news.tell(name, "You reach {lake.label(hull.square)}.")
    }
  }
}

// Whether every hull has a wish that it could paddle to, which only a tow takes from its own helm.
spec fn is_fair_plan(town: Town, wishes: Map<Text, Square>) -> Bool {
  every name, hull in town.fleet.hulls {
    wishes.get(name) is some(wish)
      and hull.can_move_to(wish)
      and (is_tied_for_towing(town, name) or wish == next_square(town, name))
  }
}

// Where its course or the current would take a canoe that had the lake to itself.
spec fn wish_alone(hull: Hull, course: Square?) -> Square {
  if course is some(goal) { return routes.toward(hull.pace(), hull.square, goal) }
  if lake.terrain(hull.square) is :current(flow)
      and lake.neighbor(hull.square, flow) is some(next)
      and lake.is_water(next) {
    next
  } else {
    hull.square
  }
}
