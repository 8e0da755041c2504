// Audits where each hull goes in a turn: by its helm, in tow, to a meeting or with the current.
import ./appointments { Appointment }
import ./hulls { Hull }
import ./lake
import ./news { News }
import ./paddling
import ./plain_measures { pace_of, squares_apart }
import ./routes
import ./town { Helm, Town }

// ## Where a hull should go

// Where the current takes a hull that isn't paddling. It moves a raft only if it moves its head,
// who has to be neither paddling nor setting off for a meeting.
fn drifted(town: Town, name: Str) -> Int {
  var leader: Text = name
  for _ in 0..town.helms.size {
    :tied(next) = (town.helms.get(leader) else break) else break
    leader = next
  }

  expect town.helms.get(leader) is not some(:tied(_))
  square = town.fleet.hulls[name].square
  if town.helms.has(leader) or summons(town, leader) is not none { return square }

  next = square + match lake.symbol(town.fleet.hulls[leader].square) {
    '>' => 1
    '<' => -1
    'v' => 18
    '^' => -18
    else => 0
  }

  if 0 <= next < 198 and squares_apart(square, next) == 1 and lake.is_water(next) {
    next
  } else {
    square
  }
}

// Where one turn could take a hull from this square, starting with those nearest to `goal`.
pub fn moves_toward(hull: Hull, from: Int, goal: Int) -> List<Int> {
  pace = pace_of(hull)
  squares = List.filled_by(198, at => at).filter(square => routes.turns(pace, from, square) <= 1)
  squares.sorted_by(square => squares_apart(square, goal))
}

// Whether some way of paddling from this square would touch each of those `ahead`, one a turn.
pub fn can_stay_alongside(hull: Hull, from: Int, ahead: [Int]) -> Bool {
  pace = pace_of(hull)
  var places: List<Int> = [from]
  for front in ahead {
    places = [front, front - 18, front - 1, front + 1, front + 18].filter(square => {
      0 <= square < 198
        and squares_apart(square, front) <= 1
        and places.any(place => routes.turns(pace, place, square) <= 1)
    })
  }

  not places.is_empty()
}

// Where a trader who paddles or is towed ends each turn from now on, if nothing changes the trip.
fn trip_of(town: Town, name: Str) -> List<Int> {
  hull = town.fleet.hulls[name]
  if hull.kind is not :trader or hull.diary.any(booked => booked.start <= town.fleet.now) {
    return []
  }

  helm = summons(town, name).map(next => Helm.paddling(next.square)) else town.helms.get(name)
  if helm is not some(:paddling(goal)) { return towed_trip(town, name) }

  var trip = List<Int>()
  while trip.last() != goal {
    trip.push(routes.toward(pace_of(hull), trip.last() else hull.square, goal))
  }

  trip
}

// In each turn a tow gets as near to the canoe in front as its own strokes could. But one that's no
// slower passes over any square from which it would lose its rope, if there's one where it
// wouldn't.
fn towed_trip(town: Town, name: Str) -> List<Int> {
  hull = town.fleet.hulls[name]
  :tied(front) = (town.helms.get(name) else return []) else return []
  if hull.kind is not :trader { return [] }

  is_no_slower = pace_of(hull).strokes >= pace_of(town.fleet.hulls[front]).strokes
  ahead = trip_of(town, front)
  var trip = List<Int>()
  for turn, goal in ahead {
    moves = moves_toward(hull, trip.last() else hull.square, goal)
    square = moves.first_where(move => {
      is_no_slower
        and squares_apart(move, goal) <= 1
        and can_stay_alongside(hull, move, ahead[turn + 1..])
    }) else moves[0]

    trip.push(square)
    if squares_apart(square, goal) > 1 { break }
  }

  trip
}

pub fn towed_to(town: Town, name: Str) -> Int? { towed_trip(town, name).first() }

// The appointment that a hull would be late for, or would leave, if it followed its helm this turn.
fn pressing_appointment(town: Town, name: Str) -> Appointment? {
  hull = town.fleet.hulls[name]
  next = try hull.diary.first()
  wish = towed_to(town, name) else paddling.next_square(town, name)
  arrival = town.fleet.now + 1 + routes.turns(pace_of(hull), wish, next.square)
  if wish != next.square and arrival > next.start { next } else { none }
}

// The appointment that a canoe has to drop its own course for this turn.
pub fn summons(town: Town, name: Str) -> Appointment? {
  next = try pressing_appointment(town, name)
  if town.fleet.now < next.start { next } else { none }
}

// ## Judging a turn

// A hull follows its helm, unless it has to hurry to an appointment or stay at one.
pub fn audit_move(before: Town, name: Str, square: Int) {
  hull = before.fleet.hulls[name]
  expect routes.turns(pace_of(hull), hull.square, square) <= 1

  if pressing_appointment(before, name) is some(next) {
    expect is_step_toward(hull, square, next.square)
  } else if before.helms.get(name) is some(:paddling(goal)) {
    expect is_step_toward(hull, square, goal)
  } else {
    expect square == (towed_to(before, name) else drifted(before, name))
  }
}

fn is_step_toward(hull: Hull, square: Int, goal: Int) -> Bool {
  pace = pace_of(hull)
  routes.turns(pace, square, goal) == max(routes.turns(pace, hull.square, goal) - 1, 0)
}

// A canoe moves just as it would if nobody were tied to it.
pub fn audit_independence(before: Town, name: Str, square: Int) {
  if not before.helms.any((_, helm) => helm == :tied(name)) { return }

  var alone = copy before, unheard = News {}
  alone.helms.retain((_, helm) => helm != :tied(name))
  paddling.advance(edit alone, edit unheard)
  expect alone.fleet.hulls[name].square == square
}

// A trader keeps the helm that they chose until they arrive, their rope slips or it's time to set
// off for a meeting.
pub fn audit_helm(before: Town, after: Town, name: Str) {
  square = after.fleet.hulls[name].square
  helm = summons(before, name).map(next => Helm.paddling(next.square)) else before.helms.get(name)
  is_kept = match helm {
    some(:paddling(goal)) => goal != square
    some(:tied(other)) =>
      after.fleet.hulls.get(other) is some(mate) and squares_apart(square, mate.square) <= 1
    none => false
  }

  expect after.helms.get(name) == if is_kept { helm } else { none }
}
