// How long it takes to paddle from one square to another, given the current and the load.
import graph
import ./lake { Direction, Square, square_count }

// A canoe has this many strokes to spend in a turn, and can't save any for the next.
pub table Pace | strokes: Int {
  swift        | 8
  brisk        | 6
  steady       | 4
  slow         | 3
}

// What a canoe may do with so many strokes, as NOTES.md has it: go from square to square across
// their sides, on water all the way.
pub spec fn can_paddle(from: Square, to: Square, strokes: Int) -> Bool {
  decreases max(strokes, 0)

  from == to or any heading: Direction {
    lake.neighbor(from, heading) is some(next)
      and lake.is_water(next)
      and effort(next, heading) <= strokes
      and can_paddle(next, to, strokes - effort(next, heading))
  }
}

spec fn effort(square: Square, heading: Direction) -> Int {
  match lake.terrain(square) {
    :current(flow) if flow == heading => 1
    :current(flow) if flow.across == -heading.across and flow.down == -heading.down => 3
    :hyacinth => 3
    else => 2
  }
}

// A canoe never jumps, or runs aground.
pub proof fn paddling_stays_near(from: Square, to: Square, strokes: Size) {
  require can_paddle(from, to, strokes)
  claim lake.distance(from, to) <= strokes
  claim from == to or lake.is_water(to)

  prove every heading: Direction {
    if lake.neighbor(from, heading) is some(next)
        and lake.is_water(next)
        and effort(next, heading) <= strokes
        and can_paddle(next, to, strokes - effort(next, heading)) {
      lake.distance(from, to) <= strokes and lake.is_water(to)
    }
  } by {
    if lake.neighbor(from, heading) is some(step) {
      paddling_stays_near(step, to, strokes - effort(step, heading))
    }
  }
}

// The strokes that it takes to enter a square on this heading, or none if it isn't water.
fn strokes_into(square: Square, heading: Direction) -> Int? {
  claim result == if lake.is_water(square) { effort(square, heading) } else { none }

  match lake.terrain(square) {
    :still => 2
    :hyacinth => 3
    :current(flow) => 2 - (flow.across * heading.across + flow.down * heading.down)
    :reeds | :landing => none
  }
}

// Where these strokes can take a canoe. A square may be listed more than once.
fn within_strokes(from: Square, strokes: Int) -> List<Square> {
  claim terminates
  claim every to: Square { result.has(to) == can_paddle(from, to, strokes) }

  var reached: List<Square> = [from]
  for heading in Direction.all {
    next = lake.neighbor(from, heading) else continue
    cost = strokes_into(next, heading) else continue

    // allow(deep-input): each step spends at least one of a turn's few strokes
    if cost <= strokes { reached += within_strokes(next, strokes - cost) }
  }

  reached
}

// ## The chart

// The turns between two squares that no water joins. It's longer than a day.
const no_route: u8 = 255

// The fewest turns from each square to each other one.
type Crossings = [[u8; square_count]; square_count]

fn survey(pace: Pace) -> Crossings {
  var moves = List<(Int, Int)>()
  for from in 0..square_count {
    if not lake.is_water(from) { continue }
    for to in Set.of(within_strokes(from, pace.strokes)) { moves.push((from, to)) }
  }

  network = graph.Network.from_edges(square_count, moves) else panic("every move joins two squares")
  one_turn_each = List.filled(moves.size, u32(1))
  var crossings: Crossings = [[no_route; square_count]; square_count]
  for from in 0..square_count {
    paths = network.shortest_paths([from], one_turn_each)
    for to in 0..square_count {
      if paths.cost(to) is some(cost) { crossings[from][to] = u8(cost) }
    }
  }

  crossings
}

const charts: [Crossings; 4] = [survey(:swift), survey(:brisk), survey(:steady), survey(:slow)]

pub fn turns(pace: Pace, from: Square, to: Square) -> Int { charts[Int(pace)][from][to] }

// Where a canoe is after one turn on a quickest route.
pub fn toward(pace: Pace, from: Square, to: Square) -> Square {
  claim can_paddle(from, result, pace.strokes)
  claim result == to or 0 < turns(pace, result, to) < turns(pace, from, to)

  if from == to { return to }
  turns_left = turns(pace, from, to) - 1
  within_strokes(from, pace.strokes)
      .first_where(next => next == to or (turns_left > 0 and turns(pace, next, to) == turns_left))
    else panic("all of the water is connected")
}

// Where a canoe is after each turn on that route. Staying put counts as one turn.
pub fn trip(pace: Pace, from: Square, to: Square) -> List<Square> {
  var squares = List<Square>(), here = from
  loop {
    here = toward(pace, here, to)
    squares.push(here)
    if here == to { return squares }
  }
}

// The square that one turn can reach that's nearest to `to`, and of those the first on the map.
pub fn nearest_in_reach(pace: Pace, from: Square, to: Square) -> Square {
  claim can_paddle(from, result, pace.strokes)
  claim if can_paddle(from, to, pace.strokes) { result == to }

  within_strokes(from, pace.strokes).min_by(next => (lake.distance(next, to), next))
    else panic("a canoe can stay where it is")
}
