// How long it takes to paddle from one square to another, given the current and the load.
import graph
import ./lake { Direction, Square, square_count }

// A canoe has this many strokes to spend in a turn, and can't save any for the next.
pub table Pace | strokes: Int {
  light        | 6
  laden        | 4
  heavy        | 3
}

// The strokes that it takes to enter a square on this heading, or none if it isn't water.
fn strokes_into(square: Square, heading: Direction) -> Int? {
  match lake.terrain(square) {
    :still => 2
    :hyacinth => 3
    :current(flow) => 2 - (flow.across * heading.across + flow.down * heading.down)
    :reeds | :landing => none
  }
}

// Where these strokes can take a canoe. A square may be listed more than once.
fn within_strokes(from: Square, strokes: Int) -> List<Square> {
  claim terminates

  var reached: List<Square> = [from]
  for heading in Direction.all {
    next = lake.neighbor(from, heading) else continue
    cost = strokes_into(next, heading) else continue

    // allow(deep-input): each step spends at least one of a turn's few strokes
    if cost <= strokes { reached += within_strokes(next, strokes - cost) }
  }

  reached
}

// ## The chart

// The turns between two squares that no water joins. It's longer than a day.
const no_route: u8 = 255

// The fewest turns from each square to each other one.
type Crossings = [[u8; square_count]; square_count]

fn survey(pace: Pace) -> Crossings {
  var moves = List<(Int, Int)>()
  for from in 0..square_count {
    if not lake.is_water(from) { continue }
    for to in Set.of(within_strokes(from, pace.strokes)) { moves.push((from, to)) }
  }

  network = graph.Network.from_edges(square_count, moves) else panic("every move joins two squares")
  one_turn_each = List.filled(moves.size, u32(1))
  var crossings: Crossings = [[no_route; square_count]; square_count]
  for from in 0..square_count {
    paths = network.shortest_paths([from], one_turn_each)
    for to in 0..square_count {
      if paths.cost(to) is some(cost) { crossings[from][to] = u8(cost) }
    }
  }

  crossings
}

const charts: [Crossings; 3] = [survey(:light), survey(:laden), survey(:heavy)]

pub fn turns(pace: Pace, from: Square, to: Square) -> Int { charts[Int(pace)][from][to] }

// Where a canoe is after one turn on a quickest route.
pub fn toward(pace: Pace, from: Square, to: Square) -> Square {
  claim result == to or 0 < turns(pace, result, to) < turns(pace, from, to)

  turns_left = turns(pace, from, to) - 1
  if from == to or turns_left <= 0 { return to }
  within_strokes(from, pace.strokes).first_where(next => turns(pace, next, to) == turns_left)
    else panic("all of the water is connected")
}
