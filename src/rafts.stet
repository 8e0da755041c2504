// Each canoe has one rope, which it can tie to another. The ropes never make a loop, so a raft has
// one canoe that's tied to nobody, and the rest drift as that one does unless they're in tow.
import ./lake { Direction, Square }
import ./news { News }
import ./refusal { Refusal }
import ./town { Town }

// The canoe that this one is tied to, the one that that's tied to, and so on to the raft's leader.
pub fn line_ahead(town: Town, name: Str) -> List<Str> {
  claim if town.rope_of(name) is none { result.is_empty() }

  var line = List<Str>()
  while town.helms.get(line.last() else name) is some(:tied(front)) { line.push(front) }

  line
}

// A canoe that's tied to nobody leads itself.
pub fn leader(town: Town, name: Str) -> Text { line_ahead(town, name).last() else name }

pub fn mates(town: Town, name: Str) -> List<Text> {
  own_leader = leader(town, name)
  town.fleet.hulls.keys().filter(other => other != name and leader(town, other) == own_leader)
}

// ## Drifting

// Where the current takes a hull that's neither paddling nor in tow. It goes the way that its
// leader drifts, unless that would run it aground.
pub fn drifted(town: Town, name: Str) -> Square {
  square = town.fleet.hulls[name].square
  head = leader(town, name)
  :current(flow) = lake.terrain(town.fleet.hulls[head].square) else return square
  if head != name and is_under_way(town, head, flow) { square } else { downstream(square, flow) }
}

// Whether a leader paddles in this turn, by its helm or to set off for a meeting.
fn is_under_way(town: Town, head: Str, flow: Direction) -> Bool {
  hull = town.fleet.hulls[head]
  town.helms.has(head) or hull.summons(town.fleet.now, downstream(hull.square, flow)) is not none
}

fn downstream(square: Square, flow: Direction) -> Square {
  if lake.neighbor(square, flow) is some(next) and lake.is_water(next) { next } else { square }
}

// ## Ropes

pub fn tie(edit town: Town, edit news: News, name: Str, other: Str) {
  hull = town.find(other)
  if other == name or hull.kind is :landing {
    fail Refusal("You can only tie up to another canoe.")
  }

  if not hull.touches(town.fleet.hulls[name]) { fail Refusal("{other} isn't alongside.") }
  if leader(town, other) == leader(town, name) {
    fail Refusal("You're in one raft with {other} already.")
  }

  make_fast(edit town, edit news, name, other)
}

pub fn make_fast(edit town: Town, edit news: News, name: Str, other: Str) {
  if leader(town, name) == leader(town, other) { panic("a rope within one raft could make a loop") }
  town.helms[name] = :tied(other)
  news.tell(other, "{name} ties up to you.")
}

// Lets go of the canoe's own rope, and of any that are tied to it.
pub fn untie(edit town: Town, edit news: News, name: Str) {
  if mates(town, name).is_empty() { fail Refusal("You aren't in a raft.") }
  for owner, helm in copy town.helms {
    if helm is :tied(other) and (owner == name or other == name) {
      slip_rope(edit town, edit news, owner, other)
    }
  }
}

// A rope holds only while its canoes touch.
pub fn slip_stretched_ropes(edit town: Town, edit news: News) {
  for owner, helm in copy town.helms {
    if helm is :tied(other) and not town.fleet.hulls[owner].touches(town.fleet.hulls[other]) {
      slip_rope(edit town, edit news, owner, other)
    }
  }
}

fn slip_rope(edit town: Town, edit news: News, owner: Str, other: Str) {
  town.helms.swap_remove(owner)
  news.tell(owner, "You're no longer tied to {other}.")
  news.tell(other, "{owner} is no longer tied to you.")
}
