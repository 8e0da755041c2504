// Finds the ways that a basket can be handed from hull to hull.
import ./fleet { Fleet }
import ./goods { Good }

// The hulls that a basket can be brought alongside, each with the one that would hand it over. The
// hull that it starts from has none.
pub type Reach { givers: Map<Text, Text?> }

// A hull with no room for the basket is reached, but can't hand it on.
pub fn reach(fleet: Fleet, from: Str, good: Good) -> Reach {
  var givers = Map<Text, Text?>(), queue = Deque<Text>()
  givers[from] = none
  queue.push_back(from)
  while queue.pop_front() is some(name) {
    giver = fleet.hulls[name]
    for other, taker in fleet.hulls {
      if not giver.touches(taker) or givers.has(other) { continue }
      givers[other] = name
      if taker.has_room_for(good) { queue.push_back(other) }
    }
  }

  Reach { givers }
}

pub fn Reach.has(self, name: Str) -> Bool { @givers.has(name) }

// A shortest chain, with both of its ends.
pub fn Reach.chain_to(self, name: Str) -> List<Text>? {
  var chain: List<Text> = [name], giver = try @givers.get(name)
  while giver is some(link) {
    chain.push(link)
    giver = @givers[link]
  }

  chain.reversed()
}
