// Which players are connected. This isn't saved, since a restart disconnects everyone.

pub shared port Presence = Connections { add, remove, names }

// One player may have several connections.
pub type Connections { players: Map<Int, Text> = Map(), opened: Int = 0 }

pub fn Connections.new() -> Connections { Connections {} }

fn Connections.add(edit self, name: Str) -> Int {
  @opened += 1
  @players[@opened] = name
  @opened
}

fn Connections.remove(edit self, id: Int) { @players.swap_remove(id) }

fn Connections.names(self) -> Set<Text> { Set.of(@players.values()) }

// A player counts as connected for as long as this is held.
pub unique type Player { id: Int, pub readonly name: Text } cleanup Presence.remove(id)

pub fn enter(name: Str) -> Player { Player { id: Presence.add(name), name } }

pub fn connected() -> Set<Text> { Presence.names() }
