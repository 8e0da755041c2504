// Which players are connected, and which connections may act for them. This isn't saved, since a
// restart disconnects everyone.
import tasks

const max_per_trader = 4
const displacements = tasks.Notify.new()

pub shared port Presence = Connections { add, admit, remove, is_admitted, names }

pub type Connections {
  players: Map<Int, Text> = Map(),
  admitted: Map<Text, List<Int>> = Map(),  // The connections that may act, oldest first.
  opened: Int = 0,
}
  // No more than four connections can act for a trader.
  claim every _, ids in @admitted { ids.size <= 4 }

pub fn Connections.new() -> Connections { Connections {} }

fn Connections.add(edit self, name: Str) -> Int {
  claim result > old @opened and result == @opened and identical(@admitted, old @admitted)

  @opened += 1
  @players[@opened] = name
  @opened
}

fn Connections.admit(edit self, name: Str, id: Int) {
  spec earlier = (old @admitted).get(name) else []

  // Only a fifth connection displaces another, and that's the same trader's oldest.
  claim @admitted.get(name) == if earlier.size < 4 { earlier + [id] } else { earlier[1..] + [id] }
  claim every other: Text {
    other == name or @admitted.get(other) == (old @admitted).get(other)
  }

  edit ids = @admitted.get_or_insert(name, [])
  if ids.size == max_per_trader { displacements.derive(ids.remove(0)).wake_all() }
  ids.push(id)
}

fn Connections.remove(edit self, name: Str, id: Int) {
  // One connection's ending displaces no other.
  claim every trader: Text {
    every other: Int {
      @is_admitted(trader, other)
        == ((old self).is_admitted(trader, other) and (trader != name or other != id))
    }
  }

  @players.swap_remove(id)
  edit ids = @admitted.get(name) else return
  ids.retain(other => other != id)
  if ids.is_empty() { @admitted.swap_remove(name) }
}

fn Connections.is_admitted(self, name: Str, id: Int) -> Bool {
  @admitted.get(name) is some(ids) and ids.has(id)
}

fn Connections.names(self) -> Set<Text> { Set.of(@players.values()) }

// A player counts as connected for as long as this is held.
pub unique type Player { id: Int, pub readonly name: Text } cleanup Presence.remove(name, id)

pub fn enter(name: Str) -> Player { Player { id: Presence.add(name), name } }

// Lets this connection act, in place of the trader's oldest if they have too many.
pub fn Player.admit(self) { Presence.admit(@name, @id) }

pub fn Player.can_act(self) -> Bool { Presence.is_admitted(@name, @id) }

pub fn Player.wait_until_displaced(self) {
  _ = displacements.derive(@id).wait_until(forever, () => not @can_act())
}

pub fn connected() -> Set<Text> { Presence.names() }
