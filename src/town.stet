// The whole game as one plain value. The modules that change it use no ports.
import ./fleet { Fleet }
import ./hulls { Hull }
import ./lake { Square }
import ./refusal { Refusal }

pub type Helm = paddling(Square)

pub data Town {
  day: Int = 0,
  fleet: Fleet = Fleet(),
  helms: Map<Text, Helm> = Map(),  // A canoe that isn't here is resting.
}

// Looks up a name that a player typed.
pub fn Town.find(self, name: Str) -> Hull {
  @fleet.hulls.get(name) else fail Refusal("There's nobody called {name} on the lake.")
}
