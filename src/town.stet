// The whole game as one plain value. The modules that change it use no ports.
import ./fleet { Fleet }
import ./hulls { Hull }
import ./lake { Square }
import ./offers { Offer }
import ./refusal { Refusal }

pub type Helm = paddling(Square)

pub data Town {
  day: Int = 0,
  fleet: Fleet = Fleet(),
  helms: Map<Text, Helm> = Map(),  // A canoe that isn't here is resting.
  offers: List<Offer> = [],        // Oldest first.
}

// Looks up a name that a player typed.
pub fn Town.find(self, name: Str) -> Hull {
  @fleet.hulls.get(name) else fail Refusal("There's nobody called {name} on the lake.")
}

pub fn Town.is_trader(self, name: Str) -> Bool { @fleet.hulls.get(name)?.kind == :trader }

pub fn Town.traders(self) -> List<Text> { @fleet.hulls.keys().filter(name => @is_trader(name)) }

// Takes a hull off the lake, along with everything that refers to it.
pub fn Town.haul_out(edit self, name: Str) -> Hull {
  hull = @fleet.hulls[name]
  @fleet.haul_out(name)
  @helms.swap_remove(name)
  @offers.retain(offer => offer.owner != name and offer.partner != name)
  hull
}
