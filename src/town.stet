// The whole game as one plain value. The modules that change it use no ports.
import ./fleet { Fleet }
import ./hulls { Hull }
import ./lake { Square }
import ./news { News }
import ./offers { Offer }
import ./refusal { Refusal }

pub type Helm = paddling(Square) | tied(Text)

pub data Town {
  day: Int = 0,
  fleet: Fleet = Fleet(),
  helms: Map<Text, Helm> = Map(),  // A canoe that isn't here is resting.
  offers: List<Offer> = [],        // Oldest first.
}

// Looks up a name that a player typed.
pub fn Town.find(self, name: Str) -> Hull {
  @fleet.hulls.get(name) else fail Refusal("There's nobody called {name} on the lake.")
}

pub fn Town.is_trader(self, name: Str) -> Bool { @fleet.hulls.get(name)?.kind == :trader }

pub fn Town.traders(self) -> List<Text> { @fleet.hulls.keys().filter(name => @is_trader(name)) }

// A bargain that's left unfinished is a missed connection, and so is a buyer whom nobody served.
pub fn Town.expire_offers(edit self, edit news: News, has_expired: fn(Offer) -> Bool) {
  for offer in @offers.filter(has_expired) {
    if offer.partner is some(partner) {
      news.add_miss([offer.owner, partner], "{offer.owner} never got to {offer.terms()}.")
    } else if offer.side is :buy {
      news.add_miss(
        [offer.owner],
        "{offer.owner} went without {offer.good.counted(offer.baskets)}.",
      )
    }
  }

  @offers.retain(offer => not has_expired(offer))
}

// Takes a hull off the lake, along with everything that refers to it.
pub fn Town.haul_out(edit self, edit news: News, name: Str) -> Hull {
  hull = @fleet.hulls[name]
  @fleet.haul_out(name)
  @helms.retain((owner, helm) => owner != name and helm != :tied(name))
  @expire_offers(edit news, offer => offer.owner == name or offer.partner == name)
  hull
}
