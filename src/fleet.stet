// Every hull on the lake. Only this module can change one, so other code proposes what should
// happen, and the rules here decide.
import server/store
import ./clock { Turn }
import ./goods { Good, Price }
import ./hulls { Hull }
import ./lake { Square }

pub type Fleet { pub readonly now: Turn = 0, pub readonly hulls: Map<Text, Hull> = Map() }
  // No canoe is ever overloaded.
  claim every _, hull in @hulls { hull.cargo.kilos() <= hull.kind.max_kilos }

pub Fleet is store.Row

pub fn Fleet.new() -> Fleet { Fleet {} }

pub fn Fleet.launch(edit self, name: Str, take hull: Hull) {
  require not @hulls.has(name), not hull.is_overloaded()

  @hulls[name] = hull
}

pub fn Fleet.haul_out(edit self, name: Str) { @hulls.retain((other, _) => other != name) }

// ## Time

// Moves each hull to the square that it wishes to be on at the next turn.
pub fn Fleet.advance(edit self, wishes: Map<Text, Square>) {
  require @now < clock.dusk

  for name, edit hull in @hulls { hull.square = wishes[name] }
  @now += 1
}

pub fn Fleet.begin_day(edit self) { @now = 0 }

// ## Trading

// One basket, and what's paid for it.
pub data Sale { seller: Text, buyer: Text, good: Good, price: Price } where seller != buyer

// Why a basket can't change hands.
pub type Hitch = no_chain | no_stock | no_room | no_cowries

// Whether each hull touches the next, and the next has room to take the basket from it.
fn Fleet.can_hand_along(self, chain: [Text], good: Good) -> Bool {
  every i in 1..chain.size {
    @hulls.get(chain[i - 1]) is some(giver)
      and @hulls.get(chain[i]) is some(taker)
      and giver.touches(taker)
      and taker.has_room_for(good)
  }
}

// Hands a basket from the first hull in `chain` to the last, and its price back.
pub fn Fleet.pass_basket(edit self, sale: Sale, chain: [Text]) fails Hitch {
  require @hulls.has(sale.seller), @hulls.has(sale.buyer)

  spec before = old @hulls

  // The basket goes from hull to touching hull, and overloads none of them on its way.
  claim if succeeds { chain.first() == sale.seller and chain.last() == sale.buyer }
  claim if succeeds {
    every i in 1..chain.size {
      before.get(chain[i - 1]) is some(giver)
        and before.get(chain[i]) is some(taker)
        and giver.touches(taker)
        and taker.cargo.kilos() + sale.good.kilos <= taker.kind.max_kilos
    }
  }

  // One basket is swapped for its price, and nobody else gains or loses anything.
  claim if succeeds {
    has_gained(before[sale.buyer], @hulls[sale.buyer], sale.good, 1, -sale.price)
      and has_gained(before[sale.seller], @hulls[sale.seller], sale.good, -1, sale.price)
  }

  claim every name: Text {
    name == sale.seller or name == sale.buyer or @hulls.get(name) == before.get(name)
  }

  claim if fails { identical(self, old self) }

  var seller = @hulls[sale.seller], buyer = @hulls[sale.buyer]
  if seller.cargo.count(sale.good) == 0 { fail Hitch.no_stock }
  if buyer.cowries < sale.price { fail Hitch.no_cowries }
  if not buyer.has_room_for(sale.good) { fail Hitch.no_room }

  joins_them = chain.first() == sale.seller and chain.last() == sale.buyer
  if not (joins_them and @can_hand_along(chain, sale.good)) { fail Hitch.no_chain }

  seller.cargo = seller.cargo.plus(sale.good, -1)
  seller.cowries += sale.price
  buyer.cargo = buyer.cargo.plus(sale.good, 1)
  buyer.cowries -= sale.price
  @hulls[sale.seller] = seller
  @hulls[sale.buyer] = buyer
}

spec fn has_gained(before: Hull, after: Hull, good: Good, baskets: Int, cowries: Int) -> Bool {
  after.cowries == before.cowries + cowries and every kind: Good {
    after.cargo.count(kind) == before.cargo.count(kind) + if kind == good { baskets } else { 0 }
  }
}
