// A slow model of one turn's trading, written from NOTES.md. Of the real rules it shares only the
// chart of travel times, and it should stay that way.
import ./fleet { Sale }
import ./goods { Cargo, Good }
import ./hulls { Hull }
import ./news { Trade }
import ./offers { Offer }
import ./routes { Pace }
import ./town { Town }

fn kilos(cargo: Cargo) -> Int { 10 * cargo.fish + 15 * cargo.produce + 5 * cargo.meals }

pub fn spare_kilos(hull: Hull) -> Int {
  limit = match hull.kind {
    :trader => 100
    :customer => 75
    :landing => 4_000
  }

  limit - kilos(hull.cargo)
}

pub fn pace_of(hull: Hull) -> Pace {
  if kilos(hull.cargo) > 70 { :heavy } else if kilos(hull.cargo) > 30 { :laden } else { :light }
}

pub fn squares_apart(a: Int, b: Int) -> Int { (a / 18 - b / 18).abs() + (a % 18 - b % 18).abs() }

fn with_basket(hull: Hull, good: Good) -> Hull { Hull { ..hull, cargo: hull.cargo.plus(good, 1) } }

// The hulls and the offers as trading leaves them, and the trades in order.
pub data Outcome { hulls: Map<Text, Hull>, offers: List<Offer>, trades: List<Trade> = [] }

// Spreads the basket to every hull that could hold it, until there are no more.
fn Outcome.can_deliver(self, sale: Sale) -> Bool {
  var holders: List<Text> = [sale.seller]
  while not holders.has(sale.buyer) {
    next = @hulls.keys().filter(name => {
      not holders.has(name)
        and holders.any(holder => squares_apart(@hulls[holder].square, @hulls[name].square) <= 1)
        and spare_kilos(with_basket(@hulls[name], sale.good)) >= 0
    })

    if next.is_empty() { return false }
    holders += next
  }

  true
}

fn is_late(hull: Hull, now: Int) -> Bool {
  next = hull.diary.first() else return false
  hull.square != next.square
    and now + routes.turns(pace_of(hull), hull.square, next.square) > next.start
}

// Returns whether a basket could be sold.
pub fn Outcome.sell_one(edit self, sale: Sale, now: Int) -> Bool {
  if @hulls[sale.seller].cargo.count(sale.good) == 0 or not @can_deliver(sale) { return false }
  buyer = with_basket(@hulls[sale.buyer], sale.good)
  if buyer.cowries < sale.price or is_late(buyer, now) { return false }

  @hulls[sale.buyer] = Hull { ..buyer, cowries: buyer.cowries - sale.price }
  edit seller = @hulls[sale.seller]
  seller.cargo = seller.cargo.plus(sale.good, -1)
  seller.cowries += sale.price
  true
}

fn are_matched(town: Town, ask: Offer, bid: Offer) -> Bool {
  bid.side is :buy
    and ask.good == bid.good
    and ask.price <= bid.price
    and ask.owner != bid.owner
    and (ask.partner else bid.owner) == bid.owner
    and (bid.partner else ask.owner) == ask.owner
    and [ask.owner, bid.owner].any(name => town.fleet.hulls[name].kind is :trader)
}

// The positions of each ask and bid that match, in the order that they're served.
fn queue(town: Town) -> List<(Int, Int)> {
  var pairs = List<(Int, Int)>()
  for a, ask in town.offers {
    if ask.side is :buy { continue }
    for b, bid in town.offers {
      if are_matched(town, ask, bid) { pairs.push((a, b)) }
    }
  }

  pairs.sorted_by(((a, b)) => {
    (ask, bid) = (town.offers[a], town.offers[b])
    can_name = town.fleet.hulls[bid.owner].kind is :trader
    is_bargain = bid.partner is not none or (ask.partner is not none and not can_name)
    unnamed = if ask.partner is none { 1 } else { 0 }
    seller_rank = if is_bargain { (unnamed, ask.price, a) } else { (ask.price, unnamed, a) }
    (not is_bargain, seller_rank, (bid.partner is none, -bid.price, b))
  })
}

pub fn settle(town: Town) -> Outcome {
  var outcome = Outcome { hulls: town.fleet.hulls, offers: town.offers }
  for (a, b) in queue(town) {
    (ask, bid) = (town.offers[a], town.offers[b])
    sale = Sale { seller: ask.owner, buyer: bid.owner, good: ask.good, price: ask.price }
    var baskets = 0
    while outcome.offers[a].baskets > 0
        and outcome.offers[b].baskets > max(bid.baskets - 3, 0)
        and outcome.sell_one(sale, town.fleet.now) {
      baskets += 1
      for at in [a, b] { outcome.offers[at].baskets -= 1 }
    }

    if baskets > 0 { outcome.trades.push(Trade { sale, baskets }) }
  }

  outcome.offers.retain(offer => offer.baskets > 0)
  outcome
}
