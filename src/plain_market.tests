// A slow model of one turn's trading, written from NOTES.md. Of the real rules it shares only the
// chart of travel times, and it should stay that way.
import ./fleet { Sale }
import ./goods { Good }
import ./hulls { Hull }
import ./news { Trade }
import ./offers { Offer }
import ./plain_measures { pace_of, spare_kilos, squares_apart }
import ./routes
import ./town { Town }

fn with_basket(hull: Hull, good: Good) -> Hull { Hull { ..hull, cargo: hull.cargo.plus(good, 1) } }

// The hulls and the offers as trading leaves them, and the trades in order.
pub data Outcome { hulls: Map<Text, Hull>, offers: List<Offer>, trades: List<Trade> = [] }

// Spreads the basket to every hull that could hold it, until there are no more.
pub fn Outcome.can_deliver(self, sale: Sale) -> Bool {
  var holders: List<Text> = [sale.seller]
  while not holders.has(sale.buyer) {
    next = @hulls.keys().filter(name => {
      not holders.has(name)
        and holders.any(holder => squares_apart(@hulls[holder].square, @hulls[name].square) <= 1)
        and spare_kilos(with_basket(@hulls[name], sale.good)) >= 0
    })

    if next.is_empty() { return false }
    holders += next
  }

  true
}

fn is_late(hull: Hull, now: Int) -> Bool {
  next = hull.diary.first() else return false
  hull.square != next.square
    and now + routes.turns(pace_of(hull), hull.square, next.square) > next.start
}

pub fn Outcome.can_sell(self, sale: Sale, now: Int) -> Bool {
  if @hulls[sale.seller].cargo.count(sale.good) == 0 or not @can_deliver(sale) { return false }
  buyer = with_basket(@hulls[sale.buyer], sale.good)
  buyer.cowries >= sale.price and not is_late(buyer, now)
}

pub fn Outcome.sell_one(edit self, sale: Sale) {
  for (name, baskets) in [(sale.buyer, 1), (sale.seller, -1)] {
    edit hull = @hulls[name]
    hull.cargo = hull.cargo.plus(sale.good, baskets)
    hull.cowries -= baskets * sale.price
  }
}

fn are_matched(town: Town, ask: Offer, bid: Offer) -> Bool {
  bid.side is :buy
    and ask.good == bid.good
    and ask.price <= bid.price
    and ask.owner != bid.owner
    and (ask.partner else bid.owner) == bid.owner
    and (bid.partner else ask.owner) == ask.owner
    and [ask.owner, bid.owner].any(name => town.fleet.hulls[name].kind is :trader)
}

// The positions of an ask and a bid that match, and what they'd trade.
pub data Pair { a: Int, b: Int, sale: Sale, is_bargain: Bool }

pub fn pairs_in(town: Town) -> List<Pair> {
  var pairs = List<Pair>()
  for a, ask in town.offers {
    if ask.side is :buy { continue }
    for b, bid in town.offers {
      if not are_matched(town, ask, bid) { continue }
      sale = Sale { seller: ask.owner, buyer: bid.owner, good: ask.good, price: ask.price }
      can_name = town.fleet.hulls[bid.owner].kind is :trader
      is_bargain = bid.partner is not none or (ask.partner is not none and not can_name)
      pairs.push(Pair { a, b, sale, is_bargain })
    }
  }

  pairs
}

// In the order that they're served.
fn queue(town: Town) -> List<Pair> {
  pairs_in(town).sorted_by(pair => {
    Pair { a, b, is_bargain, .. } = pair
    (ask, bid) = (town.offers[a], town.offers[b])
    unnamed = if ask.partner is none { 1 } else { 0 }
    seller_rank = if is_bargain { (unnamed, ask.price, a) } else { (ask.price, unnamed, a) }
    (not is_bargain, seller_rank, (bid.partner is none, -bid.price, b))
  })
}

fn Outcome.can_trade(self, town: Town, pair: Pair) -> Bool {
  allowance = if @hulls[pair.sale.buyer].model is :barge { 6 } else { 3 }
  @offers[pair.a].baskets > 0
    and @offers[pair.b].baskets > max(town.offers[pair.b].baskets - allowance, 0)
    and @can_sell(pair.sale, town.fleet.now)
}

// Whether two pairs are served by one offer to sell, at one place in the queue.
fn share_a_stall(pair: Pair, other: Pair) -> Bool {
  pair.a == other.a and pair.is_bargain == other.is_bargain
}

// Whether `pair` waits for an earlier one that can trade after all.
fn gives_way(town: Town, pair: Pair, other: Pair) -> Bool {
  Sale { seller, buyer, good, .. } = pair.sale
  if other.sale.good != good or share_a_stall(pair, other) { return false }

  is_caller = not pair.is_bargain and town.fleet.hulls[buyer].kind is :trader
  if not other.is_bargain { return is_caller and other.b == pair.b }

  is_named_bargain = pair.is_bargain and town.offers[pair.a].partner is not none
  (is_caller and other.sale.buyer == buyer)
    or (other.sale.seller == seller
      and town.fleet.hulls[seller].kind is :trader
      and not is_named_bargain)
}

fn Outcome.serve(edit self, town: Town, pair: Pair, earlier: [Pair]) {
  var is_new_trade = true
  while @can_trade(town, pair) {
    better = earlier.first_where(other => gives_way(town, pair, other) and @can_trade(town, other))
    if better is some(rival) {
      for at, other in earlier {
        is_his = other.sale.seller == rival.sale.seller and other.sale.good == rival.sale.good
        if is_his
            and (other.is_bargain or not rival.is_bargain)
            and not share_a_stall(pair, other) {
          @serve(town, other, earlier[..at])
        }
      }

      is_new_trade = true
      continue
    }

    @sell_one(pair.sale)
    for at in [pair.a, pair.b] { @offers[at].baskets -= 1 }
    if replace(edit is_new_trade, false) {
      @trades.push(Trade { sale: pair.sale, baskets: 1 })
    } else {
      @trades[@trades.size - 1].baskets += 1
    }
  }
}

pub fn settle(town: Town) -> Outcome {
  var outcome = Outcome { hulls: town.fleet.hulls, offers: town.offers }
  pairs = queue(town)
  for at, pair in pairs { outcome.serve(town, pair, pairs[..at]) }
  outcome.offers.retain(offer => offer.baskets > 0)
  outcome
}
