// Decides who goes first in a turn's trading. The offers are lined up once, and a deal that comes
// later in the queue still gives way to an earlier one where rule 9 or 15 of NOTES.md says so.
import ./fleet { Sale }
import ./offers { Offer }
import ./town { Town }

// An offer to sell, and the offers to buy that it serves, in order. Each is a position in the
// town's offers. An offer to sell may have two stalls, one of them for its private bargains.
pub data Stall { ask: Int, bids: List<Int>, is_private: Bool }

// One stall's business with one of its buyers. `place` is the stall's place in the queue.
pub data Deal { place: Int, ask: Int, bid: Int, is_private: Bool }

pub type Queue {
  pub readonly stalls: List<Stall>,
  allowances: List<Int>,  // How many more baskets each of the town's offers may buy in this turn.
}

// ## Lining up

// Private bargains go first. Then the cheapest seller serves the highest bidder, oldest first.
pub fn line_up(town: Town) -> Queue {
  Queue {
    stalls: stalls_of_round(town, is_private: true) + stalls_of_round(town, is_private: false),
    allowances: town.offers.map(offer => town.fleet.hulls[offer.owner].model.baskets_per_turn),
  }
}

fn stalls_of_round(town: Town, is_private: Bool) -> List<Stall> {
  positions =
    List.filled_by(town.offers.size, at => at).sorted_by(at => rank(town.offers[at], is_private))
  all_bids = positions.filter(at => town.offers[at].side is :buy)

  var stalls = List<Stall>()
  for ask in positions.filter(at => town.offers[at].side is :sell) {
    bids = all_bids.filter(bid => {
      offers.agreed_price(town.offers[ask], town.offers[bid]) is not none
        and is_private_bargain(town, town.offers[ask], town.offers[bid]) == is_private
        and involves_a_trader(town, town.offers[ask], town.offers[bid])
    })

    if not bids.is_empty() { stalls.push(Stall { ask, bids, is_private }) }
  }

  stalls
}

// Naming a partner beats a better price among private bargains. Otherwise it only breaks a tie.
fn rank(offer: Offer, is_private_round: Bool) -> (Bool, Int, Bool) {
  names_nobody = offer.partner is none
  price_rank = if offer.side is :sell { offer.price } else { -offer.price }
  (is_private_round and names_nobody, price_rank, names_nobody)
}

// A trader has a private bargain only with a seller whom they name. Other buyers can't name anyone,
// so it's enough for the seller to name them.
fn is_private_bargain(town: Town, ask: Offer, bid: Offer) -> Bool {
  bid.partner is not none or (ask.partner is not none and not town.is_trader(bid.owner))
}

// Landings and customers trade only with traders.
fn involves_a_trader(town: Town, ask: Offer, bid: Offer) -> Bool {
  town.is_trader(ask.owner) or town.is_trader(bid.owner)
}

// ## Deals

pub fn Queue.deal(self, place: Int, bid: Int) -> Deal {
  Deal { place, ask: @stalls[place].ask, bid, is_private: @stalls[place].is_private }
}

pub fn Deal.sale(self, town: Town) -> Sale {
  (ask, bid) = (town.offers[@ask], town.offers[@bid])
  price = offers.agreed_price(ask, bid) else panic("only offers that agree are lined up")
  Sale { seller: ask.owner, buyer: bid.owner, good: ask.good, price }
}

// How many more baskets the deal's offers allow in this turn.
pub fn Queue.baskets_due(self, town: Town, deal: Deal) -> Int {
  min(@allowances[deal.bid], min(town.offers[deal.ask].baskets, town.offers[deal.bid].baskets))
}

pub fn Queue.use_allowance(edit self, deal: Deal, baskets: Int) { @allowances[deal.bid] -= baskets }

// ## Giving way

// An earlier deal that still has baskets due, and goes first if it can be made after all.
pub data Rival { sale: Sale, is_private: Bool }

// Best first. Each is for this deal's good, and has its seller or its buyer.
pub fn Queue.rivals(self, town: Town, deal: Deal) -> List<Rival> {
  good = town.offers[deal.ask].good
  var rivals = List<Rival>()
  for place, stall in @stalls[..deal.place] {
    if town.offers[stall.ask].good != good or town.offers[stall.ask].baskets == 0 { continue }

    for bid in stall.bids {
      earlier = @deal(place, bid)
      gives_way = is_better_seller(town, deal, earlier)
        or is_buyers_own_bargain(town, deal, earlier)
        or is_sellers_own_bargain(town, deal, earlier)
      if gives_way and @baskets_due(town, earlier) > 0 {
        rivals.push(Rival { sale: earlier.sale(town), is_private: earlier.is_private })
      }
    }
  }

  rivals
}

// Rule 9: a trader's call to buy takes each basket from the best seller who can hand it over.
fn is_better_seller(town: Town, deal: Deal, earlier: Deal) -> Bool {
  earlier.bid == deal.bid and is_traders_call(town, town.offers[deal.bid])
}

// Rule 15, for a buyer: a trader's call to buy waits for their own private bargains.
fn is_buyers_own_bargain(town: Town, deal: Deal, earlier: Deal) -> Bool {
  bid = town.offers[deal.bid]
  earlier.is_private and town.offers[earlier.bid].owner == bid.owner and is_traders_call(town, bid)
}

// Rule 15, for a seller: a trader's call to sell waits for their own private bargains, even if a
// buyer took it up by name. So does their offer by name to a trader who only called out.
fn is_sellers_own_bargain(town: Town, deal: Deal, earlier: Deal) -> Bool {
  ask = town.offers[deal.ask]
  earlier.is_private
    and (ask.partner is none or not deal.is_private)
    and town.offers[earlier.ask].owner == ask.owner
    and town.is_trader(ask.owner)
}

fn is_traders_call(town: Town, offer: Offer) -> Bool {
  offer.partner is none and town.is_trader(offer.owner)
}

// Whether a stall is served again when a rival goes first. Its seller serves all of his buyers of
// that good in their order, so that none of them jumps the queue. But a private bargain brings only
// other private ones along.
pub fn Rival.brings_along(self, town: Town, stall: Stall) -> Bool {
  ask = town.offers[stall.ask]
  (stall.is_private or not @is_private) and ask.good == @sale.good and ask.owner == @sale.seller
}
