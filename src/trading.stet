// Runs a turn's trading: offers that agree trade whenever a chain of hulls joins their owners.
import ./chains { Reach }
import ./fleet { Fleet, Hitch, Sale }
import ./goods { Good }
import ./ledger
import ./news { News, Trade }
import ./offers { Offer }
import ./town { Town }

pub fn trade(edit town: Town, edit news: News) {
  // Nobody trades on terms that they didn't offer, or more baskets in all than they offered.
  claim ledger.are_agreed(old town.offers, old news.trades, news.trades)
  claim ledger.offers_add_up(old town.offers, town.offers, old news.trades, news.trades)

  // Every basket and cowrie that changes hands is reported, and nothing else is.
  claim ledger.holdings_add_up(old town.fleet, town.fleet, old news.trades, news.trades)

  fill_offers(edit town, edit news)
  town.offers.retain(offer => offer.baskets > 0)
}

fn fill_offers(edit town: Town, edit news: News) {
  claim is_fair(old town, town, old news.trades, news.trades)

  queue = line_up(town)
  var allowances = town.offers.map(offer => town.fleet.hulls[offer.owner].model.baskets_per_turn)
  for at, stall in queue {
    invariant is_fair(old town, town, old news.trades, news.trades)

    serve_stall(edit town, edit news, stall, queue[..at], edit allowances)
  }
}

// What holds at each step of trading, while every offer is still in its place.
spec fn is_fair(before: Town, after: Town, earlier: [Trade], later: [Trade]) -> Bool {
  ledger.are_agreed(before.offers, earlier, later)
    and ledger.offers_add_up(before.offers, after.offers, earlier, later)
    and ledger.holdings_add_up(before.fleet, after.fleet, earlier, later)
    and after.offers.size == before.offers.size
    and every at, offer in after.offers {
      offer == Offer { ..before.offers[at], baskets: offer.baskets, was_warned: offer.was_warned }
        and offer.baskets <= before.offers[at].baskets
    }
}

// An offer to sell, and the offers to buy that it serves, in order. Each is a position in the
// town's offers.
data Stall { ask: Int, bids: List<Int>, is_private: Bool }

// Private bargains go first. Then the cheapest seller serves the highest bidder, oldest first.
fn line_up(town: Town) -> List<Stall> {
  var queue = List<Stall>()
  for is_private_round in [true, false] {
    positions = List
      .filled_by(town.offers.size, at => at)
      .sorted_by(at => priority(town.offers[at], is_private_round))
    bids = positions.filter(at => town.offers[at].side is :buy)
    for ask in positions.filter(at => town.offers[at].side is :sell) {
      suitors = bids.filter(bid => {
        offers.agreed_price(town.offers[ask], town.offers[bid]) is not none
          and is_private(town, town.offers[ask], town.offers[bid]) == is_private_round
      })

      if not suitors.is_empty() {
        queue.push(Stall { ask, bids: suitors, is_private: is_private_round })
      }
    }
  }

  queue
}

// A trader has a private bargain only with a seller whom they name. Other buyers can't name anyone,
// so it's enough for the seller to name them.
fn is_private(town: Town, ask: Offer, bid: Offer) -> Bool {
  bid.partner is not none or (ask.partner is not none and not town.is_trader(bid.owner))
}

// Naming a partner beats a better price among private bargains. Otherwise it only breaks a tie.
fn priority(offer: Offer, is_private_round: Bool) -> (Bool, Int, Bool) {
  names_nobody = offer.partner is none
  price_rank = if offer.side is :sell { offer.price } else { -offer.price }
  (is_private_round and names_nobody, price_rank, names_nobody)
}

// The stalls `ahead` have been served already. But a sale can let one of those sellers deliver
// after all. If he's then a rival to this stall's next sale, he's served again before it.
fn serve_stall(
  edit town: Town,
  edit news: News,
  stall: Stall,
  ahead: [Stall],
  edit allowances: [Int],
) {
  claim is_fair(old town, town, old news.trades, news.trades)
  decreases 2 * ahead.size + 1

  Offer { owner: seller, good, .. } = copy town.offers[stall.ask]
  var reach = chains.reach(town.fleet, seller, good)
  for bid in stall.bids {
    invariant is_fair(old town, town, old news.trades, news.trades)

    // This ends, because a rival who is served again sells at least one basket.
    loop {
      invariant is_fair(old town, town, old news.trades, news.trades)

      trade_count = news.trades.size
      rival = serve_bid(edit town, edit news, stall, bid, ahead, reach, edit allowances)
      if rival is some(first) {
        // A private bargain brings only other private ones along, and those head the queue.
        queue = if first.is_private { ahead[..ahead.count(it => it.is_private)] } else { ahead }

        // allow(deep-input): it goes no deeper than the queue is long, and offers have a quota.
        serve_again(edit town, edit news, first.sale.seller, good, queue, edit allowances)
      }

      // A buyer may now be too full to hand a basket on.
      if news.trades.size > trade_count { reach = chains.reach(town.fleet, seller, good) }
      if rival is none { break }
    }
  }
}

// Serves all of a seller's buyers of a good in their order, so that none of them jumps the queue.
fn serve_again(
  edit town: Town,
  edit news: News,
  seller: Str,
  good: Good,
  queue: [Stall],
  edit allowances: [Int],
) {
  claim is_fair(old town, town, old news.trades, news.trades)
  decreases 2 * queue.size

  for at, stall in queue {
    invariant is_fair(old town, town, old news.trades, news.trades)

    if town.offers[stall.ask].owner == seller and town.offers[stall.ask].good == good {
      serve_stall(edit town, edit news, stall, queue[..at], edit allowances)
    }
  }
}

// Sells what it can. If it stops because a rival could deliver the next basket, it returns him.
fn serve_bid(
  edit town: Town,
  edit news: News,
  stall: Stall,
  bid: Int,
  ahead: [Stall],
  reach: Reach,
  edit allowances: [Int],
) -> Rival? {
  claim is_fair(old town, town, old news.trades, news.trades)

  ask = stall.ask
  sale = try sale_between(town, ask, bid)
  chain = try reach.chain_to(sale.buyer)

  due = min(allowances[bid], min(town.offers[ask].baskets, town.offers[bid].baskets))
  if due == 0 { return none }
  if town.fleet.hitch(sale, chain) is some(hitch) {
    warn(edit town.offers[ask], edit news, sale, hitch)
    warn(edit town.offers[bid], edit news, sale, hitch)
    return none
  }

  rivals = rivals_of(town, stall, bid, ahead, allowances)
  (passed, rival) = hand_over(edit town.fleet, edit news, sale, chain, due, rivals, reach)
  if passed > 0 {
    fill(edit town.offers[ask], passed)
    fill(edit town.offers[bid], passed)
    allowances[bid] -= passed
  }

  rival
}

fn sale_between(town: Town, ask: Int, bid: Int) -> Sale? {
  price = try offers.agreed_price(town.offers[ask], town.offers[bid])
  (seller, buyer) = (town.offers[ask].owner, town.offers[bid].owner)
  if not (town.is_trader(seller) or town.is_trader(buyer)) { return none }
  Sale { seller, buyer, good: town.offers[ask].good, price }
}

// A sale by a stall ahead, which goes first if it can be made after all.
data Rival { sale: Sale, is_private: Bool }

// What the stalls ahead still offer that goes before this sale, best first. That's the seller's own
// private bargains, unless this is one in which he names the buyer. For a trader who called out to
// buy, it's also her own private bargains and any better seller.
fn rivals_of(town: Town, stall: Stall, bid: Int, ahead: [Stall], allowances: [Int]) -> List<Rival> {
  (offer, want) = (town.offers[stall.ask], town.offers[bid])
  seller_yields = town.is_trader(offer.owner) and (offer.partner is none or not stall.is_private)
  buyer_yields = town.is_trader(want.owner) and want.partner is none

  var rivals = List<Rival>()
  for other in ahead {
    theirs = town.offers[other.ask]
    if theirs.good != offer.good or theirs.baskets == 0 { continue }

    is_sellers = seller_yields and other.is_private and theirs.owner == offer.owner
    for suitor in other.bids {
      is_buyers = buyer_yields
        and (suitor == bid or (other.is_private and town.offers[suitor].owner == want.owner))
      if (is_sellers or is_buyers)
          and min(allowances[suitor], town.offers[suitor].baskets) > 0
          and sale_between(town, other.ask, suitor) is some(sale) {
        rivals.push(Rival { sale, is_private: other.is_private })
      }
    }
  }

  rivals
}

// The first rival who could hand over a basket now. Each has this sale's seller or its buyer.
fn first_to_deliver(fleet: Fleet, sale: Sale, rivals: [Rival], from_seller: Reach) -> Rival? {
  if rivals.is_empty() { return none }

  from_buyer = chains.reach(fleet, sale.buyer, sale.good)  // A chain works in either direction.
  rivals.first_where(rival => {
    found = if rival.sale.seller == sale.seller {
      from_seller.chain_to(rival.sale.buyer)
    } else {
      from_buyer.chain_to(rival.sale.seller)?.reversed()
    }

    found is some(chain) and fleet.hitch(rival.sale, chain) is none
  })
}

// Passes the baskets that are due, until there's a hitch or one of the `rivals` could deliver the
// next. It reports them, and returns how many there were and which rival it stopped for.
fn hand_over(
  edit fleet: Fleet,
  edit news: News,
  sale: Sale,
  chain: [Text],
  due: Int,
  rivals: [Rival],
  from_seller: Reach,
) -> (Int, Rival?) {
  require due > 0
  claim 0 <= result.0 <= due
  claim news.trades
    == if result.0 == 0 {
      old news.trades
    } else {
      old news.trades + [Trade { sale, baskets: result.0 }]
    }

  claim ledger.holdings_add_up(old fleet, fleet, old news.trades, news.trades)

  var passed = 0, rival: Rival? = none
  while passed < due and fleet.hitch(sale, chain) is none {
    invariant 0 <= passed <= due
    invariant ledger.holdings_add_up(old fleet, fleet, [], [Trade { sale, baskets: passed }])

    rival = first_to_deliver(fleet, sale, rivals, from_seller)
    if rival is not none { break }
    fleet.pass_basket(sale, chain) catch _ { panic("there was no hitch") }
    passed += 1
  }

  if passed > 0 { news.add_trade(sale, passed, chain) }
  (passed, rival)
}

fn fill(edit offer: Offer, baskets: Int) {
  offer.baskets -= baskets
  offer.was_warned = false
}

fn warn(edit offer: Offer, edit news: News, sale: Sale, hitch: Hitch) {
  if replace(edit offer.was_warned, true) { return }
  reason = match hitch {
    :no_chain => "no chain of hulls can carry a basket"
    :no_stock => "{sale.seller} has no {sale.good.name} aboard"
    :no_room => "another basket would overload {sale.buyer}"
    :no_cowries => "{sale.buyer} is short of cowries"
    :no_time => "the weight would make {sale.buyer} late for a meeting"
  }

  news.tell(offer.owner, "Your offer to {offer.terms()} is held up: {reason}.")
}
