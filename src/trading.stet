// Runs a turn's trading: offers that agree trade whenever a chain of hulls joins their owners. The
// order in which they're served comes from precedence.stet.
import ./chains { Reach }
import ./fleet { Fleet, Hitch, Sale }
import ./ledger
import ./news { News, Trade }
import ./offers { Offer }
import ./precedence { Deal, Queue, Rival }
import ./town { Town }

pub fn trade(edit town: Town, edit news: News) {
  // Nobody trades on terms that they didn't offer, or more baskets in all than they offered.
  claim ledger.are_agreed(old town.offers, old news.trades, news.trades)
  claim ledger.offers_add_up(old town.offers, town.offers, old news.trades, news.trades)

  // Every basket and cowrie that changes hands is reported, and nothing else is.
  claim ledger.holdings_add_up(old town.fleet, town.fleet, old news.trades, news.trades)

  fill_offers(edit town, edit news)
  town.offers.retain(offer => offer.baskets > 0)
}

fn fill_offers(edit town: Town, edit news: News) {
  claim is_fair(old town, town, old news.trades, news.trades)

  var queue = precedence.line_up(town)
  for place in 0..queue.stalls.size {
    invariant is_fair(old town, town, old news.trades, news.trades)

    serve_stall(edit town, edit news, edit queue, place)
  }
}

// What holds at each step of trading, while every offer is still in its place.
spec fn is_fair(before: Town, after: Town, earlier: [Trade], later: [Trade]) -> Bool {
  ledger.are_agreed(before.offers, earlier, later)
    and ledger.offers_add_up(before.offers, after.offers, earlier, later)
    and ledger.holdings_add_up(before.fleet, after.fleet, earlier, later)
    and after.offers.size == before.offers.size
    and every at, offer in after.offers {
      offer == Offer { ..before.offers[at], baskets: offer.baskets, was_warned: offer.was_warned }
        and offer.baskets <= before.offers[at].baskets
    }
}

// The stalls ahead of this place have been served already. But a sale can let one of those sellers
// deliver after all. If he's then a rival to this stall's next sale, he's served again before it.
fn serve_stall(edit town: Town, edit news: News, edit queue: Queue, place: Int) {
  claim is_fair(old town, town, old news.trades, news.trades)

  // Only stalls that are ahead of this one are served again, so the recursion ends.
  decreases place

  Offer { owner: seller, good, .. } = copy town.offers[queue.stalls[place].ask]
  var reach = chains.reach(town.fleet, seller, good)
  for bid in copy queue.stalls[place].bids {
    invariant is_fair(old town, town, old news.trades, news.trades)

    // This ends, because a rival who is served again sells at least one basket.
    loop {
      invariant is_fair(old town, town, old news.trades, news.trades)

      trade_count = news.trades.size
      rival = serve_deal(edit town, edit news, edit queue, queue.deal(place, bid), reach)
      if rival is some(first) {
        for earlier in 0..place {
          invariant is_fair(old town, town, old news.trades, news.trades)

          if first.brings_along(town, queue.stalls[earlier]) {
            // allow(deep-input): it goes no deeper than the queue is long, and offers have a quota.
            serve_stall(edit town, edit news, edit queue, earlier)
          }
        }
      }

      // A buyer may now be too full to hand a basket on.
      if news.trades.size > trade_count { reach = chains.reach(town.fleet, seller, good) }
      if rival is none { break }
    }
  }
}

// Sells what it can. If it stops because a rival could deliver the next basket, it returns him.
fn serve_deal(
  edit town: Town,
  edit news: News,
  edit queue: Queue,
  deal: Deal,
  from_seller: Reach,
) -> Rival? {
  claim is_fair(old town, town, old news.trades, news.trades)

  due = queue.baskets_due(town, deal)
  if due == 0 { return none }

  sale = deal.sale(town)
  chain = try from_seller.chain_to(sale.buyer)
  if town.fleet.hitch(sale, chain) is some(hitch) {
    warn(edit town.offers[deal.ask], edit news, sale, hitch)
    warn(edit town.offers[deal.bid], edit news, sale, hitch)
    return none
  }

  delivery = Delivery { sale, chain, due, rivals: queue.rivals(town, deal) }
  (passed, rival) = hand_over(edit town.fleet, edit news, delivery, from_seller)
  if passed > 0 {
    fill(edit town.offers[deal.ask], passed)
    fill(edit town.offers[deal.bid], passed)
    queue.use_allowance(deal, passed)
  }

  rival
}

// The baskets that are due to go along a chain, and the rivals that each of them gives way to.
data Delivery { sale: Sale, chain: List<Text>, due: Int, rivals: List<Rival> }

// Passes the baskets that are due, until there's a hitch or a rival could deliver the next. It
// reports them, and returns how many there were and which rival it stopped for.
fn hand_over(
  edit fleet: Fleet,
  edit news: News,
  delivery: Delivery,
  from_seller: Reach,
) -> (Int, Rival?) {
  require delivery.due > 0
  claim 0 <= result.0 <= delivery.due
  claim news.trades
    == if result.0 == 0 {
      old news.trades
    } else {
      old news.trades + [Trade { sale: delivery.sale, baskets: result.0 }]
    }

  claim ledger.holdings_add_up(old fleet, fleet, old news.trades, news.trades)

  Delivery { sale, chain, due, rivals } = delivery
  var passed = 0, rival: Rival? = none
  while passed < due and fleet.hitch(sale, chain) is none {
    invariant ledger.holdings_add_up(old fleet, fleet, [], [Trade { sale, baskets: passed }])

    rival = first_to_deliver(fleet, sale, rivals, from_seller)
    if rival is not none { break }
    fleet.pass_basket(sale, chain) catch _ { panic("there was no hitch") }
    passed += 1
  }

  if passed > 0 { news.add_trade(sale, passed, chain) }
  (passed, rival)
}

// The first rival who could hand over a basket now. Each has this sale's seller or its buyer.
fn first_to_deliver(fleet: Fleet, sale: Sale, rivals: [Rival], from_seller: Reach) -> Rival? {
  if rivals.is_empty() { return none }

  from_buyer = chains.reach(fleet, sale.buyer, sale.good)  // A chain works in either direction.
  rivals.first_where(rival => {
    found = if rival.sale.seller == sale.seller {
      from_seller.chain_to(rival.sale.buyer)
    } else {
      from_buyer.chain_to(rival.sale.seller)?.reversed()
    }

    found is some(chain) and fleet.hitch(rival.sale, chain) is none
  })
}

fn fill(edit offer: Offer, baskets: Int) {
  offer.baskets -= baskets
  offer.was_warned = false
}

fn warn(edit offer: Offer, edit news: News, sale: Sale, hitch: Hitch) {
  if replace(edit offer.was_warned, true) { return }
  reason = match hitch {
    :no_chain => "no chain of hulls can carry a basket"
    :no_stock => "{sale.seller} has no {sale.good.name} aboard"
    :no_room => "another basket would overload {sale.buyer}"
    :no_cowries => "{sale.buyer} is short of cowries"
    :no_time => "the weight would make {sale.buyer} late for a meeting"
  }

  news.tell(offer.owner, "Your offer to {offer.terms()} is held up: {reason}.")
}
