// Takes offers, and trades on those that agree whenever a chain of hulls joins their owners.
import ./chains { Reach }
import ./fleet { Fleet, Hitch, Sale }
import ./goods { Good, Price }
import ./lake
import ./ledger
import ./news { News, Trade }
import ./offers { Offer, Side }
import ./refusal { Refusal }
import ./town { Town }

const max_offers_per_trader = 8

// How many baskets one offer to buy can take in a turn.
const baskets_per_turn = 3

// ## Offers

pub fn call(edit town: Town, edit news: News, take offer: Offer) {
  if offer.partner == offer.owner { fail Refusal("You can't trade with yourself.") }
  if offer.partner is some(partner) { _ = town.find(partner) }

  town.offers.retain(earlier => not offer.replaces(earlier))
  if town.offers.count(other => other.owner == offer.owner) >= max_offers_per_trader {
    fail Refusal("You have {max_offers_per_trader} offers open already. Withdraw one first.")
  }

  post(edit town, edit news, offer)
}

pub fn post(edit town: Town, edit news: News, take offer: Offer) {
  if offer.partner is some(partner) {
    news.tell(partner, "{offer.owner} offers to {offer.terms()}.")
  } else {
    place = lake.label(town.fleet.hulls[offer.owner].square)
    news.announce("{offer.owner} calls from {place}: \"I {offer.terms()}!\"")
  }

  town.offers.push(offer)
}

// The offer of `partner`'s that a trader on this side can take up without naming its price. That's
// never another trader's, who could raise the price a moment before.
pub fn quote(town: Town, side: Side, good: Good, partner: Str) -> Offer {
  if town.find(partner).kind is :trader {
    fail Refusal("With another trader, name your price: add `at PRICE`.")
  }

  town.offers.first_where(
    offer => offer.owner == partner and offer.side != side and offer.good == good
  ) else fail Refusal("{partner} has made no such offer. See `offers {good.name}`.")
}

// Withdraws a trader's offers for one good, or for all, and returns how many there were.
pub fn withdraw(edit town: Town, name: Str, good: Good?) -> Int {
  before = town.offers.size
  town.offers.retain(offer => offer.owner != name or (good is not none and good != offer.good))
  before - town.offers.size
}

// ## Trading

pub fn trade(edit town: Town, edit news: News) {
  // Nobody trades on terms that they didn't offer, or more baskets in all than they offered.
  claim ledger.are_agreed(old town.offers, old news.trades, news.trades)
  claim ledger.offers_add_up(old town.offers, town.offers, old news.trades, news.trades)

  // Every basket and cowrie that changes hands is reported, and nothing else is.
  claim ledger.holdings_add_up(old town.fleet, town.fleet, old news.trades, news.trades)

  fill_offers(edit town, edit news)
  town.offers.retain(offer => offer.baskets > 0)
}

// Private bargains go first. Then the cheapest seller serves the highest bidder, oldest first.
fn fill_offers(edit town: Town, edit news: News) {
  claim is_fair(old town, town, old news.trades, news.trades)

  var allowances = List.filled(town.offers.size, baskets_per_turn)
  for is_private_round in [true, false] {
    invariant is_fair(old town, town, old news.trades, news.trades)

    positions = List
      .filled_by(town.offers.size, at => at)
      .sorted_by(at => priority(town.offers[at], is_private_round))
    asks = positions.filter(at => town.offers[at].side is :sell)
    bids = positions.filter(at => town.offers[at].side is :buy)
    for ask in asks {
      invariant is_fair(old town, town, old news.trades, news.trades)

      suitors =
        bids.filter(bid => is_private(town, town.offers[ask], town.offers[bid]) == is_private_round)
      if not suitors.is_empty() {
        serve_bids(edit town, edit news, ask, suitors, edit allowances)
      }
    }
  }
}

// What holds at each step of trading, while every offer is still in its place.
spec fn is_fair(before: Town, after: Town, earlier: [Trade], later: [Trade]) -> Bool {
  ledger.are_agreed(before.offers, earlier, later)
    and ledger.offers_add_up(before.offers, after.offers, earlier, later)
    and ledger.holdings_add_up(before.fleet, after.fleet, earlier, later)
    and after.offers.size == before.offers.size
    and every at, offer in after.offers {
      offer == Offer { ..before.offers[at], baskets: offer.baskets, was_warned: offer.was_warned }
        and offer.baskets <= before.offers[at].baskets
    }
}

// A trader has a private bargain only with a seller whom they name. Other buyers can't name anyone,
// so it's enough for the seller to name them.
fn is_private(town: Town, ask: Offer, bid: Offer) -> Bool {
  bid.partner is not none or (ask.partner is not none and not town.is_trader(bid.owner))
}

// Naming a partner beats a better price among private bargains. Otherwise it only breaks a tie.
fn priority(offer: Offer, is_private_round: Bool) -> (Bool, Int, Bool) {
  names_nobody = offer.partner is none
  price_rank = if offer.side is :sell { offer.price } else { -offer.price }
  (is_private_round and names_nobody, price_rank, names_nobody)
}

// `ask` and `bids` are positions in the town's offers.
fn serve_bids(edit town: Town, edit news: News, ask: Int, bids: [Int], edit allowances: [Int]) {
  claim is_fair(old town, town, old news.trades, news.trades)

  Offer { owner: seller, good, .. } = copy town.offers[ask]
  var reach = chains.reach(town.fleet, seller, good)
  for bid in bids {
    invariant is_fair(old town, town, old news.trades, news.trades)

    passed = serve_bid(edit town, edit news, ask, bid, reach, allowances[bid])
    if passed == 0 { continue }
    allowances[bid] -= passed
    reach = chains.reach(town.fleet, seller, good)  // The buyer may now be too full to hand one on.
  }
}

// Returns how many baskets were sold.
fn serve_bid(
  edit town: Town,
  edit news: News,
  ask: Int,
  bid: Int,
  reach: Reach,
  allowance: Int,
) -> Int {
  claim is_fair(old town, town, old news.trades, news.trades)

  price = offers.agreed_price(town.offers[ask], town.offers[bid]) else return 0
  sale = Sale {
    seller: town.offers[ask].owner,
    buyer: town.offers[bid].owner,
    good: town.offers[ask].good,
    price,
  }

  if not (town.is_trader(sale.seller) or town.is_trader(sale.buyer)) { return 0 }
  chain = reach.chain_to(sale.buyer) else return 0

  due = min(allowance, min(town.offers[ask].baskets, town.offers[bid].baskets))
  if due == 0 { return 0 }
  passed = hand_over(edit town.fleet, edit news, sale, chain, due) catch hitch {
    warn(edit town.offers[ask], edit news, sale, hitch)
    warn(edit town.offers[bid], edit news, sale, hitch)
    return 0
  }

  fill(edit town.offers[ask], passed)
  fill(edit town.offers[bid], passed)
  passed
}

// Passes as many of the baskets that are due as it can, reports them and returns how many. It fails
// only if none got through, since otherwise the warning can wait for the next turn.
fn hand_over(edit fleet: Fleet, edit news: News, sale: Sale, chain: [Text], due: Int) -> Int
    fails Hitch {
  require due > 0
  claim if succeeds {
    1 <= result <= due and news.trades == old news.trades + [Trade { sale, baskets: result }]
  }

  claim if fails { news.trades == old news.trades }
  claim ledger.holdings_add_up(old fleet, fleet, old news.trades, news.trades)

  fleet.pass_basket(sale, chain)
  var passed = 1
  while passed < due {
    invariant 1 <= passed <= due
    invariant ledger.holdings_add_up(old fleet, fleet, [], [Trade { sale, baskets: passed }])

    fleet.pass_basket(sale, chain) catch _ { break }
    passed += 1
  }

  news.add_trade(sale, passed, chain)
  passed
}

fn fill(edit offer: Offer, baskets: Int) {
  offer.baskets -= baskets
  offer.was_warned = false
}

fn warn(edit offer: Offer, edit news: News, sale: Sale, hitch: Hitch) {
  if replace(edit offer.was_warned, true) { return }
  reason = match hitch {
    :no_chain => "no chain of hulls can carry a basket"
    :no_stock => "{sale.seller} has no {sale.good.name} aboard"
    :no_room => "another basket would overload {sale.buyer}"
    :no_cowries => "{sale.buyer} is short of cowries"
    :no_time => "the weight would make {sale.buyer} late for a meeting"
  }

  news.tell(offer.owner, "Your offer to {offer.terms()} is held up: {reason}.")
}
