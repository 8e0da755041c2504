// Takes offers, and trades on those that agree whenever a chain of hulls joins their owners.
import ./chains
import ./fleet { Hitch, Sale }
import ./goods { Good, Price }
import ./lake
import ./news { News }
import ./offers { Offer, Side }
import ./refusal { Refusal }
import ./town { Town }

const max_offers_per_trader = 8

// How many baskets one offer to buy can take in a turn.
const baskets_per_turn = 3

// ## Offers

pub fn call(edit town: Town, edit news: News, take offer: Offer) {
  if offer.partner == offer.owner { fail Refusal("You can't trade with yourself.") }
  if offer.partner is some(partner) { _ = town.find(partner) }

  town.offers.retain(earlier => not offer.replaces(earlier))
  if town.offers.count(other => other.owner == offer.owner) >= max_offers_per_trader {
    fail Refusal("You have {max_offers_per_trader} offers open already. Withdraw one first.")
  }

  post(edit town, edit news, offer)
}

pub fn post(edit town: Town, edit news: News, take offer: Offer) {
  if offer.partner is some(partner) {
    news.tell(partner, "{offer.owner} offers to {offer.terms()}.")
  } else {
    place = lake.label(town.fleet.hulls[offer.owner].square)
    news.announce("{offer.owner} calls from {place}: \"I {offer.terms()}!\"")
  }

  town.offers.push(offer)
}

// The offer of `partner`'s that a trader on this side can take up without naming its price. That's
// never another trader's, who could raise the price a moment before.
pub fn quote(town: Town, side: Side, good: Good, partner: Str) -> Offer {
  if town.find(partner).kind is :trader {
    fail Refusal("With another trader, name your price: add `at PRICE`.")
  }

  town.offers.first_where(
    offer => offer.owner == partner and offer.side != side and offer.good == good
  ) else fail Refusal("{partner} has made no such offer. See `offers {good.name}`.")
}

// Withdraws a trader's offers for one good, or for all, and returns how many there were.
pub fn withdraw(edit town: Town, name: Str, good: Good?) -> Int {
  before = town.offers.size
  town.offers.retain(offer => offer.owner != name or (good is not none and good != offer.good))
  before - town.offers.size
}

// ## Trading

// Private bargains go first. Then the cheapest seller serves the highest bidder, oldest first.
pub fn trade(edit town: Town, edit news: News) {
  positions = List.filled_by(town.offers.size, at => at).sorted_by(at => priority(town.offers[at]))
  asks = positions.filter(at => town.offers[at].side is :sell)
  bids = positions.filter(at => town.offers[at].side is :buy)
  var allowances = List.filled(town.offers.size, baskets_per_turn)
  for is_private_round in [true, false] {
    for ask in asks {
      suitors =
        bids.filter(bid => is_private(town.offers[ask], town.offers[bid]) == is_private_round)
      if not suitors.is_empty() {
        serve_bids(edit town, edit news, ask, suitors, edit allowances)
      }
    }
  }

  town.offers.retain(offer => offer.baskets > 0)
}

fn is_private(ask: Offer, bid: Offer) -> Bool { ask.partner is not none or bid.partner is not none }

fn priority(offer: Offer) -> (Bool, Int) {
  (offer.partner is none, if offer.side is :sell { offer.price } else { -offer.price })
}

// `ask` and `bids` are positions in the town's offers.
fn serve_bids(edit town: Town, edit news: News, ask: Int, bids: [Int], edit allowances: [Int]) {
  Offer { owner: seller, good, .. } = copy town.offers[ask]
  var reach = chains.reach(town.fleet, seller, good)
  for bid in bids {
    price = offers.agreed_price(town.offers[ask], town.offers[bid]) else continue
    sale = Sale { seller, buyer: town.offers[bid].owner, good, price }
    if not (town.is_trader(seller) or town.is_trader(sale.buyer)) { continue }
    chain = reach.chain_to(sale.buyer) else continue

    due = min(allowances[bid], min(town.offers[ask].baskets, town.offers[bid].baskets))
    var passed = 0
    while passed < due {
      town.fleet.pass_basket(sale, chain) catch hitch {
        // If some baskets got through, the warning can wait for the next turn.
        if passed == 0 {
          for at in [ask, bid] { warn(edit town.offers[at], edit news, sale, hitch) }
        }

        break
      }

      passed += 1
    }

    if passed == 0 { continue }
    allowances[bid] -= passed
    for at in [ask, bid] {
      town.offers[at].baskets -= passed
      town.offers[at].was_warned = false
    }

    news.add_trade(sale, passed, chain)
    reach = chains.reach(town.fleet, seller, good)  // The buyer may now be too full to hand one on.
  }
}

fn warn(edit offer: Offer, edit news: News, sale: Sale, hitch: Hitch) {
  if replace(edit offer.was_warned, true) { return }
  reason = match hitch {
    :no_chain => "no chain of hulls can carry a basket"
    :no_stock => "{sale.seller} has no {sale.good.name} aboard"
    :no_room => "another basket would overload {sale.buyer}"
    :no_cowries => "{sale.buyer} is short of cowries"
    :no_time => "the weight would make {sale.buyer} late for a meeting"
  }

  news.tell(offer.owner, "Your offer to {offer.terms()} is held up: {reason}.")
}
