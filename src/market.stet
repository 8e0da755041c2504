// Takes and withdraws offers. An offer that names no partner is a call, which everyone hears.
import ./goods { Good }
import ./lake
import ./news { News }
import ./offers { Offer, Side }
import ./refusal { Refusal }
import ./town { Town }

const max_offers_per_trader = 8

// Posts a trader's offer, in place of any earlier one for that good and partner.
pub fn place_offer(edit town: Town, edit news: News, take offer: Offer) {
  if offer.partner == offer.owner { fail Refusal("You can't trade with yourself.") }
  if offer.partner is some(partner) { _ = town.find(partner) }

  town.offers.retain(earlier => not offer.replaces(earlier))
  if town.offers.count(other => other.owner == offer.owner) >= max_offers_per_trader {
    fail Refusal("You have {max_offers_per_trader} offers open already. Withdraw one first.")
  }

  post(edit town, edit news, offer)
}

pub fn post(edit town: Town, edit news: News, take offer: Offer) {
  if offer.partner is some(partner) {
    news.tell(partner, "{offer.owner} offers to {offer.terms()}.")
  } else {
    place = lake.label(town.fleet.hulls[offer.owner].square)
    news.announce("{offer.owner} calls from {place}: \"I {offer.terms()}!\"")
  }

  town.offers.push(offer)
}

// The offer of `partner`'s that a trader on this side can take up without naming its price. That's
// never another trader's, who could raise the price a moment before.
pub fn quote(town: Town, side: Side, good: Good, partner: Str) -> Offer {
  if town.find(partner).kind is :trader {
    fail Refusal("With another trader, name your price: add `at PRICE`.")
  }

  town.offers.first_where(
    offer => offer.owner == partner and offer.side != side and offer.good == good
  ) else fail Refusal("{partner} has made no such offer. See `offers {good.name}`.")
}

// Withdraws a trader's offers for one good, or for all, and returns how many there were.
pub fn withdraw(edit town: Town, name: Str, good: Good?) -> Int {
  before = town.offers.size
  town.offers.retain(offer => offer.owner != name or (good is not none and good != offer.good))
  before - town.offers.size
}
