// An offer stands until it's filled or withdrawn, or the day ends.
import ./goods { Baskets, Good, Price }

pub table Side | preposition: Str {
  sell         | "to"
  buy          | "from"
}

pub data Offer {
  owner: Text,
  side: Side,
  good: Good,
  baskets: Baskets,  // How many are still to be traded.
  price: Price,  // The least that a seller will take, or the most that a buyer will pay.
  partner: Text? = none,  // The only one who may take it, unless it was called out to everyone.
  was_warned: Bool = false,  // Whether the owner has been told what's holding it up.
}

pub fn Offer.is_open_to(self, name: Str) -> Bool {
  name != @owner and (@partner is none or @partner == name)
}

// The price at which two offers trade, if they do. It's the seller's.
pub fn agreed_price(ask: Offer, bid: Offer) -> Price? {
  // Nobody trades at a worse price than they offered, or with anyone they didn't offer it to.
  claim if result is some(price) { ask.price <= price <= bid.price }
  claim if result is not none {
    ask.side is :sell and bid.side is :buy and ask.good == bid.good
  }

  claim if result is not none {
    (ask.partner is none or ask.partner == bid.owner)
      and (bid.partner is none or bid.partner == ask.owner)
  }

  are_opposite = ask.side is :sell and bid.side is :buy and ask.good == bid.good
  if not are_opposite or ask.price > bid.price { return none }
  if ask.is_open_to(bid.owner) and bid.is_open_to(ask.owner) { ask.price } else { none }
}

pub fn Offer.replaces(self, earlier: Offer) -> Bool {
  @owner == earlier.owner and @good == earlier.good and @partner == earlier.partner
}

// Such as "sell 3 fish to afi at 12".
pub fn Offer.terms(self) -> Text {
  whom = if @partner is some(name) { " {@side.preposition} {name}" } else { "" }
  "{@side.name} {@good.counted(@baskets)}{whom} at {@price}"
}
