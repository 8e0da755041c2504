// What it means for trading to be fair. These terms are only for claims. In each, `earlier` is the
// trades that had been reported before a change, and `later` is all that have been after it.
import ./fleet { Fleet }
import ./goods { Good }
import ./news { Trade }
import ./offers { Offer, Side }

// The baskets of a good that someone has bought, or has sold.
spec fn traded(trades: [Trade], name: Text, side: Side, good: Good) -> Int {
  trades.sum(trade => if party(trade, side) == name and trade.sale.good == good {
    trade.baskets
  } else {
    0
  })
}

// The cowries that someone has paid, or has been paid.
spec fn turnover(trades: [Trade], name: Text, side: Side) -> Int {
  trades.sum(trade => if party(trade, side) == name { trade.baskets * trade.sale.price } else { 0 })
}

spec fn party(trade: Trade, side: Side) -> Text {
  if side is :sell { trade.sale.seller } else { trade.sale.buyer }
}

// Each hull has gained and lost exactly what the new trades say.
pub spec fn holdings_add_up(before: Fleet, after: Fleet, earlier: [Trade], later: [Trade]) -> Bool {
  every name, was in before.hulls {
    after.hulls.get(name) is some(now)
      and now.cowries - profit(later, name) == was.cowries - profit(earlier, name)
      and every good: Good {
        now.cargo.count(good) - intake(later, name, good)
          == was.cargo.count(good) - intake(earlier, name, good)
      }
  }
}

spec fn profit(trades: [Trade], name: Text) -> Int {
  turnover(trades, name, :sell) - turnover(trades, name, :buy)
}

spec fn intake(trades: [Trade], name: Text, good: Good) -> Int {
  traded(trades, name, :buy, good) - traded(trades, name, :sell, good)
}

// Each basket in the new trades has come off its seller's offers, and off its buyer's.
pub spec fn offers_add_up(
  before: [Offer],
  after: [Offer],
  earlier: [Trade],
  later: [Trade],
) -> Bool {
  every name: Text {
    every side: Side {
      every good: Good {
        on_offer(after, name, side, good) + traded(later, name, side, good)
          == on_offer(before, name, side, good) + traded(earlier, name, side, good)
      }
    }
  }
}

spec fn on_offer(standing: [Offer], name: Text, side: Side, good: Good) -> Int {
  standing.sum(offer => if offer.owner == name and offer.side == side and offer.good == good {
    offer.baskets
  } else {
    0
  })
}

// The earlier trades are kept, and each new one is within an offer of each party's.
pub spec fn are_agreed(standing: [Offer], earlier: [Trade], later: [Trade]) -> Bool {
  earlier.is_prefix_of(later) and every at in earlier.size..later.size {
    (any ask in standing { allows(ask, :sell, later[at]) })
      and any bid in standing { allows(bid, :buy, later[at]) }
  }
}

spec fn allows(offer: Offer, side: Side, trade: Trade) -> Bool {
  offer.side == side
    and offer.owner == party(trade, side)
    and offer.good == trade.sale.good
    and 1 <= trade.baskets <= offer.baskets
    and match side {
      :sell => trade.sale.price == offer.price
        and (offer.partner is none or offer.partner == trade.sale.buyer)
      :buy => trade.sale.price <= offer.price
        and (offer.partner is none or offer.partner == trade.sale.seller)
    }
}
