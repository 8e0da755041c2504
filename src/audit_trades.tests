// Audits a turn's trades: what each hull gains by them, and rules 9 and 15 of NOTES.md.
import ./fleet { Sale }
import ./goods { Good }
import ./hulls { Hull }
import ./news { Trade }
import ./offers { Offer }
import ./plain_market { Outcome, Pair }
import ./town { Town }

// ## Holdings

pub fn baskets_gained(trade: Trade, name: Str) -> Int {
  if trade.sale.buyer == name {
    trade.baskets
  } else if trade.sale.seller == name {
    -trade.baskets
  } else {
    0
  }
}

// Whatever a hull gained or lost is in one of the trades.
pub fn audit_holdings(name: Str, earlier: Hull, hull: Hull, trades: [Trade]) {
  expect earlier.cowries - hull.cowries
    == trades.sum(trade => baskets_gained(trade, name) * trade.sale.price)
  for good in Good.all {
    gained =
      trades.filter(trade => trade.sale.good == good).sum(trade => baskets_gained(trade, name))
    expect hull.cargo.count(good) == earlier.cargo.count(good) + gained
  }
}

// ## Calls

// Whether the buyer is a trader who can only have bought this by calling out to everyone.
fn was_called_for(opening: Town, sale: Sale) -> Bool {
  opening.is_trader(sale.buyer) and not opening.offers.any(bid => {
    bid.side is :buy
      and bid.owner == sale.buyer
      and bid.good == sale.good
      and bid.partner == sale.seller
      and bid.price >= sale.price
  })
}

// Whether an offer to sell has baskets left, even if every sale that it allows came off it.
fn is_still_open(ask: Offer, sales: [Sale]) -> Bool {
  ask.baskets > sales.count(sale => {
    sale.seller == ask.owner
      and sale.good == ask.good
      and sale.price == ask.price
      and (ask.partner else sale.buyer) == sale.buyer
  })
}

// The sales that cheaper offers would make in place of this one.
fn cheaper_sales(opening: Town, sale: Sale, earlier: [Sale]) -> List<Sale> {
  asks = opening.offers.filter(ask => {
    ask.side is :sell
      and ask.good == sale.good
      and ask.price < sale.price
      and ask.owner != sale.buyer
      and (ask.partner else sale.buyer) == sale.buyer
      and is_still_open(ask, earlier)
  })

  asks.map(ask => Sale { ..sale, seller: ask.owner, price: ask.price })
}

// Whether an offer to buy can take another basket this turn, even if every sale that it allows came
// off it.
fn is_still_wanted(opening: Town, bid: Offer, sales: [Sale]) -> Bool {
  allowance = if opening.fleet.hulls[bid.owner].model is :barge { 6 } else { 3 }
  min(bid.baskets, allowance) > sales.count(sale => {
    sale.buyer == bid.owner
      and sale.good == bid.good
      and sale.price <= bid.price
      and (bid.partner else sale.seller) == sale.seller
  })
}

// The private bargains that this sale mustn't go ahead of. Where several offers could have made it,
// it's taken to be by the most private of them.
fn bargains_at_stake(opening: Town, bargains: [Pair], sale: Sale) -> List<Pair> {
  sources = bargains.filter(pair => pair.sale == sale)
  is_named = sources.any(pair => opening.offers[pair.a].partner is not none)
  bargains.filter(pair => {
    is_sellers = pair.sale.seller == sale.seller
      and opening.is_trader(sale.seller)
      and not is_named
      and (sources.is_empty() or opening.offers[pair.a].partner is not none)
    is_buyers = pair.sale.buyer == sale.buyer and was_called_for(opening, sale)
    pair.sale.good == sale.good and (is_sellers or is_buyers)
  })
}

// A trader who calls out never pays for a basket while a cheaper seller could hand it over, and no
// trader's call takes a basket while a private bargain of theirs could. This replays the trades a
// basket at a time, and knows nothing of the order in which offers are served.
pub fn audit_calls(opening: Town, trades: [Trade]) {
  sales = trades.flat_map(trade => List.filled(trade.baskets, trade.sale))
  if sales.is_empty() { return }

  bargains = plain_market.pairs_in(opening).filter(pair => pair.is_bargain)
  var replay = Outcome { hulls: opening.fleet.hulls, offers: [] }
  for at, sale in sales {
    if was_called_for(opening, sale) {
      for cheaper in cheaper_sales(opening, sale, sales[..at]) {
        expect not replay.can_sell(cheaper, opening.fleet.now)
      }
    }

    for bargain in bargains_at_stake(opening, bargains, sale) {
      if is_still_open(opening.offers[bargain.a], sales[..at])
          and is_still_wanted(opening, opening.offers[bargain.b], sales[..at]) {
        expect not replay.can_sell(bargain.sale, opening.fleet.now)
      }
    }

    expect replay.can_sell(sale, opening.fleet.now)
    replay.sell_one(sale)
  }
}
