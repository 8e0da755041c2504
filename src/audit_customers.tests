// Audits how the customers steer: whose call they answer, and where they wait.
import ./customers
import ./fleet { Sale }
import ./news { News }
import ./offers { Offer }
import ./paddling
import ./plain_market { Outcome }
import ./plain_measures { squares_apart }
import ./town { Town }

// The trader whose call a customer has to be answering.
pub fn caller_for(town: Town, name: Str) -> Text? {
  (hull, now) = (town.fleet.hulls[name], town.fleet.now)
  want = try town.offers.first_where(offer => offer.owner == name)
  if now >= town.customers[name].leaves_at or hull.diary.any(booked => booked.start <= now + 6) {
    return none
  }

  calls = town.offers.filter(call => {
    seller = town.fleet.hulls[call.owner]
    call.side is :sell
      and call.good == want.good
      and (call.partner else name) == name
      and call.price * 100 <= want.price * 85
      and seller.kind is :trader
      and seller.cargo.count(want.good) > 0
      and squares_apart(hull.square, seller.square) <= 7
      and town.helms.get(call.owner) is not some(:paddling(_))
  })

  calls.min_by(call => call.price)?.owner
}

// A customer with a meeting heads for it, unless they have a call to answer. Then they steer just
// as they would with no meeting.
fn audit_booked_customer(moved: Town, opening: Town, name: Str) {
  next = moved.fleet.hulls[name].diary.first() else return
  if caller_for(moved, name) is none {
    expect opening.helms[name] == :paddling(next.square)
    return
  }

  var free = copy moved, unheard = News {}
  for booked in moved.fleet.hulls[name].diary { free.fleet.release(name, booked) }
  customers.act(edit free, edit unheard)
  expect opening.helms.get(name) == free.helms.get(name)
}

// A customer with a call to answer is either under way, or where the seller's baskets can reach.
fn audit_waiting_customer(moved: Town, opening: Town, want: Offer) {
  seller = caller_for(moved, want.owner) else return
  sale = Sale { seller, buyer: want.owner, good: want.good, price: want.price }
  expect opening.helms.get(want.owner) is some(:paddling(_))
    or Outcome { hulls: moved.fleet.hulls, offers: [] }.can_deliver(sale)
}

// Audits the customers' steering, and returns the town as the turn's trading begins. They come and
// go within a turn, so this can't be told from how the turn ends.
pub fn audit_opening(before: Town) -> Town {
  var moved = copy before, unheard = News {}
  paddling.advance(edit moved, edit unheard)
  var opening = copy moved
  customers.act(edit opening, edit unheard)
  for name, _ in moved.customers {
    want = opening.offers.first_where(offer => offer.owner == name) else continue
    audit_booked_customer(moved, opening, name)
    audit_waiting_customer(moved, opening, want)
  }

  opening
}
