// Carries out a player's action. The caller discards the town and the news if it's refused.
import ./clock
import ./fleet
import ./lake
import ./market
import ./meetings
import ./news { News }
import ./offers { Offer }
import ./paddling
import ./protocol { Action, Order }
import ./rafts
import ./refusal { Refusal }
import ./town { Meeting, Town }
import ./yard

// Returns the reply.
pub fn perform(edit town: Town, edit news: News, name: Str, action: Action) -> Text {
  claim if succeeds and (old town).can_keep_proposals() { town.can_keep_proposals() }

  // Nobody can make or withdraw another's offer, or set or change another's course.
  claim every offer: Offer {
    offer.owner == name or town.offers.has(offer) == (old town.offers).has(offer)
  }

  claim every other: Text {
    other == name or town.course_of(other) == (old town).course_of(other)
  }

  // The only rope that a command can tie is the trader's own, to the canoe that they named.
  claim every owner: Text {
    if town.rope_of(owner) is some(other) and (old town).rope_of(owner) != other {
      owner == name and action == :tie(other)
    }
  }

  // No command moves the clock or a hull, or changes any cargo. Only a refit that goes through
  // changes a canoe or its cowries, and then just the trader's own.
  claim town.fleet.now == (old town).fleet.now and town.day == (old town).day
  claim if succeeds and action is :refit(model) {
    fleet.is_refitted((old town).fleet, town.fleet, name, model)
  } else {
    fleet.differ_only_in_diaries((old town).fleet, town.fleet)
  }

  // Only its host proposes a meeting, and only its guest agrees to it, which a customer does at
  // once.
  claim every meeting in town.meetings {
    (old town.meetings).has(meeting)
      or (meeting.host == name
        and (meeting.stage is :proposed or town.customers.has(meeting.guest)))
      or (meeting.guest == name
        and (old town.meetings).has(Meeting { ..meeting, stage: :proposed }))
  }

  // Only one of its two parties can call off a meeting that was agreed.
  claim every meeting in old town.meetings {
    meeting.stage is :proposed
      or meeting.host == name
      or meeting.guest == name
      or town.meetings.has(meeting)
  }

  if town.fleet.now == clock.dusk {
    fail Refusal("The market has closed. Dawn is a moment away.")
  }

  match action {
    :go(place) => {
      goal = paddling.set_course(edit town, name, place)
      meetings.leave_current(edit town, edit news, name)
      minutes = town.fleet.hulls[name].turns_to(goal) * clock.minutes_per_turn
      "You paddle for {lake.label(goal)}, {minutes} minutes away."
    }
    :offer(order) => make_offer(edit town, edit news, name, order)
    :withdraw(good) =>
      "You withdraw {market.withdraw(edit town, name, good).with_noun("offer", "offers")}."
    :meet(guest, earliest) => {
      appointment = meetings.propose(edit town, edit news, name, guest, earliest)
      "You ask {guest} to meet {appointment.label()}."
    }
    :accept(host) => {
      appointment = meetings.accept(edit town, edit news, name, host)
      "You'll meet {host} {appointment.label()}."
    }
    :cancel(other) => {
      meetings.cancel(edit town, edit news, name, other)
      "You're no longer meeting {other}."
    }
    :tie(other) => {
      rafts.tie(edit town, edit news, name, other)
      "You tie up to {other}."
    }
    :untie => {
      rafts.untie(edit town, edit news, name)
      "You let go of the ropes."
    }
    :refit(model) => {
      cost = yard.refit(edit town, edit news, name, model)
      payment = if cost < 0 { "get {-cost} cowries back" } else { "pay {cost} cowries" }
      "You take a {model.name}, and {payment}."
    }
  }
}

fn make_offer(edit town: Town, edit news: News, owner: Str, order: Order) -> Text {
  claim if succeeds {
    town.offers.last() is some(made) and made.owner == owner and is_as_ordered(made, order)
  }

  Order { side, baskets, good, audience } = order
  offer = match audience {
    :everyone(price) => Offer { owner, side, good, baskets, price }
    :partner(partner, some(price)) => Offer { owner, side, good, baskets, price, partner }
    :partner(partner, none) => {
      theirs = market.quote(town, side, good, partner)
      Offer {
        owner,
        side,
        good,
        baskets: min(baskets, theirs.baskets),
        price: theirs.price,
        partner,
      }
    }
  }

  market.place_offer(edit town, edit news, offer)
  "You offer to {offer.terms()}.{advice_on(town, offer)}"
}

spec fn is_as_ordered(offer: Offer, order: Order) -> Bool {
  offer.side == order.side and offer.good == order.good and match order.audience {
    :everyone(price) =>
      offer.partner is none and offer.baskets == order.baskets and offer.price == price
    :partner(name, some(price)) =>
      offer.partner == name and offer.baskets == order.baskets and offer.price == price
    :partner(name, none) => offer.partner == name and offer.baskets <= order.baskets
  }
}

// What a bargain still needs before any baskets can pass.
fn advice_on(town: Town, offer: Offer) -> Text {
  partner = offer.partner else return ""
  is_agreed = town.offers.any(theirs => {
    (offers.agreed_price(offer, theirs) else offers.agreed_price(theirs, offer)) is not none
  })

  if not is_agreed { return " {partner} hasn't agreed to that." }

  hull = town.fleet.hulls[partner]
  if hull.touches(town.fleet.hulls[offer.owner]) { return "" }
  " To get alongside, type `{if hull.kind is :landing { "go" } else { "meet" }} {partner}`."
}
