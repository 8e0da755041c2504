// The townspeople, who come out by canoe to buy one thing. They visit landings until they've
// bought it or run out of time, and then go home.
import random { Rng }
import ./chains
import ./clock { Turn }
import ./goods { Good }
import ./hulls { Hull }
import ./lake { Landing }
import ./landings
import ./market
import ./meetings
import ./news { News }
import ./offers { Offer }
import ./paddling
import ./rafts
import ./town { Customer, Town }

// They come out in this order each day.
pub const names: List<Text> = [
  "afi", "kossi", "sika", "codjo", "bai", "mahougnon", "fifame", "comlan", "assiba", "yao", "sena",
  "koffi", "ablavi", "djidjoho", "nonvignon", "ayaba", "bossou", "mawuli", "houefa", "dansou",
  "akouavi", "sedami",
]

const early_risers = 4
const turns_between_departures = 6
const turns_out = 48
const average_rest = 6

// A customer comes over to a call from this many squares away, if it asks at most this percentage
// of what they'd pay.
const earshot = 7
const bargain_percent = 85

// A customer answers no call for this long before a meeting.
const turns_kept_for_meeting = 6

// Runs after the canoes have moved and before they trade, so that a customer ties up and then buys.
pub fn act(edit town: Town, edit news: News) {
  var rng = random.stream(town.day, town.fleet.now)
  for name, customer in copy town.customers {
    steer(edit town, edit news, edit rng, name, customer)
  }

  for position, name in names {
    departure = 1 + max(position + 1 - early_risers, 0) * turns_between_departures
    if departure == town.fleet.now { set_out(edit town, edit news, edit rng, name) }
  }
}

fn set_out(edit town: Town, edit news: News, edit rng: Rng, name: Str) {
  home = pick(edit rng, landings.households())
  good = pick(edit rng, Good.all)
  baskets = 2 + rng.below(3)
  price = landings.draw_price(edit rng, good, 200, 260)

  square = pick(edit rng, lake.water_beside(home.square()))
  town.fleet.launch(name, Hull { kind: :customer, square, cowries: baskets * price })
  town.customers[name] = Customer { home, leaves_at: min(town.fleet.now + turns_out, clock.dusk) }
  market.post(edit town, edit news, Offer { owner: name, side: :buy, good, baskets, price })
}

fn pick<T: Copy>(edit rng: Rng, choices: [T]) -> T { choices[rng.below(choices.size)] }

fn steer(edit town: Town, edit news: News, edit rng: Rng, name: Str, customer: Customer) {
  is_restless = town.helms.get(name) is not some(:paddling(_)) and rng.below(average_rest) == 0
  want = copy (town.offers.first_where(offer => offer.owner == name) else {
    for meeting in town.meetings_of(name) { meetings.call_off(edit town, edit news, name, meeting) }

    // Having bought, a customer in a raft stays a while to chat, and hands on baskets meanwhile.
    is_chatting = town.helms.get(name) is some(:tied(_)) and not is_restless
    if not is_chatting { head_home(edit town, edit news, name, customer.home) }
    return
  })

  // The fleet turns back a customer whom a call would make late.
  next = copy town.fleet.hulls[name].diary.first()
  is_due = next is some(meeting) and meeting.start - town.fleet.now <= turns_kept_for_meeting
  is_leaving = town.fleet.now >= customer.leaves_at
  if not (is_due or is_leaving) and bargain_for(town, want) is some(seller) {
    approach(edit town, edit news, want, seller)
  } else if next is some(meeting) {
    town.helms[name] = :paddling(meeting.square)
  } else if is_leaving {
    head_home(edit town, edit news, name, customer.home)
  } else if is_restless {
    visit(edit town, name, pick(edit rng, Landing.all))
  }
}

fn visit(edit town: Town, name: Str, landing: Landing) {
  town.helms[name] = :paddling(paddling.nearest_side(town.fleet.hulls[name], landing.square()))
}

fn head_home(edit town: Town, edit news: News, name: Str, home: Landing) {
  if lake.touches(town.fleet.hulls[name].square, home.square()) {
    _ = town.haul_out(edit news, name)
  } else {
    visit(edit town, name, home)
  }
}

// The cheapest trader worth going over to. They have to have the goods, and not be paddling away.
fn bargain_for(town: Town, want: Offer) -> Text? {
  here = town.fleet.hulls[want.owner].square
  calls = town.offers.filter(call => {
    price = offers.agreed_price(call, want) else return false
    seller = town.fleet.hulls[call.owner]
    price * 100 <= want.price * bargain_percent
      and seller.kind is :trader
      and seller.cargo.count(want.good) > 0
      and lake.distance(here, seller.square) <= earshot
      and town.helms.get(call.owner) is not some(:paddling(_))
  })

  calls.min_by(call => call.price)?.owner
}

// Makes for the nearest canoe of the seller's raft that could hand on a basket of theirs, and ties
// up to it.
fn approach(edit town: Town, edit news: News, want: Offer, seller: Str) {
  reach = chains.reach(town.fleet, seller, want.good)
  is_in_raft = rafts.leader(town, want.owner) == rafts.leader(town, seller)
  if is_in_raft and reach.has(want.owner) { return }

  canoe = town.fleet.hulls[want.owner]
  var nearest: Text = seller
  for mate in rafts.mates(town, seller) {
    hull = town.fleet.hulls[mate]
    is_nearer = lake.distance(canoe.square, hull.square)
      < lake.distance(canoe.square, town.fleet.hulls[nearest].square)
    if is_nearer and reach.has(mate) and hull.has_room_for(want.good) { nearest = mate }
  }

  if canoe.touches(town.fleet.hulls[nearest]) {
    rafts.make_fast(edit town, edit news, want.owner, nearest)
  } else {
    // They get under way before they aim, since that stops the drift of any canoes tied to theirs.
    town.helms[want.owner] = :paddling(canoe.square)
    town.helms[want.owner] =
      :paddling(paddling.nearest_side(canoe, paddling.next_square(town, nearest)))
  }
}
