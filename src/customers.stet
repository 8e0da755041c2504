// The townspeople, who come out by canoe to buy one thing. They visit landings until they've
// bought it or run out of time, and then go home.
import random { Rng }
import ./chains
import ./clock
import ./goods { Good }
import ./hulls { Hull }
import ./lake { Landing }
import ./landings
import ./market
import ./meetings
import ./news { News }
import ./offers { Offer }
import ./paddling
import ./rafts
import ./town { Customer, Town }

// They come out in this order each day.
pub const names: List<Text> = [
  "afi", "kossi", "sika", "codjo", "bai", "mahougnon", "fifame", "comlan", "assiba", "yao", "sena",
  "koffi", "ablavi", "djidjoho", "nonvignon", "ayaba", "bossou", "mawuli", "houefa", "dansou",
  "akouavi", "sedami",
]

const early_risers = 4
const turns_between_departures = 6
const turns_out = 48
const average_rest = 6

// A customer comes over to a call from this many squares away, if it asks at most this percentage
// of what they'd pay.
const earshot = 7
const cheap_percent = 85

// A customer answers no call for this long before a meeting.
const turns_kept_for_meeting = 6

// Runs after the canoes have moved and before they trade, so that a customer ties up and then buys.
pub fn act(edit town: Town, edit news: News) {
  // All of a turn's customers draw from this one stream, so the order of the draws decides the day.
  // To add, skip or move one changes where the rest go, and what the next to set out will want.
  var rng = random.stream(town.day, town.fleet.now)
  for name in town.customers.keys() { steer(edit town, edit news, edit rng, name) }

  for position, name in names {
    departure = 1 + max(position + 1 - early_risers, 0) * turns_between_departures
    if departure == town.fleet.now { set_out(edit town, edit news, edit rng, name) }
  }
}

fn set_out(edit town: Town, edit news: News, edit rng: Rng, name: Str) {
  home = pick(edit rng, landings.households())
  good = pick(edit rng, Good.all)
  baskets = 2 + rng.below(3)
  price = landings.draw_price(edit rng, good, 200, 260)

  square = pick(edit rng, lake.water_beside(home.square()))
  town.fleet.launch(name, Hull { kind: :customer, square, cowries: baskets * price })
  town.customers[name] = Customer { home, leaves_at: min(town.fleet.now + turns_out, clock.dusk) }
  market.post(edit town, edit news, Offer { owner: name, side: :buy, good, baskets, price })
}

fn pick<T: Copy>(edit rng: Rng, choices: [T]) -> T { choices[rng.below(choices.size)] }

fn steer(edit town: Town, edit news: News, edit rng: Rng, name: Str) {
  // Each customer who isn't paddling makes this draw first, even one who will have no use for it.
  is_restless = town.helms.get(name) is not some(:paddling(_)) and rng.below(average_rest) == 0
  match copy town.offers.first_where(offer => offer.owner == name) {
    some(want) => go_shopping(edit town, edit news, edit rng, want, is_restless)
    none => finish_outing(edit town, edit news, name, is_restless)
  }
}

fn go_shopping(edit town: Town, edit news: News, edit rng: Rng, want: Offer, is_restless: Bool) {
  name = want.owner
  next = copy town.fleet.hulls[name].diary.first()
  is_due = next is some(meeting) and meeting.start - town.fleet.now <= turns_kept_for_meeting
  is_leaving = town.fleet.now >= town.customers[name].leaves_at
  if not (is_due or is_leaving) and cheap_seller_for(town, want) is some(seller) {
    approach(edit town, edit news, want, seller)  // The fleet turns back one who would be late.
  } else if next is some(meeting) {
    town.helms[name] = :paddling(meeting.square)
  } else if is_leaving {
    head_home(edit town, edit news, name)
  } else if is_restless {
    visit(edit town, name, pick(edit rng, Landing.all))
  }
}

// A customer who wants nothing more calls off their meetings and goes home. But one in a raft stays
// a while to chat, and hands on baskets meanwhile.
fn finish_outing(edit town: Town, edit news: News, name: Str, is_restless: Bool) {
  for meeting in town.meetings_of(name) { meetings.call_off(edit town, edit news, name, meeting) }

  is_chatting = town.helms.get(name) is some(:tied(_)) and not is_restless
  if not is_chatting { head_home(edit town, edit news, name) }
}

fn visit(edit town: Town, name: Str, landing: Landing) {
  town.helms[name] = :paddling(paddling.nearest_side(town.fleet.hulls[name], landing.square()))
}

fn head_home(edit town: Town, edit news: News, name: Str) {
  home = town.customers[name].home
  if lake.touches(town.fleet.hulls[name].square, home.square()) {
    _ = town.haul_out(edit news, name)
  } else {
    visit(edit town, name, home)
  }
}

// The cheapest trader worth going over to. They have to have the goods, and not be paddling away.
fn cheap_seller_for(town: Town, want: Offer) -> Text? {
  here = town.fleet.hulls[want.owner].square
  asks = town.offers.filter(ask => {
    price = offers.agreed_price(ask, want) else return false
    seller = town.fleet.hulls[ask.owner]
    price * 100 <= want.price * cheap_percent
      and seller.kind is :trader
      and seller.cargo.count(want.good) > 0
      and lake.distance(here, seller.square) <= earshot
      and town.helms.get(ask.owner) is not some(:paddling(_))
  })

  asks.min_by(ask => ask.price)?.owner
}

// Makes for the nearest canoe of the seller's raft that could hand on a basket of theirs, and ties
// up to it.
fn approach(edit town: Town, edit news: News, want: Offer, seller: Str) {
  reach = chains.reach(town.fleet, seller, want.good)
  is_in_raft = rafts.leader(town, want.owner) == rafts.leader(town, seller)
  if is_in_raft and reach.has(want.owner) { return }

  canoe = town.fleet.hulls[want.owner]
  var nearest: Text = seller
  for mate in rafts.mates(town, seller) {
    hull = town.fleet.hulls[mate]
    is_nearer = lake.distance(canoe.square, hull.square)
      < lake.distance(canoe.square, town.fleet.hulls[nearest].square)
    if is_nearer and reach.has(mate) and hull.has_room_for(want.good) { nearest = mate }
  }

  if canoe.touches(town.fleet.hulls[nearest]) {
    rafts.make_fast(edit town, edit news, want.owner, nearest)
  } else {
    // They aim for where that canoe will be. If it's tied on behind theirs, it stops drifting as
    // soon as they paddle.
    will_stop = rafts.line_ahead(town, nearest).has(want.owner)
    target = if will_stop {
      town.fleet.hulls[nearest].square
    } else {
      paddling.next_square(town, nearest)
    }

    town.helms[want.owner] = :paddling(paddling.nearest_side(canoe, target))
  }
}
