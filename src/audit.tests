// Audits play against README.md and NOTES.md. The audit has its own weights and its own idea of
// touching, and works out for itself what each turn has to report.
import ./appointments { Appointment }
import ./canoes { Model }
import ./clock
import ./customers
import ./fleet { Fleet, Sale }
import ./goods { Good }
import ./hulls { Hull }
import ./lake
import ./news { News, Refit, Trade }
import ./offers { Offer }
import ./paddling
import ./plain_market { Outcome, Pair }
import ./plain_measures { pace_of, pace_when_full, spare_kilos, squares_apart }
import ./routes
import ./town { Helm, Meeting, Town }

fn baskets_gained(trade: Trade, name: Str) -> Int {
  if trade.sale.buyer == name {
    trade.baskets
  } else if trade.sale.seller == name {
    -trade.baskets
  } else {
    0
  }
}

// Whatever a hull gained or lost is in one of the trades.
fn audit_holdings(name: Str, earlier: Hull, hull: Hull, trades: [Trade]) {
  expect earlier.cowries - hull.cowries
    == trades.sum(trade => baskets_gained(trade, name) * trade.sale.price)
  for good in Good.all {
    gained =
      trades.filter(trade => trade.sale.good == good).sum(trade => baskets_gained(trade, name))
    expect hull.cargo.count(good) == earlier.cargo.count(good) + gained
  }
}

// Whether the buyer is a trader who can only have bought this by calling out to everyone.
fn was_called_for(opening: Town, sale: Sale) -> Bool {
  opening.is_trader(sale.buyer) and not opening.offers.any(bid => {
    bid.side is :buy
      and bid.owner == sale.buyer
      and bid.good == sale.good
      and bid.partner == sale.seller
      and bid.price >= sale.price
  })
}

// Whether an offer to sell has baskets left, even if every sale that it allows came off it.
fn is_still_open(ask: Offer, sales: [Sale]) -> Bool {
  ask.baskets > sales.count(sale => {
    sale.seller == ask.owner
      and sale.good == ask.good
      and sale.price == ask.price
      and (ask.partner else sale.buyer) == sale.buyer
  })
}

// The sales that cheaper offers would make in place of this one.
fn cheaper_sales(opening: Town, sale: Sale, earlier: [Sale]) -> List<Sale> {
  asks = opening.offers.filter(ask => {
    ask.side is :sell
      and ask.good == sale.good
      and ask.price < sale.price
      and ask.owner != sale.buyer
      and (ask.partner else sale.buyer) == sale.buyer
      and is_still_open(ask, earlier)
  })

  asks.map(ask => Sale { ..sale, seller: ask.owner, price: ask.price })
}

// Whether an offer to buy can take another basket this turn, even if every sale that it allows came
// off it.
fn is_still_wanted(opening: Town, bid: Offer, sales: [Sale]) -> Bool {
  allowance = if opening.fleet.hulls[bid.owner].model is :barge { 6 } else { 3 }
  min(bid.baskets, allowance) > sales.count(sale => {
    sale.buyer == bid.owner
      and sale.good == bid.good
      and sale.price <= bid.price
      and (bid.partner else sale.seller) == sale.seller
  })
}

// The private bargains that this sale mustn't go ahead of. Where several offers could have made it,
// it's taken to be by the most private of them.
fn bargains_at_stake(opening: Town, bargains: [Pair], sale: Sale) -> List<Pair> {
  sources = bargains.filter(pair => pair.sale == sale)
  is_named = sources.any(pair => opening.offers[pair.a].partner is not none)
  bargains.filter(pair => {
    is_sellers = pair.sale.seller == sale.seller
      and opening.is_trader(sale.seller)
      and not is_named
      and (sources.is_empty() or opening.offers[pair.a].partner is not none)
    is_buyers = pair.sale.buyer == sale.buyer and was_called_for(opening, sale)
    pair.sale.good == sale.good and (is_sellers or is_buyers)
  })
}

// A trader who calls out never pays for a basket while a cheaper seller could hand it over, and no
// trader's call takes a basket while a private bargain of theirs could. This replays the trades a
// basket at a time, and knows nothing of the order in which offers are served.
pub fn audit_calls(opening: Town, trades: [Trade]) {
  sales = trades.flat_map(trade => List.filled(trade.baskets, trade.sale))
  if sales.is_empty() { return }

  bargains = plain_market.pairs_in(opening).filter(pair => pair.is_bargain)
  var replay = Outcome { hulls: opening.fleet.hulls, offers: [] }
  for at, sale in sales {
    if was_called_for(opening, sale) {
      for cheaper in cheaper_sales(opening, sale, sales[..at]) {
        expect not replay.can_sell(cheaper, opening.fleet.now)
      }
    }

    for bargain in bargains_at_stake(opening, bargains, sale) {
      if is_still_open(opening.offers[bargain.a], sales[..at])
          and is_still_wanted(opening, opening.offers[bargain.b], sales[..at]) {
        expect not replay.can_sell(bargain.sale, opening.fleet.now)
      }
    }

    expect replay.can_sell(sale, opening.fleet.now)
    replay.sell_one(sale)
  }
}

// Where the current takes a hull that isn't paddling. It moves a raft only if it moves its head,
// who has to be neither paddling nor setting off for a meeting.
fn drifted(town: Town, name: Str) -> Int {
  var leader: Text = name
  for _ in 0..town.helms.size {
    :tied(next) = (town.helms.get(leader) else break) else break
    leader = next
  }

  expect town.helms.get(leader) is not some(:tied(_))
  square = town.fleet.hulls[name].square
  if town.helms.has(leader) or summons(town, leader) is not none { return square }

  next = square + match lake.symbol(town.fleet.hulls[leader].square) {
    '>' => 1
    '<' => -1
    'v' => 18
    '^' => -18
    else => 0
  }

  if 0 <= next < 198 and squares_apart(square, next) == 1 and lake.is_water(next) {
    next
  } else {
    square
  }
}

// Where one turn could take a hull from this square, starting with those nearest to `goal`.
pub fn moves_toward(hull: Hull, from: Int, goal: Int) -> List<Int> {
  pace = pace_of(hull)
  squares = List.filled_by(198, at => at).filter(square => routes.turns(pace, from, square) <= 1)
  squares.sorted_by(square => squares_apart(square, goal))
}

// Whether some way of paddling from this square would touch each of those `ahead`, one a turn.
pub fn can_stay_alongside(hull: Hull, from: Int, ahead: [Int]) -> Bool {
  pace = pace_of(hull)
  var places: List<Int> = [from]
  for front in ahead {
    places = [front, front - 18, front - 1, front + 1, front + 18].filter(square => {
      0 <= square < 198
        and squares_apart(square, front) <= 1
        and places.any(place => routes.turns(pace, place, square) <= 1)
    })
  }

  not places.is_empty()
}

// Where a trader who paddles or is towed ends each turn from now on, if nothing changes the trip.
fn trip_of(town: Town, name: Str) -> List<Int> {
  hull = town.fleet.hulls[name]
  if hull.kind is not :trader or hull.diary.any(booked => booked.start <= town.fleet.now) {
    return []
  }

  helm = summons(town, name).map(next => Helm.paddling(next.square)) else town.helms.get(name)
  if helm is not some(:paddling(goal)) { return towed_trip(town, name) }

  var trip = List<Int>()
  while trip.last() != goal {
    trip.push(routes.toward(pace_of(hull), trip.last() else hull.square, goal))
  }

  trip
}

// In each turn a tow gets as near to the canoe in front as its own strokes could. But one that's no
// slower passes over any square from which it would lose its rope, if there's one where it
// wouldn't.
fn towed_trip(town: Town, name: Str) -> List<Int> {
  hull = town.fleet.hulls[name]
  :tied(front) = (town.helms.get(name) else return []) else return []
  if hull.kind is not :trader { return [] }

  is_no_slower = pace_of(hull).strokes >= pace_of(town.fleet.hulls[front]).strokes
  ahead = trip_of(town, front)
  var trip = List<Int>()
  for turn, goal in ahead {
    moves = moves_toward(hull, trip.last() else hull.square, goal)
    square = moves.first_where(move => {
      is_no_slower
        and squares_apart(move, goal) <= 1
        and can_stay_alongside(hull, move, ahead[turn + 1..])
    }) else moves[0]

    trip.push(square)
    if squares_apart(square, goal) > 1 { break }
  }

  trip
}

pub fn towed_to(town: Town, name: Str) -> Int? { towed_trip(town, name).first() }

// The appointment that a hull would be late for, or would leave, if it followed its helm this turn.
fn pressing_appointment(town: Town, name: Str) -> Appointment? {
  hull = town.fleet.hulls[name]
  next = try hull.diary.first()
  wish = towed_to(town, name) else paddling.next_square(town, name)
  arrival = town.fleet.now + 1 + routes.turns(pace_of(hull), wish, next.square)
  if wish != next.square and arrival > next.start { next } else { none }
}

// A hull follows its helm, unless it has to hurry to an appointment or stay at one.
fn audit_move(before: Town, name: Str, square: Int) {
  hull = before.fleet.hulls[name]
  expect routes.turns(pace_of(hull), hull.square, square) <= 1

  if pressing_appointment(before, name) is some(next) {
    expect is_step_toward(hull, square, next.square)
  } else if before.helms.get(name) is some(:paddling(goal)) {
    expect is_step_toward(hull, square, goal)
  } else {
    expect square == (towed_to(before, name) else drifted(before, name))
  }
}

fn is_step_toward(hull: Hull, square: Int, goal: Int) -> Bool {
  pace = pace_of(hull)
  routes.turns(pace, square, goal) == max(routes.turns(pace, hull.square, goal) - 1, 0)
}

// A canoe moves just as it would if nobody were tied to it.
fn audit_independence(before: Town, name: Str, square: Int) {
  if not before.helms.any((_, helm) => helm == :tied(name)) { return }

  var alone = copy before, unheard = News {}
  alone.helms.retain((_, helm) => helm != :tied(name))
  paddling.advance(edit alone, edit unheard)
  expect alone.fleet.hulls[name].square == square
}

// The appointment that a canoe has to drop its own course for this turn.
pub fn summons(town: Town, name: Str) -> Appointment? {
  next = try pressing_appointment(town, name)
  if town.fleet.now < next.start { next } else { none }
}

// A trader keeps the helm that they chose until they arrive, their rope slips or it's time to set
// off for a meeting.
fn audit_helm(before: Town, after: Town, name: Str) {
  square = after.fleet.hulls[name].square
  helm = summons(before, name).map(next => Helm.paddling(next.square)) else before.helms.get(name)
  is_kept = match helm {
    some(:paddling(goal)) => goal != square
    some(:tied(other)) =>
      after.fleet.hulls.get(other) is some(mate) and squares_apart(square, mate.square) <= 1
    none => false
  }

  expect after.helms.get(name) == if is_kept { helm } else { none }
}

// What has to hold after every command and every turn.
pub fn audit_town(town: Town) {
  expect not town.has_stale_proposal()
  for name, hull in town.fleet.hulls {
    expect spare_kilos(hull) >= 0 and lake.is_water(hull.square) == (hull.kind is not :landing)

    agreed = town.meetings_of(name).filter(meeting => meeting.stage is not :proposed)
    expect hull.diary == agreed.map(meeting => meeting.appointment)
    expect hull.diary.all(booked => booked.start > town.fleet.now or booked.square == hull.square)
    if town.helms.get(name) is some(:tied(other)) {
      expect squares_apart(hull.square, town.fleet.hulls[other].square) <= 1
    }
  }
}

// ## Customers

// The trader whose call a customer has to be answering.
pub fn caller_for(town: Town, name: Str) -> Text? {
  (hull, now) = (town.fleet.hulls[name], town.fleet.now)
  want = try town.offers.first_where(offer => offer.owner == name)
  if now >= town.customers[name].leaves_at or hull.diary.any(booked => booked.start <= now + 6) {
    return none
  }

  calls = town.offers.filter(call => {
    seller = town.fleet.hulls[call.owner]
    call.side is :sell
      and call.good == want.good
      and (call.partner else name) == name
      and call.price * 100 <= want.price * 85
      and seller.kind is :trader
      and seller.cargo.count(want.good) > 0
      and squares_apart(hull.square, seller.square) <= 7
      and town.helms.get(call.owner) is not some(:paddling(_))
  })

  calls.min_by(call => call.price)?.owner
}

// A customer with a meeting heads for it, unless they have a call to answer. Then they steer just
// as they would with no meeting.
fn audit_booked_customer(moved: Town, opening: Town, name: Str) {
  next = moved.fleet.hulls[name].diary.first() else return
  if caller_for(moved, name) is none {
    expect opening.helms[name] == :paddling(next.square)
    return
  }

  var free = copy moved, unheard = News {}
  for booked in moved.fleet.hulls[name].diary { free.fleet.release(name, booked) }
  customers.act(edit free, edit unheard)
  expect opening.helms.get(name) == free.helms.get(name)
}

// A customer with a call to answer is either under way, or where the seller's baskets can reach.
fn audit_waiting_customer(moved: Town, opening: Town, want: Offer) {
  seller = caller_for(moved, want.owner) else return
  sale = Sale { seller, buyer: want.owner, good: want.good, price: want.price }
  expect opening.helms.get(want.owner) is some(:paddling(_))
    or Outcome { hulls: moved.fleet.hulls, offers: [] }.can_deliver(sale)
}

// Audits the customers' steering, and returns the town as the turn's trading begins. They come and
// go within a turn, so this can't be told from how the turn ends.
fn audit_opening(before: Town) -> Town {
  var moved = copy before, unheard = News {}
  paddling.advance(edit moved, edit unheard)
  var opening = copy moved
  customers.act(edit opening, edit unheard)
  for name, _ in moved.customers {
    want = opening.offers.first_where(offer => offer.owner == name) else continue
    audit_booked_customer(moved, opening, name)
    audit_waiting_customer(moved, opening, want)
  }

  opening
}

// ## Missed connections

pub data Auditor {
  have_traded: Set<(Text, Text)> = Set(),  // Each host and guest who have, since agreeing to meet.
  last_seen: Map<Text, Hull> = Map(),      // Each trader's canoe, even if it has left the lake.
}

fn ended_meetings(before: Town, after: Town) -> List<Meeting> {
  before.meetings.filter(
    meeting => not after.meetings.any(kept => kept == Meeting { ..meeting, stage: kept.stage })
  )
}

// How an agreed meeting that has ended is reported, if it's a missed connection.
fn Auditor.close(edit self, meeting: Meeting, ended_by: Str, now: Int) -> Text? {
  if @have_traded.swap_remove((meeting.host, meeting.guest)) { return none }
  if now < meeting.appointment.start {
    return "{ended_by} called off meeting {meeting.partner_of(ended_by)}."
  }

  "{meeting.host} met {meeting.guest}, but nothing changed hands."
}

// A proposal may lapse only if it was out of reach in one of these fleets.
fn lapse(meeting: Meeting, fleets: [Fleet]) -> Text {
  expect fleets.any(fleet => not fleet.can_meet(meeting.host, meeting.guest, meeting.appointment))
  "{meeting.host}'s proposal to meet {meeting.guest} lapsed."
}

fn Auditor.follow_meetings(
  edit self,
  before: Town,
  opening: Town,
  after: Town,
  trades: [Trade],
) -> List<Text> {
  for meeting in before.meetings {
    if meeting.stage is not :proposed
        and trades.any(trade => meeting.parties().all(name => baskets_gained(trade, name) != 0)) {
      @have_traded.add((meeting.host, meeting.guest))
    }
  }

  var misses = List<Text>()
  for meeting in ended_meetings(before, after) {
    if meeting.stage is :proposed {
      misses.push(lapse(meeting, [opening.fleet, after.fleet]))
      continue
    }

    is_served = before.customers.has(meeting.guest)
      and before.offers.all(offer => offer.owner != meeting.guest)
    expect is_served or after.fleet.now == meeting.appointment.start + 6
    if @close(meeting, meeting.guest, after.fleet.now) is some(miss) { misses.push(miss) }
  }

  misses
}

// An offer that trading left open stands until dusk, or until someone it names leaves.
fn follow_offers(open: [Offer], after: Town) -> List<Text> {
  var standing = List<Offer>(), misses = List<Text>()
  for offer in open {
    are_afloat =
      after.fleet.hulls.has(offer.owner) and after.fleet.hulls.has(offer.partner else offer.owner)
    if are_afloat and after.fleet.now < clock.dusk {
      standing.push(Offer { ..offer, was_warned: false })
    } else if offer.partner is not none {
      misses.push("{offer.owner} never got to {offer.terms()}.")
    } else if offer.side is :buy {
      misses.push("{offer.owner} went without {offer.good.counted(offer.baskets)}.")
    }
  }

  expect after.offers.map(offer => Offer { ..offer, was_warned: false }) == standing
  misses
}

// ## Refits

table price_of(model: Model) -> Int {
  :dugout  => 0
  :skiff   => 300
  :barge   => 500
  :pirogue => 1500
}

fn cost_of(model: Model, hull: Hull) -> Int { price_of(model) - price_of(hull.model) / 2 }

// Follows the trader's day in this canoe: first with its present load, and then with a full one.
fn first_kept_waiting(town: Town, name: Str, hull: Hull) -> Text? {
  var square = hull.square, time = town.fleet.now, pace = pace_of(hull)
  for meeting in town.meetings_of(name).filter(it => it.stage is not :proposed) {
    next = meeting.appointment
    if square != next.square and time + routes.turns(pace, square, next.square) > next.start {
      return meeting.partner_of(name)
    }

    square = next.square
    time = next.start + 6
    pace = pace_when_full(hull)
  }

  none
}

// How the refusal of a refit has to end, if it's refused.
pub fn refit_refusal(town: Town, name: Str, model: Model) -> Text? {
  hull = town.fleet.hulls[name]
  wanted = Hull { ..hull, model }
  shortfall = cost_of(model, hull) - hull.cowries
  if town.fleet.now == clock.dusk { return "Dawn is a moment away." }
  if hull.model == model { return "already." }
  if lake.label(hull.square) is not "F1" | "G2" | "H1" { return "where the yard is." }
  if shortfall > 0 { return "by {shortfall}." }
  if spare_kilos(wanted) < 0 { return "by {-spare_kilos(wanted)} kg." }
  first_kept_waiting(town, name, wanted).map(partner => "meeting with {partner}.")
}

fn due_refit(town: Town, name: Str, command: Str) -> Refit? {
  model = try Model.from_name(try command.strip_prefix("refit "))
  if refit_refusal(town, name, model) is not none { return none }
  Refit { trader: name, model, cost: cost_of(model, town.fleet.hulls[name]) }
}

// ## Commands and turns

// Returns the missed connections and any refit that the command has to report.
pub fn Auditor.audit_command(
  edit self,
  before: Town,
  after: Town,
  name: Str,
  command: Str,
) -> News {
  audit_town(after)
  var expected = copy before.fleet.hulls, refits = List<Refit>()
  if due_refit(before, name, command) is some(refit) {
    expected[name].model = refit.model
    expected[name].cowries -= refit.cost
    refits.push(refit)
  }

  for owner, hull in expected {
    expect hull == Hull { ..after.fleet.hulls[owner], diary: hull.diary }
  }

  var misses = List<Text>()
  for meeting in ended_meetings(before, after) {
    other = meeting.partner_of(name)
    is_called_off = meeting.parties().has(name)
      and (command == "cancel {other}"
        or (command.starts_with("go ") and meeting.has_begun(after.fleet.now)))
    if meeting.stage is not :proposed {
      expect is_called_off
      if @close(meeting, name, after.fleet.now) is some(miss) { misses.push(miss) }
    } else if is_called_off {
      misses.push("{name} called off meeting {other}.")
    } else {
      misses.push(lapse(meeting, [after.fleet]))
    }
  }

  News { misses, refits }
}

// Returns the trades and the missed connections that the turn has to report.
pub fn Auditor.audit_turn(edit self, before: Town, after: Town) -> News {
  audit_town(after)
  if after.day != before.day {
    for name in after.traders() { expect after.fleet.hulls[name] == before.fleet.hulls[name] }
    return News {}
  }

  opening = audit_opening(before)
  outcome = plain_market.settle(opening)
  audit_calls(opening, outcome.trades)
  for name in before.traders() { @last_seen[name] = outcome.hulls[name] }
  for name, hull in after.fleet.hulls {
    expect hull == outcome.hulls[name]
    earlier = before.fleet.hulls.get(name) else continue
    audit_move(before, name, hull.square)
    audit_independence(before, name, hull.square)
    if hull.kind is :trader { audit_helm(before, after, name) }
    audit_holdings(name, earlier, hull, outcome.trades)
  }

  gone_early = before.offers.filter(offer => not opening.offers.has(offer))
  News {
    trades: outcome.trades,
    misses: @follow_meetings(before, opening, after, outcome.trades)
      + follow_offers(gone_early + outcome.offers, after),
  }
}
