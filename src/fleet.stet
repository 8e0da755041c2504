// Every hull on the lake. Only this module can change one, so other code proposes what should
// happen, and the rules here decide.
import server/store
import ./appointments { Appointment }
import ./canoes { Model }
import ./clock { Turn }
import ./goods { Good, Price }
import ./hulls { Hull }
import ./lake { Square }

pub type Fleet { pub readonly now: Turn = 0, pub readonly hulls: Map<Text, Hull> = Map() }
  // No canoe is ever overloaded.
  claim every _, hull in @hulls { hull.cargo.kilos() <= hull.max_kilos() }

  // Every canoe can still keep all of its appointments.
  claim every _, hull in @hulls { hull.is_on_time(@now) }

  // While a hull is on the lake, it keeps its kind, and only a refit changes its model, and so its
  // load limit. Only a turn moves it, only a sale changes its cargo, and only a sale or a refit
  // changes its cowries.
  claim every method { keeps_kinds(old @hulls, @hulls) }
  claim every method except [refit] { keeps_models(old @hulls, @hulls) }
  claim every method except [advance] { keeps_squares(old @hulls, @hulls) }
  claim every method except [pass_basket] { keeps_cargoes(old @hulls, @hulls) }
  claim every method except [pass_basket, refit] { keeps_cowries(old @hulls, @hulls) }

  // No hull appears or vanishes, and an appointment is dropped only by time or by calling it off.
  claim every method except [launch] {
    every name, _ in @hulls { (old @hulls).has(name) }
  }
  claim every method except [haul_out] {
    every name, _ in old @hulls { @hulls.has(name) }
  }
  claim every method except [advance, release] { keeps_appointments(old @hulls, @hulls) }

  // Nor can a canoe be kept on time by putting the clock back.
  claim every method except [advance, begin_day] { @now == old @now }

pub Fleet is store.Row

// The limits in plain numbers, so that a slip in how a load is weighed can't hide an overload.
pub proof fn no_canoe_is_overloaded(fleet: Fleet, name: Text) {
  require fleet.hulls.has(name)

  spec hull = fleet.hulls[name]
  spec kilos = 10 * hull.cargo.fish + 15 * hull.cargo.produce + 5 * hull.cargo.meals

  claim kilos == hull.cargo.kilos()
  claim if hull.kind is :trader { kilos <= limit_of(hull.model) }
  claim if hull.kind is :customer { kilos <= 75 }
}

spec fn limit_of(model: Model) -> Int {
  match model {
    :dugout => 100
    :skiff => 60
    :barge => 300
    :pirogue => 160
  }
}

pub fn Fleet.new() -> Fleet { Fleet {} }

pub fn Fleet.launch(edit self, name: Str, take hull: Hull) {
  require not @hulls.has(name), not hull.is_overloaded(), hull.diary.is_empty()
  claim @hulls.get(name) == old hull
  claim every other: Text {
    other == name or @hulls.get(other) == (old @hulls).get(other)
  }

  @hulls[name] = hull
}

pub fn Fleet.haul_out(edit self, name: Str) {
  require @hulls.get(name)?.diary.is_empty() else true
  claim not @hulls.has(name)
  claim every other: Text {
    other == name or @hulls.get(other) == (old @hulls).get(other)
  }

  @hulls.retain((other, _) => other != name)
}

spec fn keeps_kinds(before: Map<Text, Hull>, after: Map<Text, Hull>) -> Bool {
  every name, earlier in before {
    if after.get(name) is some(later) { later.kind == earlier.kind }
  }
}

spec fn keeps_models(before: Map<Text, Hull>, after: Map<Text, Hull>) -> Bool {
  every name, earlier in before {
    if after.get(name) is some(later) { later.model == earlier.model }
  }
}

spec fn keeps_squares(before: Map<Text, Hull>, after: Map<Text, Hull>) -> Bool {
  every name, earlier in before {
    if after.get(name) is some(later) { later.square == earlier.square }
  }
}

spec fn keeps_cargoes(before: Map<Text, Hull>, after: Map<Text, Hull>) -> Bool {
  every name, earlier in before {
    if after.get(name) is some(later) { later.cargo == earlier.cargo }
  }
}

spec fn keeps_cowries(before: Map<Text, Hull>, after: Map<Text, Hull>) -> Bool {
  every name, earlier in before {
    if after.get(name) is some(later) { later.cowries == earlier.cowries }
  }
}

spec fn keeps_appointments(before: Map<Text, Hull>, after: Map<Text, Hull>) -> Bool {
  every name, earlier in before {
    every booked in earlier.diary { after.get(name) is some(later) and later.diary.has(booked) }
  }
}

pub spec fn differ_only_in_diaries(before: Fleet, after: Fleet) -> Bool {
  (every name, _ in before.hulls { after.hulls.has(name) })
    and (every name, _ in after.hulls { before.hulls.has(name) })
    and keeps_kinds(before.hulls, after.hulls)
    and keeps_models(before.hulls, after.hulls)
    and keeps_squares(before.hulls, after.hulls)
    and keeps_cargoes(before.hulls, after.hulls)
    and keeps_cowries(before.hulls, after.hulls)
}

// ## Time

// Moves each hull to the square that it wishes to be on at the next turn, if its appointments
// allow.
pub fn Fleet.advance(edit self, wishes: Map<Text, Square>) {
  require @now < clock.dusk
  proved require every name, hull in @hulls {
    wishes.get(name) is some(wish) and hull.can_move_to(wish)
  }

  claim @now == old @now + 1

  // No canoe goes farther than it could paddle with its load, even to keep an appointment.
  claim every name, hull in old @hulls { hull.can_move_to(@hulls[name].square) }

  // Where a hull goes depends only on itself and its own wish.
  claim every name, hull in old @hulls {
    @hulls[name].square == hull.square_after_turn(old @now, wishes[name])
  }

  // An appointment leaves a diary only when it's over.
  claim every name, hull in old @hulls {
    every booked in hull.diary { @hulls[name].diary.has(booked) or booked.end() == @now }
  }

  for name, edit hull in @hulls { hull.take_turn(@now, wishes[name]) }
  @now += 1
}

pub fn Fleet.begin_day(edit self) { @now = 0 }

// ## Appointments

// Nobody is kept waiting: throughout each of its appointments, a canoe is on the agreed square.
pub proof fn nobody_is_late(fleet: Fleet, name: Text, position: Int) {
  require fleet.hulls.has(name), 0 <= position < fleet.hulls[name].diary.size

  spec booked = fleet.hulls[name].diary[position]

  claim if booked.start <= fleet.now { fleet.hulls[name].square == booked.square }
}

pub fn Fleet.can_meet(self, host: Str, guest: Str, wanted: Appointment) -> Bool {
  host != guest
    and @hulls.get(host) is some(first)
    and @hulls.get(guest) is some(second)
    and first.can_fit(@now, wanted)
    and second.can_fit(@now, wanted)
}

pub fn Fleet.book(edit self, host: Str, guest: Str, wanted: Appointment) {
  require @can_meet(host, guest, wanted)
  claim @hulls[host].diary.has(wanted) and @hulls[guest].diary.has(wanted)

  @hulls[host].book(@now, wanted)
  @hulls[guest].book(@now, wanted)
}

pub fn Fleet.release(edit self, name: Str, unwanted: Appointment) {
  require @hulls.has(name)

  // That appointment goes, and no other comes or goes.
  claim every owner, hull in old @hulls {
    every booked in hull.diary {
      @hulls[owner].diary.has(booked) or (owner == name and booked == unwanted)
    }
  }

  claim every owner, hull in old @hulls {
    every booked in @hulls[owner].diary { hull.diary.has(booked) }
  }

  claim not @hulls[name].diary.has(unwanted)

  var hull = copy @hulls[name]
  hull.diary.retain(booked => booked != unwanted)
  if not hull.is_on_time(@now) { panic("a direct route is never slower than a detour") }
  @hulls[name] = hull
}

// ## Trading

// One basket, and what's paid for it.
pub data Sale { seller: Text, buyer: Text, good: Good, price: Price } where seller != buyer

// Why a basket can't change hands.
pub type Hitch = no_chain | no_stock | no_room | no_cowries | no_time

// Whether each hull touches the next, and the next has room to take the basket from it.
fn Fleet.can_hand_along(self, chain: [Text], good: Good) -> Bool {
  every i in 1..chain.size {
    @hulls.get(chain[i - 1]) is some(giver)
      and @hulls.get(chain[i]) is some(taker)
      and giver.touches(taker)
      and taker.has_room_for(good)
  }
}

// Hands a basket from the first hull in `chain` to the last, and its price back.
pub fn Fleet.pass_basket(edit self, sale: Sale, chain: [Text]) fails Hitch {
  require @hulls.has(sale.seller), @hulls.has(sale.buyer)

  spec before = old @hulls

  claim if succeeds { is_unbroken(before, sale, chain) }

  // One basket is swapped for its price, and nobody else gains or loses anything.
  claim if succeeds {
    has_gained(before[sale.buyer], @hulls[sale.buyer], sale.good, 1, -sale.price)
      and has_gained(before[sale.seller], @hulls[sale.seller], sale.good, -1, sale.price)
  }

  claim every name: Text {
    name == sale.seller or name == sale.buyer or @hulls.get(name) == before.get(name)
  }

  claim if fails { identical(self, old self) }

  // Given stock, cowries and a chain, only an appointment can stop a sale.
  claim if before[sale.seller].cargo.count(sale.good) > 0
      and before[sale.buyer].cowries >= sale.price
      and is_unbroken(before, sale, chain) {
    succeeds
      or (fails :no_time and before[sale.seller].diary.size + before[sale.buyer].diary.size > 0)
  }

  (seller, buyer) = @parties_after(sale, chain)
  @hulls[sale.seller] = seller
  @hulls[sale.buyer] = buyer
}

// What would stop `pass_basket`, if anything.
pub fn Fleet.hitch(self, sale: Sale, chain: [Text]) -> Hitch? {
  _ = @parties_after(sale, chain) catch hitch { return hitch }
  none
}

// The seller and the buyer, as the sale would leave them.
fn Fleet.parties_after(self, sale: Sale, chain: [Text]) -> (Hull, Hull) fails Hitch {
  var seller = copy @hulls[sale.seller], buyer = copy @hulls[sale.buyer]
  if seller.cargo.count(sale.good) == 0 { fail Hitch.no_stock }
  if buyer.cowries < sale.price { fail Hitch.no_cowries }
  if not buyer.has_room_for(sale.good) { fail Hitch.no_room }

  joins_them = chain.first() == sale.seller and chain.last() == sale.buyer
  if not (joins_them and @can_hand_along(chain, sale.good)) { fail Hitch.no_chain }

  seller.cargo = seller.cargo.plus(sale.good, -1)
  seller.cowries += sale.price
  buyer.cargo = buyer.cargo.plus(sale.good, 1)
  buyer.cowries -= sale.price
  if not (seller.is_on_time(@now) and buyer.is_on_time(@now)) { fail Hitch.no_time }
  (seller, buyer)
}

// Whether the basket would go from hull to touching hull, and overload none of them on its way.
spec fn is_unbroken(afloat: Map<Text, Hull>, sale: Sale, chain: [Text]) -> Bool {
  chain.first() == sale.seller and chain.last() == sale.buyer and every i in 1..chain.size {
    afloat.get(chain[i - 1]) is some(giver)
      and afloat.get(chain[i]) is some(taker)
      and lake.touches(giver.square, taker.square)
      and taker.cargo.kilos() + sale.good.kilos <= taker.max_kilos()
  }
}

spec fn has_gained(before: Hull, after: Hull, good: Good, baskets: Int, cowries: Int) -> Bool {
  after.diary == before.diary and after.cowries == before.cowries + cowries and every kind: Good {
    after.cargo.count(kind) == before.cargo.count(kind) + if kind == good { baskets } else { 0 }
  }
}

// ## Refitting

// Why a trader can't have another canoe.
pub type Snag =
  | same_canoe
  | away_from_yard
  | short_by(cowries: Int)
  | overloaded_by(kilos: Int)
  | late_for(Appointment)

// Returns what the trader paid, which is negative if they got cowries back.
pub fn Fleet.refit(edit self, name: Str, model: Model) -> Int fails Snag {
  require @hulls.get(name)?.kind == :trader

  spec before = (old @hulls)[name]

  claim if succeeds {
    is_refitted(old self, self, name, model) and result == before.cowries - @hulls[name].cowries
  }

  claim if fails { identical(self, old self) }

  // At the yard, given the cowries and the room, only an appointment can stop a change of canoe.
  claim if before.model != model
      and is_at_yard(before)
      and before.cowries >= price_of(model) - price_of(before.model) / 2
      and before.cargo.kilos() <= limit_of(model) {
    succeeds or before.diary.size > 0
  }

  var hull = copy @hulls[name]
  if hull.model == model { fail Snag.same_canoe }
  if not lake.touches(hull.square, canoes.yard_square) { fail Snag.away_from_yard }

  cost = model.cost_in_place_of(hull.model)
  if hull.cowries < cost { fail Snag.short_by(cost - hull.cowries) }

  hull.model = model
  hull.cowries -= cost
  if hull.is_overloaded() {
    fail Snag.overloaded_by(hull.cargo.kilos() - hull.max_kilos())
  }

  if not hull.is_on_time(@now) { fail Snag.late_for(hull.first_out_of_reach(@now)) }
  @hulls[name] = hull
  cost
}

// Whether a trader at the yard has taken this canoe, for its price less half the old one's, and
// nothing else about any hull has changed.
pub spec fn is_refitted(before: Fleet, after: Fleet, name: Str, model: Model) -> Bool {
  before.hulls.get(name) is some(earlier)
    and after.hulls.get(name) is some(later)
    and earlier.kind is :trader
    and is_at_yard(earlier)
    and later == Hull { ..earlier, model, cowries: later.cowries }
    and later.cowries == earlier.cowries - price_of(model) + price_of(earlier.model) / 2
    and every other: Text {
      other == name or after.hulls.get(other) == before.hulls.get(other)
    }
}

// Dossou is at G1, which is square 6.
spec fn is_at_yard(hull: Hull) -> Bool { lake.touches(hull.square, 6) }

spec fn price_of(model: Model) -> Int {
  match model {
    :dugout => 0
    :skiff => 300
    :barge => 500
    :pirogue => 1500
  }
}
