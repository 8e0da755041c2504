import random { Rng }
import ./actions
import ./appointments { Appointment }
import ./canoes { Model }
import ./clock { Turn }
import ./days
import ./fleet { Fleet }
import ./goods { Baskets, Cargo, Cowries }
import ./hulls { Hull }
import ./lake { Square }
import ./news { News }
import ./offers { Offer }
import ./plain_measures { limit_of }
import ./protocol
import ./town { Customer, Meeting, Town }

pub fn at(label: Str) -> Square { lake.parse_square(label) else panic("that's not a square") }

pub fn turn_at(time: Str) -> Turn { clock.parse(time) else panic("that's not a time") }

pub const water = List.filled_by(lake.square_count, i => Square(i)).filter(it => lake.is_water(it))

pub fn one_of<T: Copy>(edit rng: Rng, choices: [T]) -> T { choices[rng.below(choices.size)] }

pub fn any_water(edit rng: Rng) -> Square { one_of(edit rng, water) }

// Each trader is given by a name, a square and baskets of fish, and has 20 cowries.
pub fn town_of(traders: [(Str, Str, Baskets)]) -> Town {
  var town = days.found_town()
  for (name, label, fish) in traders {
    town.fleet.launch(name, Hull {
      kind: :trader,
      square: at(label),
      cargo: Cargo { fish },
      cowries: 20,
    })
  }

  town
}

// The first morning, on which the acadja asks 9 for fish. Each trader has just joined.
pub fn new_town(names: [Text]) -> Town {
  var town = town_of([])
  for name in names {
    town.fleet.launch(name, Hull { kind: :trader, square: at("I2"), cowries: 60 })
  }

  town
}

pub fn trader(model: Model, label: Str, fish: Baskets = 0, cowries: Cowries = 2000) -> Hull {
  Hull { kind: :trader, square: at(label), cargo: Cargo { fish }, cowries, model }
}

// A trader in any canoe, with any load of fish that it can carry.
pub fn any_trader(edit rng: Rng, square: Square, cowries: Cowries = 2000) -> Hull {
  model = one_of(edit rng, Model.all)
  trader(model, lake.label(square), rng.below(limit_of(model) / 10 + 1), cowries)
}

// Ann has this canoe, and the others are as in `town_of`.
pub fn town_with_ann(canoe: Hull, others: [(Str, Str, Baskets)] = []) -> Town {
  var town = town_of(others)
  town.fleet.launch("ann", canoe)
  town
}

// Adds a customer who wants two fish at 20, and stays out until 10:00.
pub fn add_customer(edit town: Town, name: Str, label: Str) {
  town.fleet.launch(name, Hull { kind: :customer, square: at(label), cowries: 40 })
  town.customers[name] = Customer { home: :zinsou, leaves_at: 48 }
  town.offers.push(Offer { owner: name, side: :buy, good: :fish, baskets: 2, price: 20 })
}

pub fn fleet_of(traders: [(Str, Str, Baskets)]) -> Fleet {
  var fleet = town_of(traders).fleet
  for landing in lake.Landing.all { fleet.haul_out(landing.name) }
  fleet
}

pub fn play(edit town: Town, turns: Int) -> News {
  var news = News {}
  for _ in 0..turns { days.play_turn(edit town, edit news) }
  news
}

pub fn play_until(edit town: Town, time: Str) -> News {
  play(edit town, turn_at(time) - town.fleet.now)
}

pub fn square_of(town: Town, name: Str) -> Text { lake.label(town.fleet.hulls[name].square) }

pub fn terms_of(town: Town, name: Str) -> List<Text> {
  town.offers.filter(offer => offer.owner == name).map(offer => offer.terms())
}

pub fn heard_by(news: News, name: Str) -> List<Text> {
  news.notices.filter(notice => notice.is_for(name)).map(notice => notice.text)
}

pub fn reply(edit town: Town, name: Str, line: Str) -> Text {
  var news = News {}
  :action(action) = protocol.parse(line) else panic("that's not an action")
  actions.perform(edit town, edit news, name, action)
}

// Performs lines such as "ann: go f4".
pub fn say(edit town: Town, lines: [Text]) {
  for line in lines {
    (name, command) = line.cut(':')
    _ = reply(edit town, name, command else "")
  }
}

// Puts a proposal at a square and a clock time of the test's choosing, where `meet` would search.
pub fn plant_proposal(edit town: Town, host: Str, guest: Str, label: Str, time: Str) {
  appointment = Appointment { square: at(label), start: turn_at(time) }
  town.meetings.push(Meeting { host, guest, appointment })
}

// The same, which the guest then accepts.
pub fn plant_meeting(edit town: Town, host: Str, guest: Str, label: Str, time: Str) {
  plant_proposal(edit town, host, guest, label, time)
  say(edit town, ["{guest}: accept {host}"])
}
