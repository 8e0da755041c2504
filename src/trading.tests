import random { Rng }
import ./appointments { Appointment }
import ./audit_trades { audit_calls }
import ./canoes { Model }
import ./goods { Cargo, Good }
import ./helpers {
  heard_by, new_town, play, play_until, say, terms_of, town_of, town_with_ann, trader,
}
import ./hulls { Hull }
import ./lake
import ./offers { Side }
import ./plain_market
import ./plain_measures { limit_of }

fn Town.holdings(self, name: Str) -> (Int, Int) {
  (@fleet.hulls[name].cargo.fish, @fleet.hulls[name].cowries)
}

test "a bargain waits until the canoes are alongside, and goes at the seller's price" {
  var town = town_of([("ann", "I2", 5), ("bob", "F2", 0)])
  say(edit town, ["ann: sell 4 fish at 3", "bob: buy 5 fish at 4"])
  _ = play(edit town, 2)
  expect town.holdings("bob") == (0, 20)

  say(edit town, ["bob: go h2"])
  expect heard_by(play(edit town, 1), "bob").has("You buy 3 fish from ann for 9 cowries.")
  _ = play(edit town, 3)
  expect town.holdings("ann") == (1, 32) and town.holdings("bob") == (4, 8)
}

test "parting midway stops the trade, with just the baskets that crossed paid for" {
  var town = town_of([("ann", "I2", 9), ("bob", "H2", 0)])
  say(edit town, ["ann: sell 9 fish at 2", "bob: buy 9 fish from ann at 2"])
  _ = play(edit town, 1)
  say(edit town, ["bob: go e2"])
  _ = play(edit town, 3)
  expect town.holdings("ann") == (6, 26) and town.holdings("bob") == (3, 14)
}

test "baskets cross a landing and another canoe" {
  var town = town_of([("ann", "F1", 1), ("bob", "H1", 0), ("cy", "I1", 0)])
  say(edit town, ["ann: sell 1 fish to cy at 5", "cy: buy 1 fish from ann at 5"])
  expect heard_by(play(edit town, 1), "ann")
    .has("You sell 1 fish to cy for 5 cowries, by way of dossou, bob.")
}

test "a buyer who fills up no longer hands baskets on" {
  var town = town_of([("ann", "H2", 5), ("bob", "I2", 9), ("cy", "J2", 0)])
  say(edit town, ["ann: sell 5 fish at 1", "bob: buy 2 fish at 3", "cy: buy 1 fish at 2"])
  heard = heard_by(play(edit town, 4), "bob")
  expect town.holdings("bob") == (10, 19) and town.holdings("cy") == (0, 20)
  expect heard.filter(text => text.contains("held up"))
    == ["Your offer to buy 1 fish at 3 is held up: another basket would overload bob."]
}

test "the cheaper seller gets the sale" {
  var town = town_of([("ann", "I2", 1), ("bob", "I2", 1), ("cy", "I2", 0)])
  say(edit town, ["ann: sell 1 fish at 5", "bob: sell 1 fish at 4", "cy: buy 1 fish at 9"])
  _ = play(edit town, 1)
  expect town.holdings("bob") == (0, 24) and town.holdings("ann") == (1, 20)
}

test "the higher bidder gets the basket, and of two equal ones the earlier" {
  (bid, winner) = each((6, "cy"), (5, "bob"))
  var town = town_of([("ann", "I2", 1), ("bob", "I2", 0), ("cy", "I2", 0)])
  say(edit town, ["ann: sell 1 fish at 4", "bob: buy 1 fish at 5", "cy: buy 1 fish at {bid}"])
  _ = play(edit town, 1)
  expect town.holdings(winner) == (1, 16)
}

test "a seller's last basket goes to a private bargain, and not to a higher bidder" {
  (ask, bid) = each(("to bob at 5", "from ann at 5"), ("at 5", "from ann at 5"))
  var town = town_of([("ann", "I2", 1), ("bob", "I2", 0), ("cy", "I2", 0)])
  say(edit town, ["ann: sell 1 fish at 4", "cy: buy 1 fish at 9"])
  say(edit town, ["ann: sell 1 fish {ask}", "bob: buy 1 fish {bid}"])
  _ = play(edit town, 1)
  expect town.holdings("bob") == (1, 15)
}

test "a seller's last basket is kept for a trader whom he names only if she names him too" {
  (bid, ann, cy) = each(("at 5", (0, 20), (1, 16)), ("from bob at 5", (1, 15), (0, 20)))
  var town = town_of([("ann", "I2", 0), ("bob", "I2", 1), ("cy", "I2", 0)])
  say(edit town, ["bob: sell 1 fish at 4", "bob: sell 1 fish to ann at 5"])
  say(edit town, ["cy: buy 1 fish at 9", "ann: buy 1 fish {bid}"])
  _ = play(edit town, 1)
  expect town.holdings("ann") == ann and town.holdings("cy") == cy
}

test "a buyer's last room goes to a private bargain, and not to a cheaper seller" {
  var town = town_of([("ann", "I2", 1), ("bob", "I2", 9), ("cy", "I2", 1)])
  say(edit town, ["cy: sell 1 fish at 4", "bob: buy 1 fish at 4"])
  say(edit town, [
    "ann: sell 1 fish {each("to bob at 5", "at 5")}",
    "bob: buy 1 fish from ann at 5",
  ])
  _ = play(edit town, 1)
  expect town.holdings("ann") == (0, 25) and town.holdings("cy") == (1, 20)
}

test "an offer to buy takes three baskets a turn in all, however many sellers there are" {
  var town = town_of([("ann", "I2", 2), ("bob", "I2", 5), ("cy", "I2", 0)])
  say(edit town, [
    "ann: sell 2 fish {each("", "to cy")} at 1",
    "bob: sell 5 fish at 2",
    "cy: buy 7 fish at 2",
  ])
  _ = play(edit town, 1)
  expect town.holdings("cy") == (3, 16)
}

test "a barge takes six baskets a turn, until another would overload it" {
  var town = town_with_ann(trader(:barge, "C2"))
  say(edit town, ["ann: buy 31 fish from acadja"])
  for turn in 1..=5 {
    expect purchases(play(edit town, 1), "ann") == ["You buy 6 fish from acadja for 54 cowries."]
    expect town.fleet.hulls["ann"].load().name == if turn <= 2 { "light" } else { "heavy" }
  }

  expect heard_by(play(edit town, 1), "ann")
    .has("Your offer to buy 1 fish from acadja at 9 is held up: another basket would overload ann.")
  expect town.holdings("ann") == (30, 2000 - 270)
}

test "only the buyer's canoe decides how many baskets pass in a turn" {
  (buyer, seller) = (each(Model.all), each(Model.all))
  var town = town_with_ann(trader(buyer, "I2"))
  town.fleet.launch("bob", trader(seller, "I2", 6))
  say(edit town, ["bob: sell 6 fish at 1", "ann: buy 6 fish at 1"])
  _ = play(edit town, 1)
  expect town.holdings("ann").0 == if buyer is :barge { 6 } else { 3 }
}

test "nobody trades on an offer that's private, too dear, for another good or withdrawn" {
  var town = town_of([("ann", "I2", 1), ("bob", "I2", 0), ("cy", "I2", 0)])
  say(edit town, ["ann: sell 1 fish at 5", "bob: buy 1 fish at 5"])
  match each(0..4) {
    0 => say(edit town, ["ann: withdraw", "ann: sell 1 fish to cy at 5"])
    1 => say(edit town, ["ann: sell 1 fish at 6"])
    2 => say(edit town, ["bob: withdraw fish", "bob: buy 1 meal at 5"])
    else => say(edit town, ["ann: withdraw fish"])
  }

  _ = play(edit town, 1)
  expect town.holdings("ann") == (1, 20)
}

// ## Calling out to buy

// Ann and bob are at C2, where he has bought 3 fish.
fn beside_the_acadja() -> Town {
  var town = new_town(["ann", "bob"])
  say(edit town, ["bob: buy 3 fish from acadja", "bob: go c2", "ann: go c2"])
  _ = play(edit town, 2)
  expect town.holdings("bob") == (3, 33)
  town
}

fn purchases(news: News, name: Str) -> List<Text> {
  heard_by(news, name).filter(text => text.starts_with("You buy"))
}

test "a dear seller can't jump the queue by naming a trader who calls out" {
  var town = beside_the_acadja()
  say(edit town, ["bob: sell 3 fish to ann at 20", "ann: buy 3 fish at 20"])
  expect purchases(play(edit town, 1), "ann") == ["You buy 3 fish from acadja for 27 cowries."]
  expect town.holdings("ann") == (3, 33) and terms_of(town, "bob") == ["sell 3 fish to ann at 20"]
}

test "a trader who names a dear seller pays his price" {
  var town = beside_the_acadja()
  say(edit town, ["bob: sell 3 fish to ann at 20", "ann: buy 3 fish from bob at 20"])
  expect purchases(play(edit town, 1), "ann") == ["You buy 3 fish from bob for 60 cowries."]
}

test "of two sellers at one price, the one who names the buyer goes first" {
  var town = beside_the_acadja()
  say(edit town, ["bob: sell 3 fish to ann at 9", "ann: buy 3 fish at 20"])
  expect purchases(play(edit town, 1), "ann") == ["You buy 3 fish from bob for 27 cowries."]
}

test "a cheap seller who names the buyer goes first, and the next cheapest supplies the rest" {
  var town = beside_the_acadja()
  say(edit town, ["bob: sell 1 fish to ann at 8", "ann: buy 3 fish at 20"])
  expect purchases(play(edit town, 1), "ann")
    == ["You buy 1 fish from bob for 8 cowries.", "You buy 2 fish from acadja for 18 cowries."]
}

test "a trader who names a customer still has a private bargain" {
  var town = town_of([("ann", "C2", 6)])
  while not town.fleet.hulls.has("codjo") { _ = play(edit town, 1) }
  say(edit town, ["ann: sell 2 fish to codjo", "ann: meet codjo", "ann: sell 4 fish at 17"])
  expect heard_by(play(edit town, 30), "ann").filter(text => text.contains("fish to codjo for"))
    == ["You sell 2 fish to codjo for 36 cowries."]
}

// ## When an earlier sale in the turn changes who can deliver

test "cowries that come in the same turn go to the cheapest seller" {
  var town = new_town(["ann", "bob"])
  say(edit town, ["bob: buy 3 fish from acadja", "bob: go c2"])
  say(edit town, ["ann: buy 3 meals from kitchen", "ann: go kitchen"])
  _ = play(edit town, town.fleet.hulls["ann"].turns_to(helpers.at("N6")))
  say(edit town, ["ann: go c2", "ann: buy 1 fish from bob at 30", "bob: sell 1 fish to ann at 30"])
  _ = play(edit town, town.fleet.hulls["ann"].turns_to(helpers.at("C2")))
  expect town.holdings("ann") == (1, 0)

  say(edit town, ["bob: sell 2 fish at 20", "ann: buy 2 fish at 20"])
  expect heard_by(play(edit town, 1), "ann")
    .has("Your offer to buy 2 fish at 20 is held up: ann is short of cowries.")

  say(edit town, ["ann: sell 3 meals at 15"])
  news = play(edit town, 2)
  expect heard_by(news, "ann").has("You sell 3 meals to acadja for 45 cowries.")
  expect purchases(news, "ann") == ["You buy 2 fish from acadja for 18 cowries."]
  expect town.holdings("ann") == (3, 27) and town.holdings("bob").0 == 2
}

// The canoe is full until it has sold its two meals.
fn Town.launch_full(edit self, name: Str, label: Str) {
  cargo = Cargo { fish: 9, meals: 2 }
  @fleet.launch(name, Hull { kind: :trader, square: helpers.at(label), cargo, cowries: 20 })
}

test "room that comes in the same turn goes to the cheapest seller" {
  var town = town_of([("bob", "I2", 1), ("cy", "I2", 1), ("di", "I2", 0)])
  town.launch_full("ann", "I2")
  say(edit town, ["cy: sell 1 fish at 2", "bob: sell 1 fish at 9", "ann: buy 1 fish at 9"])
  say(edit town, ["ann: sell 2 meals at 5", "di: buy 2 meals at 5"])
  expect purchases(play(edit town, 2), "ann") == ["You buy 1 fish from cy for 2 cowries."]
}

test "the cheapest seller gets the sale once a chain to him has opened" {
  var town = town_of([("cy", "H2", 1), ("ann", "J2", 0), ("bob", "J2", 1)])
  town.launch_full("di", "I2")
  say(edit town, ["cy: sell 1 fish at 2", "bob: sell 1 fish at 9", "ann: buy 1 fish at 9"])
  say(edit town, ["di: sell 2 meals at 5", "bob: buy 2 meals at 5"])
  expect purchases(play(edit town, 2), "ann")
    == ["You buy 1 fish from cy for 2 cowries, by way of di."]
}

test "a dear seller's first basket can make room for him to hand on a cheaper one's" {
  var town = town_of([("cy", "H2", 1), ("bob", "I2", 10), ("ann", "J2", 0)])
  say(edit town, ["cy: sell 1 fish at 2", "bob: sell 3 fish at 5", "ann: buy 3 fish at 9"])
  expect purchases(play(edit town, 2), "ann") == [
    "You buy 1 fish from bob for 5 cowries.",
    "You buy 1 fish from cy for 2 cowries, by way of bob.",
    "You buy 1 fish from bob for 5 cowries.",
  ]
}

// Cy asks ann 2 for fish that he buys only later in the turn, and bob asks her 9.
fn with_a_reseller() -> Town {
  var town = town_of([("ann", "I2", 0), ("bob", "I2", 1), ("cy", "I2", 0), ("di", "I2", 9)])
  say(edit town, ["cy: sell 9 fish to ann at 2", "bob: sell 1 fish to ann at 9"])
  say(edit town, ["di: sell 9 fish to cy at 3", "ann: buy 1 fish at 9"])
  town
}

test "the cheapest seller gets the sale once he has stock" {
  var town = with_a_reseller()
  say(edit town, ["cy: buy 1 fish at 3"])
  expect purchases(play(edit town, 2), "ann") == ["You buy 1 fish from cy for 2 cowries."]
}

test "a cheaper seller's new stock goes first to his private bargain, and the caller doesn't wait" {
  var town = with_a_reseller()
  town.fleet.launch("ed", Hull { kind: :trader, square: helpers.at("I2"), cowries: 60 })
  say(edit town, [
    "cy: buy 6 fish at 3",
    "cy: sell 9 fish to ed at 4",
    "ed: buy 9 fish from cy at 4",
  ])
  news = play(edit town, 2)
  expect purchases(news, "ann") == ["You buy 1 fish from bob for 9 cowries."]
  expect town.holdings("ed").0 + town.holdings("cy").0 == 6
}

test "a cheaper seller who can't deliver doesn't hold up a dearer one" {
  (square, fish) = each(("I2", 0), ("F2", 1), ("K2", 1))
  var town = town_of([("ann", "I2", 0), ("bob", "I2", 1), ("cy", square, fish), ("di", "J2", 10)])
  say(edit town, ["cy: sell 1 fish at 2", "bob: sell 1 fish at 9", "ann: buy 1 fish at 9"])
  expect purchases(play(edit town, 1), "ann") == ["You buy 1 fish from bob for 9 cowries."]
}

// Ann has a bargain with codjo, and a call at this price. At 07:05 he's alongside, and she has no
// fish yet.
fn meeting_codjo(price: Int) -> Town {
  var town = new_town(["ann", "cy"])
  say(edit town, ["ann: go acadja", "cy: go c2"])
  _ = play_until(edit town, "6:10")
  say(edit town, ["ann: sell 2 fish to codjo", "ann: sell 4 fish at {price}"])
  say(edit town, ["ann: meet codjo after 7:00"])
  _ = play_until(edit town, "7:05")
  town
}

test "a seller's call doesn't undercut her bargain, for fish that she buys in that turn" {
  var town = meeting_codjo(13)
  say(edit town, ["ann: buy 6 fish from acadja"])
  expect heard_by(play_until(edit town, "7:15"), "ann")
    .has("You sell 2 fish to codjo for 36 cowries.")
  expect not play_until(edit town, "18:00").misses.any(miss => miss.contains("codjo"))
}

test "a caller gets only what a bargain leaves, of fish that the seller buys in that turn" {
  var town = meeting_codjo(8)
  say(edit town, ["ann: buy 3 fish from acadja", "cy: buy 3 fish at 20"])
  news = play_until(edit town, "7:15")
  expect purchases(news, "codjo") == ["You buy 2 fish from ann for 36 cowries."]
  expect purchases(news, "cy")
    == ["You buy 1 fish from ann for 8 cowries.", "You buy 2 fish from acadja for 18 cowries."]
}

test "a bargain goes before a call that another buyer took up by name" {
  var town = town_of([("ann", "I2", 0), ("bob", "I2", 0), ("cy", "I2", 0), ("di", "I2", 1)])
  say(edit town, ["ann: sell 1 fish to bob at 9", "bob: buy 1 fish from ann at 9"])
  say(edit town, ["ann: sell 1 fish at 5", "cy: buy 1 fish from ann at 5"])
  say(edit town, ["di: sell 1 fish at 2", "ann: buy 1 fish from di at 2"])
  _ = play(edit town, 1)
  expect town.holdings("bob") == (1, 11) and town.holdings("cy") == (0, 20)
}

test "a call to buy leaves the last room for a bargain whose fish have just come aboard" {
  var town = town_of([("ann", "I2", 9), ("bob", "I2", 0), ("di", "I2", 2)])
  say(edit town, ["bob: sell 1 fish to ann at 1", "ann: buy 1 fish from bob at 1"])
  say(edit town, ["di: sell 2 fish at 5", "bob: buy 1 fish from di at 5", "ann: buy 1 fish at 5"])
  expect purchases(play(edit town, 2), "ann") == ["You buy 1 fish from bob for 1 cowrie."]
}

test "a bargain that can't be kept yet doesn't hold up its seller's call" {
  var town = town_of([("ann", "I2", 1), ("bob", "F2", 0), ("cy", "I2", 0)])
  say(edit town, ["ann: sell 1 fish to bob at 9", "bob: buy 1 fish from ann at 9"])
  say(edit town, ["ann: sell 1 fish at 5", "cy: buy 1 fish at 5"])
  expect purchases(play(edit town, 1), "cy") == ["You buy 1 fish from ann for 5 cowries."]
}

// ## Random crowds

// Eight canoes on six squares, with little room, money or time to spare, and many offers.
fn random_crowd(edit rng: Rng) -> Town {
  names: List<Text> = ["ann", "bob", "cy", "di", "ed", "flo", "gus", "hal"]
  var town = Town {}
  for position, name in names {
    model: Model = if position < 6 { Model.all[rng.below(4)] } else { :dugout }
    town.fleet.launch(name, Hull {
      kind: if position < 6 { :trader } else { :customer },
      square: helpers.at("H5") + rng.below(3) + lake.width * rng.below(2),
      cargo: Cargo {
        fish: rng.below(if position < 6 { limit_of(model) / 10 - 3 } else { 4 }),
        produce: rng.below(3),
        meals: rng.below(3),
      },
      cowries: rng.below(20),
      model,
    })
  }

  hurried = Appointment { square: helpers.at("K6"), start: 1 + rng.below(4) }
  if town.fleet.can_meet("ann", "bob", hurried) { town.fleet.book("ann", "bob", hurried) }

  for _ in 0..rng.below(40) {
    town.offers.push(Offer {
      owner: names[rng.below(8)],
      side: Side.all[rng.below(2)],
      good: Good.all[rng.below(3)],
      baskets: 1 + rng.below(8),
      price: 1 + rng.below(3),
      partner: names.get(rng.below(20)),
    })
  }

  town
}

// The same canoes with many more offers, so that one sale often makes another possible.
fn busy_crowd(edit rng: Rng) -> Town {
  var town = random_crowd(edit rng)
  for owner in town.traders() {
    for good in Good.all {
      side = Side.all[rng.below(2)]
      price = 1 + rng.below(if side is :sell { 5 } else { 8 })
      town.offers.push(Offer { owner, side, good, baskets: 1 + rng.below(4), price })
    }
  }

  town
}

test "a crowd makes exactly the trades that a plain model does" {
  set_time_limit(120s)
  var rng = random.new(1), trades = 0
  for round in 0..6000 {
    var town = if round < 3000 { random_crowd(edit rng) } else { busy_crowd(edit rng) }
    var news = News {}
    expected = plain_market.settle(town)
    trade(edit town, edit news)
    expect news.trades == expected.trades and town.fleet.hulls == expected.hulls
    expect town.offers.map(offer => Offer { ..offer, was_warned: false }) == expected.offers
    trades += news.trades.size
  }

  expect trades > 3000
}

test "in a crowd, no trader's call pays more than it had to, or goes ahead of their own bargain" {
  set_time_limit(120s)
  var rng = random.new(2)
  for round in 0..6000 {
    opening = if round < 3000 { random_crowd(edit rng) } else { busy_crowd(edit rng) }
    var town = copy opening, news = News {}
    trade(edit town, edit news)
    audit_calls(opening, news.trades)
  }
}
