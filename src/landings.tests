import ./helpers { play, say, town_of }

test "carrying fish from the acadja to the kitchen makes a profit" {
  var town = town_of([("ann", "I2", 0)])
  say(edit town, ["ann: buy 2 fish from acadja", "ann: go acadja"])
  _ = play(edit town, 2)
  expect town.fleet.hulls["ann"].cargo.fish == 2

  say(edit town, ["ann: sell 2 fish to kitchen", "ann: go kitchen"])
  _ = play(edit town, 5)
  expect town.fleet.hulls["ann"].cargo.fish == 0 and town.fleet.hulls["ann"].cowries > 20
}

test "every landing can honor all of its offers, even on a full lake" (seed: Int) {
  var town = Town {}, rng = random.new(seed)
  for i in 0..100 {
    town.fleet.launch("trader {i}", Hull { kind: :trader, square: 2 })
  }

  open_for_the_day(edit town, edit rng)
  for landing in Landing.all {
    deck = town.fleet.hulls[landing.name]
    bids = town.offers.filter(offer => offer.owner == landing.name and offer.side is :buy)
    expect bids.sum(bid => bid.baskets * bid.price) <= deck.cowries
    expect deck.cargo.kilos() + bids.sum(bid => bid.baskets * bid.good.kilos) <= deck.max_kilos()
  }
}

test "landings don't trade with each other, even when canoes join them" {
  var town =
    town_of([("ann", "C2", 0), ("bob", "D2", 0), ("cy", "E2", 0), ("di", "F2", 0), ("ed", "G2", 0)])
  town.offers.push(Offer { owner: "dossou", side: :buy, good: :fish, baskets: 1, price: 20 })
  _ = play(edit town, 1)
  expect town.fleet.hulls["dossou"].cargo.fish == 0
}

test "a trader's offers end with the day" {
  var town = town_of([("ann", "I2", 1)])
  say(edit town, ["ann: sell 1 fish at 999"])
  _ = play(edit town, 145)
  expect town.offers.all(offer => offer.owner != "ann")
}

fn wants_on_day_two(take town: Town) -> List<Int> {
  _ = play(edit town, 145)
  town.offers.filter(offer => offer.side is :buy).map(offer => Int(offer.baskets))
}

test "landings want a basket more of each good for each trader afloat at dawn" {
  expect wants_on_day_two(town_of([("ann", "I2", 0), ("bob", "I2", 0)]))
    == wants_on_day_two(town_of([])).map(baskets => baskets + 2)
}
