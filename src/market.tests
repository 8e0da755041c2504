import ./helpers { play, say, terms_of, town_of }

test "an offer can't be made to oneself, or to someone who isn't on the lake" {
  var town = town_of([("ann", "I2", 1)])
  expect say(edit town, ["ann: sell 1 fish to {each("ann", "nobody")} at 5"]) fails Refusal { .. }
}

test "a trader has at most eight offers, though one can still be replaced" {
  var town = town_of([("ann", "I2", 1)])
  for landing in lake.Landing.all[..8] {
    say(edit town, ["ann: sell 1 fish to {landing.name} at 99"])
  }

  expect say(edit town, ["ann: sell 1 fish at 5"]) fails Refusal { .. }
  say(edit town, ["ann: sell 1 fish to acadja at 98"])
}

test "replacing or withdrawing an offer leaves those for other goods and partners" {
  var town = town_of([("ann", "I2", 1), ("bob", "I2", 0)])
  say(edit town, ["ann: sell 1 fish at 5", "ann: sell 1 fish to bob at 4"])
  say(edit town, ["ann: buy 1 meal at 3", "ann: buy 1 produce at 2"])
  say(edit town, ["ann: buy 2 fish at 1", "ann: withdraw produce"])
  expect terms_of(town, "ann") == ["sell 1 fish to bob at 4", "buy 1 meal at 3", "buy 2 fish at 1"]
}

test "a trader can't switch the price on a buyer who didn't name one" {
  var town = town_of([("ann", "I2", 1), ("bob", "I2", 0)])
  say(edit town, ["ann: sell 1 fish at 1", "ann: sell 1 fish at 20"])
  expect say(edit town, ["bob: buy 1 fish from ann"]) fails Refusal { .. }
}

test "taking up an offer promises no more baskets than it's for" {
  var town = town_of([("ann", "N6", 9)])
  say(edit town, ["ann: sell 9 fish to kitchen"])
  _ = play(edit town, 2)
  expect town.fleet.hulls["ann"].cargo.fish == 6 and town.offers.all(offer => offer.owner != "ann")
}
