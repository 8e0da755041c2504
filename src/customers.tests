import ./audit_customers { caller_for }
import ./helpers {
  add_customer, any_water, at, heard_by, new_town, one_of, play, play_until, say, square_of,
  town_of, trader,
}
import ./random_play { play_at_random, random_command, traders }
import ./refusal { Refusal }

test "a customer agrees to a meeting at once, buys there and goes home" {
  var town = town_of([("ann", "C2", 9)])
  add_customer(edit town, "zoe", "P10")
  say(edit town, ["ann: sell 2 fish to zoe", "ann: meet zoe"])
  news = play(edit town, 24)
  expect heard_by(news, "ann").has("You sell 2 fish to zoe for 40 cowries.")
  expect news.misses.is_empty() and not town.fleet.hulls.has("zoe")
}

test "a customer won't stay out late for a meeting" {
  var town = town_of([("ann", "C2", 9)])
  add_customer(edit town, "zoe", "P10")
  expect say(edit town, ["ann: meet zoe after 10:05"]) fails Refusal { .. }
  say(edit town, ["ann: meet zoe after 10:00"])
}

test "a customer whom a rival serves first calls the meeting off" {
  var town = town_of([("ann", "C2", 9), ("bob", "P10", 2)])
  add_customer(edit town, "zoe", "P10")
  say(edit town, ["ann: meet zoe after 09:00", "bob: sell 2 fish to zoe"])
  expect play(edit town, 2).misses == ["zoe called off meeting ann."]
}

test "a customer catches up with a drifting seller, and ties up to buy" {
  var town = town_of([("ann", "E3", 9)])
  add_customer(edit town, "zoe", "A3")
  say(edit town, ["ann: sell 9 fish at 17"])
  heard = heard_by(play(edit town, 4), "ann")
  expect heard.has("zoe ties up to you.") and heard.has("You sell 2 fish to zoe for 34 cowries.")
}

test "a call draws nobody if it's too dear, too far off or has no goods behind it" {
  (label, fish, price, is_drawn) =
    each(("J2", 1, 17, true), ("J2", 1, 18, false), ("K2", 1, 17, false), ("J2", 0, 17, false))
  var town = town_of([("ann", label, fish)])
  add_customer(edit town, "zoe", "C2")
  want = town.offers[town.offers.size - 1]
  say(edit town, ["ann: sell 1 fish at {price}"])
  expect (cheap_seller_for(town, want) == "ann") == is_drawn
}

test "every customer whom nobody serves is reported once, and is home by dusk" {
  var town = town_of([])
  misses = play(edit town, clock.dusk).misses
  for name in names {
    expect misses.count(miss => miss.starts_with("{name} went without")) == 1
  }

  expect town.fleet.hulls.size == Landing.all.size and town.customers.is_empty()
}

test "a customer whom nobody serves heads home after four hours" {
  var town = town_of([])
  _ = play(edit town, 48)
  expect names[..early_risers].all(name => town.customers[name].leaves_at == 49)

  // No household is over eight turns away for an empty canoe.
  _ = play(edit town, 9)
  expect names[..early_risers].all(name => not town.fleet.hulls.has(name))
}

// ## Calls and meetings

fn baskets_bought(news: News, buyer: Str) -> Int {
  news.trades.filter(trade => trade.sale.buyer == buyer).sum(trade => trade.baskets)
}

// It's 06:10, and ann is fetching fish.
fn with_a_rival() -> Town {
  var town = new_town(["ann", "bob"])
  say(edit town, ["ann: buy 6 fish from acadja", "ann: go acadja"])
  _ = play_until(edit town, "6:10")
  town
}

test "customers whose meetings are hours off come over to a call, and then call them off" {
  var town = with_a_rival()
  say(edit town, ["bob: meet sika after 10:00", "bob: meet codjo after 8:00"])
  expect town.meetings.map(meeting => meeting.appointment.square) == [at("F2"), at("F2")]
  _ = play_until(edit town, "6:20")
  say(edit town, ["ann: sell 6 fish at 13"])
  news = play_until(edit town, "6:45")
  expect baskets_bought(news, "sika") == 4 and baskets_bought(news, "codjo") == 2
  expect (news.misses + play(edit town, 1).misses).sorted()
    == ["codjo called off meeting bob.", "sika called off meeting bob."]
}

test "a customer whose meeting is half an hour off keeps to it, and comes over afterward" {
  var town = with_a_rival()
  _ = play_until(edit town, "6:15")
  say(edit town, ["bob: meet codjo after 6:45"])
  _ = play_until(edit town, "6:20")
  say(edit town, ["ann: sell 6 fish at 13"])
  expect baskets_bought(play_until(edit town, "6:35"), "sika") == 4
  expect baskets_bought(play_until(edit town, "7:15"), "codjo") == 0
  expect square_of(town, "codjo") == "F2"
  expect baskets_bought(play_until(edit town, "7:30"), "codjo") == 2
}

test "a customer who came over gives up half an hour before their meeting" {
  var town = town_of([("ann", "I2", 3), ("bob", "C2", 0)])
  add_customer(edit town, "zoe", "C2")
  town.offers[town.offers.size - 1].baskets = 3  // She can't pay for the third, so she stays.
  say(edit town, ["bob: meet zoe after 7:00", "ann: sell 3 fish to zoe at 17"])
  _ = play_until(edit town, "6:30")
  expect square_of(town, "zoe") == "I1"
  _ = play_until(edit town, "6:45")
  expect square_of(town, "zoe") == "C2"
}

// ## Rafts with a full canoe

test "customers go past a full canoe to reach the seller" {
  var town = new_town(["ann", "bob", "cy"])
  for name in town.traders() {
    say(edit town, ["{name}: buy 6 fish from acadja", "{name}: go acadja"])
  }

  _ = play_until(edit town, "6:15")
  say(edit town, ["cy: sell 4 fish to bob at 1", "bob: buy 4 fish from cy at 1"])
  _ = play_until(edit town, "6:25")
  say(edit town, ["ann: go i2", "bob: go h2", "cy: go g2"])
  _ = play_until(edit town, "6:40")
  say(edit town, ["bob: tie ann", "cy: tie bob", "ann: sell 6 fish at 13"])
  _ = play_until(edit town, "7:15")
  expect town.fleet.hulls["bob"].cargo.fish == 10 and town.fleet.hulls["ann"].cargo.fish == 0
}

test "a customer in a raft comes nearer once the way is blocked" {
  var town = town_of([("ann", "I2", 3), ("bob", "H2", 9)])
  add_customer(edit town, "zoe", "G2")
  say(edit town, ["bob: tie ann", "ann: sell 3 fish at 13", "bob: buy 1 fish from ann at 13"])
  news = play(edit town, 1)
  expect heard_by(news, "bob").has("zoe ties up to you.") and baskets_bought(news, "zoe") == 0
  expect baskets_bought(play(edit town, 2), "zoe") == 2
}

test "a customer comes nearer even if the raft is drifting on their own canoe" {
  var town = town_of([("ann", "E3", 2), ("bob", "F3", 10)])
  add_customer(edit town, "zoe", "G3")
  say(edit town, ["ann: tie bob", "bob: tie zoe", "ann: sell 2 fish at 13"])
  expect baskets_bought(play(edit town, 2), "zoe") == 2
}

// ## Random hours

// Ann is calling out fish, and bob has booked some of the customers for one time or another.
fn random_shop(edit rng: Rng) -> Town {
  var town = town_of([])
  for name in traders {
    town.fleet.launch(name, trader(:dugout, lake.label(any_water(edit rng)), 10))
  }

  say(edit town, ["ann: sell 10 fish at 13"])
  for name in ["xena", "yves", "zoe"] {
    add_customer(edit town, name, lake.label(any_water(edit rng)))
    say(edit town, ["bob: meet {name} after {clock.label(rng.below(30))}"]) catch _ {}
  }

  town
}

test "the rules hold through an hour of calls, whenever and wherever the customers' meetings are" {
  set_time_limit(120s)
  var calls_before_meetings = 0
  for seed in 0..300 {
    var rng = random.new(seed)
    tally = play_at_random(random_shop(edit rng), seed, 12, random_command)
    calls_before_meetings += tally.calls_before_meetings
  }

  expect calls_before_meetings > 300
}

// A straggling raft, many of whose canoes are full, with ann calling out fish somewhere in it. The
// customer zoe is in it too, and may be at its head.
fn blocked_raft(edit rng: Rng) -> Town {
  var line = traders + ["zoe"], town = town_of([]), square = any_water(edit rng), unheard = News {}
  rng.shuffle(edit line)
  for place, name in line {
    if name == "zoe" {
      add_customer(edit town, name, lake.label(square))
    } else {
      fish = if name == "ann" or rng.below(2) == 0 { 10 } else { 9 }
      town.fleet.launch(name, trader(:dugout, lake.label(square), fish))
    }

    if place > 0 {
      rafts.make_fast(edit town, edit unheard, name, line[place - 1])
    }

    square = one_of(edit rng, lake.water_beside(square))
  }

  add_customer(edit town, "yves", lake.label(any_water(edit rng)))
  say(edit town, ["ann: sell 10 fish at 13"])
  town
}

test "no customer is left unserved after answering a call for an hour, whatever the raft" {
  set_time_limit(120s)
  var served = 0
  for seed in 0..1000 {
    var rng = random.new(seed)
    var town = blocked_raft(edit rng), answering: List<Text> = ["yves", "zoe"]
    for _ in 0..12 {
      news = play(edit town, 1)
      answering.retain(name => caller_for(town, name) is not none)
      served += news.trades.count(trade => trade.sale.buyer is "yves" | "zoe")
      if answering.is_empty() { break }
    }

    expect answering.is_empty()
  }

  expect served > 1000
}

test "the rules hold through an hour of calls from a raft with full canoes" {
  set_time_limit(120s)
  for seed in 0..300 {
    var rng = random.new(seed)
    _ = play_at_random(blocked_raft(edit rng), seed, 12, random_command)
  }
}
