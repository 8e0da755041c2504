// Plays whole days with traders who act at random, and audits each turn from the outside. The audit
// has its own weights and its own idea of touching.
import random { Rng }
import ./goods { Good }
import ./helpers { say, town_of }
import ./hulls { Hull }
import ./lake
import ./news { Trade }

const traders: List<Text> = ["ann", "bob", "cy", "di", "ed"]

fn one_of(edit rng: Rng, words: [Text]) -> Text { words[rng.below(words.size)] }

fn random_command(town: Town, edit rng: Rng) -> Text {
  trader = one_of(edit rng, traders)
  anyone = one_of(edit rng, town.fleet.hulls.keys())
  lot = "{1 + rng.below(12)} {Good.all[rng.below(3)].name}"
  match rng.below(14) {
    0 => "go {lake.label(rng.below(lake.square_count))}"
    1 | 2 => "go {anyone}"
    3 => "buy {lot} at {1 + rng.below(16)}"
    4 => "sell {lot} at {1 + rng.below(22)}"
    5 => "sell {lot} to {anyone}"
    6 => "meet {anyone}"
    7 => "meet {trader} after {clock.label(rng.below(clock.dusk))}"
    8 | 9 | 10 => "accept {trader}"
    11 => "cancel {anyone}"
    12 => "tie {trader}"
    else => if rng.below(4) == 0 { "untie" } else { "tie {anyone}" }
  }
}

fn spare_kilos(hull: Hull) -> Int {
  limit = match hull.kind {
    :trader => 100
    :customer => 75
    :landing => 4_000
  }

  limit - 10 * hull.cargo.fish - 15 * hull.cargo.produce - 5 * hull.cargo.meals
}

fn squares_apart(a: Int, b: Int) -> Int { (a / 18 - b / 18).abs() + (a % 18 - b % 18).abs() }

fn are_joined(town: Town, from: Str, to: Str) -> Bool {
  var joined: List<Int> = [town.fleet.hulls[from].square]
  for _ in 0..town.fleet.hulls.size {
    for _, hull in town.fleet.hulls {
      if joined.any(square => squares_apart(square, hull.square) == 1) {
        joined.push_unique(hull.square)
      }
    }
  }

  joined.has(town.fleet.hulls[to].square)
}

fn baskets_gained(trade: Trade, name: Str) -> Int {
  if trade.sale.buyer == name {
    trade.baskets
  } else if trade.sale.seller == name {
    -trade.baskets
  } else {
    0
  }
}

fn audit_turn(before: Town, after: Town, news: News) {
  for name, hull in after.fleet.hulls {
    expect spare_kilos(hull) >= 0 and lake.is_water(hull.square) == (hull.kind is not :landing)

    // Whatever it gained or lost is in a reported trade.
    earlier = before.fleet.hulls.get(name) else continue
    expect squares_apart(earlier.square, hull.square) <= 6
    expect earlier.cowries - hull.cowries
      == news.trades.sum(trade => baskets_gained(trade, name) * trade.sale.price)
    for good in Good.all {
      gained = news.trades
        .filter(trade => trade.sale.good == good)
        .sum(trade => baskets_gained(trade, name))
      expect hull.cargo.count(good) == earlier.cargo.count(good) + gained
    }

    agreed = after.meetings_of(name).filter(meeting => meeting.stage is not :proposed)
    expect hull.diary == agreed.map(meeting => meeting.appointment)
    expect hull.diary.all(booked => booked.start > after.fleet.now or booked.square == hull.square)
  }

  // At dusk, the customers who were links in a chain have gone by now.
  if after.fleet.now < clock.dusk {
    for trade in news.trades {
      expect are_joined(after, trade.sale.seller, trade.sale.buyer)
    }
  }
}

// Returns how many trades there were, and on how many turns a meeting was in progress.
fn play_at_random(seed: Int, turns: Int) -> (Int, Int) {
  var town = town_of([
    ("ann", "C2", 9),
    ("bob", "D2", 3),
    ("cy", "D3", 7),
    ("di", "N6", 0),
    ("ed", "P10", 10),
  ])
  var rng = random.new(seed), trades = 0, meeting_turns = 0
  for _ in 0..turns {
    for _ in 0..rng.below(5) {
      var draft = copy town
      say(edit draft, ["{one_of(edit rng, traders)}: {random_command(town, edit rng)}"]) catch _ {
        continue
      }

      town = draft
      expect not town.has_stale_proposal()
    }

    before = copy town
    var news = News {}
    play_turn(edit town, edit news)
    expect not town.has_stale_proposal()
    if town.day == before.day { audit_turn(before, town, news) }

    trades += news.trades.size
    if town.meetings.any(meeting => meeting.has_begun(town.fleet.now)) { meeting_turns += 1 }
  }

  (trades, meeting_turns)
}

test "the rules hold through two days of random play" {
  set_time_limit(120s)
  for seed in 0..100 {
    (trades, meeting_turns) = play_at_random(seed, 290)
    expect trades > 0 and meeting_turns > 0
  }
}
