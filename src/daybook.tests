import ./canoes { Model }
import ./fleet { Sale }
import ./helpers { play, say, town_of, town_with_ann, trader }
import ./yard

fn Daybook.follow(edit self, edit town: Town, turns: Int) {
  for _ in 0..turns {
    news = play(edit town, 1)
    @record(town, news)
  }
}

test "the report adds up a trade that took several turns, and lists what was missed" {
  var town = town_of([("ann", "I2", 9), ("bob", "H2", 0), ("cy", "D2", 0)]), daybook = Daybook()
  town.offers.retain(offer => offer.owner == "acadja")
  wanted = town.offers[1].baskets
  say(edit town, [
    "ann: sell 9 fish at 2",
    "bob: buy 5 fish from ann at 2",
    "cy: buy 1 fish from ann at 2",
  ])

  // Start at 17:40, when no more customers come out.
  for _ in 0..140 {
    town.fleet.advance(Map.of_pairs(town.fleet.hulls.map((name, hull) => (name, hull.square))))
  }

  daybook.follow(edit town, 5)

  expect daybook.report(2, 1, 1) == """
    Report for day 1: 5 baskets sold for 10 cowries. Best gains: ann 10, bob -10.
    Trades: 1
      17:45 ann sold 5 fish to bob for 10.
    Missed connections: 2
      18:00 acadja went without {wanted} meals.
      18:00 cy never got to buy 1 fish from ann at 2.
    """
  expect daybook.report(2, 2, 1).ends_with("Trades: 0\nMissed connections: 0")
}

test "a long report's pages have each line once, and a repeat is counted" {
  var daybook = Daybook()
  daybook.record(town_of([]), News { misses: List.filled_by(102, i => "miss {i % 101}.") })

  pages = [1, 2, 3].map(page => daybook.report(1, 1, page))
  expect pages.join("\n").count("miss {each(0..101)}.") == 1
  expect pages[0].contains("miss 0. (2 times)") and pages[1].ends_with("`report 1 3`.")
  expect daybook.report(1, 1, 4) fails Refusal { reason: "That report ends at page 3." }
}

// The acadja sells a basket to each of this many buyers.
fn sales(count: Int) -> News {
  News {
    trades: List.filled_by(count, i => Trade {
      sale: Sale { seller: "acadja", buyer: "buyer {i}", good: :fish, price: 2 },
      baskets: 1,
    }),
  }
}

test "a busy day's pages have each trade once, and only traders are ranked" {
  var daybook = Daybook()
  daybook.record(town_of([]), sales(101))

  pages = [1, 2, 3].map(page => daybook.report(1, 1, page))
  expect pages.join("\n").count("to buyer {each(0..101)} for 2.") == 1
  expect pages[0].lines()[0] == "Report for day 1: 101 baskets sold for 202 cowries."
}

test "refits come last, in order, and count as neither sales nor gains" {
  var town = town_with_ann(trader(:dugout, "G2", cowries: 1000)), daybook = Daybook()
  var news = play(edit town, 1)
  for model in [Model.skiff, Model.barge, Model.dugout] {
    _ = yard.refit(edit town, edit news, "ann", model)
  }

  daybook.record(town, news)

  expect daybook.report(2, 1, 1) == """
    Report for day 1: 0 baskets sold for 0 cowries.
    Trades: 0
    Missed connections: 0
    Refits: 3
      06:05 ann took a skiff, and paid 300.
      06:05 ann took a barge, and paid 350.
      06:05 ann took a dugout, and got 250 back.
    """
  expect not daybook.report(2, 2, 1).contains("Refits")
}

// Each of this many traders takes a skiff.
fn refits(count: Int) -> News {
  News {
    refits: List.filled_by(count, i => Refit { trader: "trader {i}", model: :skiff, cost: 300 }),
  }
}

test "a report's pages have each refit once, even if two are alike" {
  var daybook = Daybook()
  for count in [100, 1] { daybook.record(town_of([]), refits(count)) }

  pages = [1, 2, 3].map(page => daybook.report(1, 1, page))
  expect pages.map(page => page.count(" took a ")) == [50, 50, 1]
  expect pages.all(page => page.contains("Refits: 101")) and pages[1].ends_with("`report 1 3`.")
  for i in 0..=100 { expect pages[i / 50].contains("trader {i % 100} took") }
  expect daybook.report(1, 1, 4) fails Refusal { reason: "That report ends at page 3." }
}

test "a report is kept for a week" {
  var town = town_of([]), daybook = Daybook()
  daybook.record(town, sales(1))
  daybook.record(town, refits(1))
  daybook.follow(edit town, 7 * 145 - 1)
  expect daybook.report(town.day, 1, 1).contains("acadja sold 1 fish")
  expect daybook.report(town.day, 1, 1).contains("went without")
  expect daybook.report(town.day, 1, 1).contains("Refits: 1")

  daybook.follow(edit town, 1)
  expect daybook.report(town.day, each(1, 9), 1) fails Refusal { .. }
  expect daybook.misses.count_under(1) == 0 and daybook.refits.count_under(1) == 0
  expect daybook.trades.count_under(1) == 0 and not daybook.totals.has(1)
}
