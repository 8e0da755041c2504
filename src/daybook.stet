// Each day's trades, missed connections and refits, and the report on them.
import server/store
import ./clock { Turn }
import ./goods { Good }
import ./news { News, Refit, Trade }
import ./refusal { Refusal }
import ./town { Town }

const days_kept = 7
const lines_per_section = 50
const traders_ranked = 3

// A day, and a line's position in that day's section.
type LineKey = (Int, Int)

// All that one seller sold of one good to one buyer in a day.
data TradeLine {
  first: Turn,
  seller: Text,
  buyer: Text,
  good: Good,
  baskets: Int = 0,
  cowries: Int = 0,
}

data MissLine { first: Turn, text: Text, times: Int = 0 }

data RefitLine { time: Turn, refit: Refit }

data TradeIndexes { subject: store.Index<(Int, Text, Text, Text)> }
data MissIndexes { subject: store.Index<(Int, Text)> }

TradeIndexes is store.Indexes<LineKey, TradeLine> {
  fn add_keys(edit self, key: LineKey, line: TradeLine) {
    @subject.add_unique((key.0, line.seller, line.buyer, line.good.name))
  }
}

MissIndexes is store.Indexes<LineKey, MissLine> {
  fn add_keys(edit self, key: LineKey, line: MissLine) { @subject.add_unique((key.0, line.text)) }
}

// `gains` has the cowries that each trader took, less those that they spent.
data Totals { baskets: Int = 0, cowries: Int = 0, gains: Map<Text, Int> = Map() }

pub type Daybook {
  trades: store.Table<LineKey, TradeLine, store.InMemory, TradeIndexes> = store.Table(),
  misses: store.Table<LineKey, MissLine, store.InMemory, MissIndexes> = store.Table(),
  refits: store.Table<LineKey, RefitLine> = store.Table(),
  totals: store.Table<Int, Totals> = store.Table(),
}

pub Daybook is store.Tables

pub fn Daybook.new() -> Daybook { Daybook {} }

// ## Recording

pub fn Daybook.record(edit self, town: Town, news: News) {
  for trade in news.trades { @record_trade(town, trade) }
  for text in news.misses { @record_miss(town, text) }
  for refit in news.refits {
    @refits.insert((town.day, @refits.count_under(town.day)), RefitLine {
      time: town.fleet.now,
      refit,
    })
  }

  @forget(town.day - days_kept)
}

fn Daybook.record_trade(edit self, town: Town, trade: Trade) {
  Trade { sale, baskets } = trade
  cowries = baskets * sale.price
  new_line = TradeLine {
    first: town.fleet.now,
    seller: sale.seller,
    buyer: sale.buyer,
    good: sale.good,
  }

  (key, line) = @trades.find(it => it.subject, (town.day, sale.seller, sale.buyer, sale.good.name))
    else ((town.day, @trades.count_under(town.day)), new_line)
  @trades.put(key, TradeLine {
    ..line,
    baskets: line.baskets + baskets,
    cowries: line.cowries + cowries,
  })

  var totals = @totals.get(town.day) else Totals {}
  totals.baskets += baskets
  totals.cowries += cowries
  if town.is_trader(sale.seller) { totals.gains.get_or_insert(sale.seller, 0) += cowries }
  if town.is_trader(sale.buyer) { totals.gains.get_or_insert(sale.buyer, 0) -= cowries }
  @totals.put(town.day, totals)
}

fn Daybook.record_miss(edit self, town: Town, text: Str) {
  (key, line) = @misses.find(it => it.subject, (town.day, text))
    else ((town.day, @misses.count_under(town.day)), MissLine { first: town.fleet.now, text })
  @misses.put(key, MissLine { ..line, times: line.times + 1 })
}

fn Daybook.forget(edit self, day: Int) {
  for key in @trades.all().under(day).keys() { @trades.remove(key) }
  for key in @misses.all().under(day).keys() { @misses.remove(key) }
  for key in @refits.all().under(day).keys() { @refits.remove(key) }

  @totals.remove(day)
}

// ## Reporting

fn TradeLine.sentence(self) -> Text {
  "{clock.label(@first)} {@seller} sold {@good.counted(@baskets)} to {@buyer} for {@cowries}."
}

fn MissLine.sentence(self) -> Text {
  "{clock.label(@first)} {@text}{if @times > 1 { " ({@times} times)" } else { "" }}"
}

fn RefitLine.sentence(self) -> Text {
  Refit { trader, model, cost } = @refit
  payment = if cost < 0 { "got {-cost} back" } else { "paid {cost}" }
  "{clock.label(@time)} {trader} took a {model.name}, and {payment}."
}

fn Totals.summary(self) -> Text {
  sold =
    "{@baskets.with_noun("basket", "baskets")} sold for {@cowries.with_noun("cowrie", "cowries")}."
  if @gains.is_empty() { return sold }
  ranking = @gains.entry_list().sorted_by(entry => -entry.value)
  best = ranking.first_items(traders_ranked).map(entry => "{entry.key} {entry.value}")
  "{sold} Best gains: {best.join(", ")}."
}

// Pages count from 1, and each has its share of every section.
pub fn Daybook.report(self, today: Int, day: Int, page: Int) -> Text {
  oldest = max(today - days_kept + 1, 1)
  if not (oldest <= day <= today) {
    fail Refusal("There are reports from day {oldest} to day {today}.")
  }

  trade_count = @trades.count_under(day)
  miss_count = @misses.count_under(day)
  refit_count = @refits.count_under(day)
  longest = max(max(trade_count, miss_count), refit_count)
  last_page = max(longest.ceil_div(lines_per_section), 1)
  if not (1 <= page <= last_page) { fail Refusal("That report ends at page {last_page}.") }

  start = (day, (page - 1) * lines_per_section)
  var text = "Report for day {day}: {(@totals.get(day) else Totals {}).summary()}"
  text.add("\nTrades: {trade_count}")
  for row in @trades.all().under(day).from(start).limit(lines_per_section) {
    text.add("\n  {row.value().sentence()}")
  }

  text.add("\nMissed connections: {miss_count}")
  for row in @misses.all().under(day).from(start).limit(lines_per_section) {
    text.add("\n  {row.value().sentence()}")
  }

  if refit_count > 0 { text.add("\nRefits: {refit_count}") }
  for row in @refits.all().under(day).from(start).limit(lines_per_section) {
    text.add("\n  {row.value().sentence()}")
  }

  if page < last_page { text.add("\nFor more, type `report {day} {page + 1}`.") }
  text
}
