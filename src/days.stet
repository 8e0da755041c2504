// The order in which things happen, in a turn and from one day to the next.
import random
import ./clock
import ./customers
import ./landings
import ./meetings
import ./news { News }
import ./paddling
import ./town { Town }
import ./trading

pub fn found_town() -> Town {
  claim result.can_keep_proposals()

  var town = Town {}, unheard = News {}
  begin_day(edit town, edit unheard)
  town
}

fn begin_day(edit town: Town, edit news: News) {
  town.day += 1
  town.fleet.begin_day()

  var rng = random.new(town.day)
  landings.open_for_the_day(edit town, edit rng)
  news.announce("Day {town.day} dawns.")
}

fn end_day(edit town: Town, edit news: News) {
  town.expire_offers(edit news, _ => true)
  for name in town.customers.keys() { _ = town.haul_out(edit news, name) }
}

pub fn play_turn(edit town: Town, edit news: News) {
  claim if (old town).can_keep_proposals() { town.can_keep_proposals() }

  if town.fleet.now == clock.dusk { return begin_day(edit town, edit news) }

  paddling.advance(edit town, edit news)
  customers.act(edit town, edit news)
  trading.trade(edit town, edit news)
  meetings.review(edit town, edit news)
  town.drop_stale_proposals(edit news)
  if town.fleet.now == clock.dusk { end_day(edit town, edit news) }
}
