// The order in which things happen, in a turn and from one day to the next.
import ./clock
import ./hulls { Hull }
import ./lake { Landing }
import ./market
import ./news { News }
import ./paddling
import ./town { Town }

pub fn found_town() -> Town {
  var town = Town {}, unheard = News {}
  for landing in Landing.all {
    town.fleet.launch(landing.name, Hull { kind: :landing, square: landing.square() })
  }

  begin_day(edit town, edit unheard)
  town
}

fn begin_day(edit town: Town, edit news: News) {
  town.day += 1
  town.fleet.begin_day()
  news.announce("Day {town.day} dawns.")
}

pub fn play_turn(edit town: Town, edit news: News) {
  if town.fleet.now == clock.dusk { return begin_day(edit town, edit news) }

  paddling.advance(edit town, edit news)
  market.trade(edit town, edit news)
}
