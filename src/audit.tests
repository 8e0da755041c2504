// Audits play against README.md and NOTES.md. The audit has its own weights and its own idea of
// touching, and works out for itself what each command and turn has to report. Each subject is
// judged in a file of its own.
import ./audit_customers { audit_opening }
import ./audit_misses { MeetingLog, follow_offers }
import ./audit_moves { audit_helm, audit_independence, audit_move }
import ./audit_refits { due_refit }
import ./audit_trades { audit_calls, audit_holdings }
import ./hulls { Hull }
import ./lake
import ./news { News, Refit }
import ./plain_market
import ./plain_measures { spare_kilos, squares_apart }
import ./town { Town }

// What has to hold after every command and every turn.
pub fn audit_town(town: Town) {
  expect not town.has_stale_proposal()
  for name, hull in town.fleet.hulls {
    expect spare_kilos(hull) >= 0 and lake.is_water(hull.square) == (hull.kind is not :landing)

    agreed = town.meetings_of(name).filter(meeting => meeting.stage is not :proposed)
    expect hull.diary == agreed.map(meeting => meeting.appointment)
    expect hull.diary.all(booked => booked.start > town.fleet.now or booked.square == hull.square)
    if town.helms.get(name) is some(:tied(other)) {
      expect squares_apart(hull.square, town.fleet.hulls[other].square) <= 1
    }
  }
}

pub data Auditor {
  meetings: MeetingLog = MeetingLog {},
  last_seen: Map<Text, Hull> = Map(),  // Each trader's canoe, even if it has left the lake.
}

// Returns the missed connections and any refit that the command has to report.
pub fn Auditor.audit_command(
  edit self,
  before: Town,
  after: Town,
  name: Str,
  command: Str,
) -> News {
  audit_town(after)
  var expected = copy before.fleet.hulls, refits = List<Refit>()
  if due_refit(before, name, command) is some(refit) {
    expected[name].model = refit.model
    expected[name].cowries -= refit.cost
    refits.push(refit)
  }

  for owner, hull in expected {
    expect hull == Hull { ..after.fleet.hulls[owner], diary: hull.diary }
  }

  News { misses: @meetings.follow_command(before, after, name, command), refits }
}

// Returns the trades and the missed connections that the turn has to report.
pub fn Auditor.audit_turn(edit self, before: Town, after: Town) -> News {
  audit_town(after)
  if after.day != before.day {
    for name in after.traders() { expect after.fleet.hulls[name] == before.fleet.hulls[name] }
    return News {}
  }

  opening = audit_opening(before)
  outcome = plain_market.settle(opening)
  audit_calls(opening, outcome.trades)
  for name in before.traders() { @last_seen[name] = outcome.hulls[name] }
  for name, hull in after.fleet.hulls {
    expect hull == outcome.hulls[name]
    earlier = before.fleet.hulls.get(name) else continue
    audit_move(before, name, hull.square)
    audit_independence(before, name, hull.square)
    if hull.kind is :trader { audit_helm(before, after, name) }
    audit_holdings(name, earlier, hull, outcome.trades)
  }

  gone_early = before.offers.filter(offer => not opening.offers.has(offer))
  News {
    trades: outcome.trades,
    misses: @meetings.follow_turn(before, opening, after, outcome.trades)
      + follow_offers(gone_early + outcome.offers, after),
  }
}
