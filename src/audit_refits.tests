// Works out whether a refit has to go through, and at what cost, or else why it's refused.
import ./canoes { Model }
import ./clock
import ./hulls { Hull }
import ./lake
import ./news { Refit }
import ./plain_measures { pace_of, pace_when_full, spare_kilos }
import ./routes
import ./town { Town }

table price_of(model: Model) -> Int {
  :dugout  => 0
  :skiff   => 300
  :barge   => 500
  :pirogue => 1500
}

fn cost_of(model: Model, hull: Hull) -> Int { price_of(model) - price_of(hull.model) / 2 }

// Follows the trader's day in this canoe: first with its present load, and then with a full one.
fn first_kept_waiting(town: Town, name: Str, hull: Hull) -> Text? {
  var square = hull.square, time = town.fleet.now, pace = pace_of(hull)
  for meeting in town.meetings_of(name).filter(it => it.stage is not :proposed) {
    next = meeting.appointment
    if square != next.square and time + routes.turns(pace, square, next.square) > next.start {
      return meeting.partner_of(name)
    }

    square = next.square
    time = next.start + 6
    pace = pace_when_full(hull)
  }

  none
}

// How the refusal of a refit has to end, if it's refused.
pub fn refit_refusal(town: Town, name: Str, model: Model) -> Text? {
  hull = town.fleet.hulls[name]
  wanted = Hull { ..hull, model }
  shortfall = cost_of(model, hull) - hull.cowries
  if town.fleet.now == clock.dusk { return "Dawn is a moment away." }
  if hull.model == model { return "already." }
  if lake.label(hull.square) is not "F1" | "G2" | "H1" { return "where the yard is." }
  if shortfall > 0 { return "by {shortfall}." }
  if spare_kilos(wanted) < 0 { return "by {-spare_kilos(wanted)} kg." }
  first_kept_waiting(town, name, wanted).map(partner => "meeting with {partner}.")
}

pub fn due_refit(town: Town, name: Str, command: Str) -> Refit? {
  model = try Model.from_name(try command.strip_prefix("refit "))
  if refit_refusal(town, name, model) is not none { return none }
  Refit { trader: name, model, cost: cost_of(model, town.fleet.hulls[name]) }
}
