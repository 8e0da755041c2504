// The boatyard, where a trader changes one canoe for another.
import ./canoes { Model }
import ./fleet { Snag }
import ./news { News, Refit }
import ./refusal { Refusal }
import ./town { Town }

// Returns what the trader paid, which is negative if they got cowries back.
pub fn refit(edit town: Town, edit news: News, name: Str, model: Model) -> Int {
  claim if succeeds { town.can_keep_proposals() }
  claim if fails { identical(town, old town) and news == old news }

  // Every course, rope, offer and agreed meeting stays.
  claim identical(town.helms, old town.helms) and town.offers == old town.offers
  claim every meeting in old town.meetings {
    meeting.stage is :proposed or town.meetings.has(meeting)
  }

  cost = town.fleet.refit(name, model) catch snag { fail Refusal(explain(town, name, model, snag)) }
  news.add_refit(Refit { trader: name, model, cost })
  town.drop_stale_proposals(edit news)
  cost
}

fn explain(town: Town, name: Str, model: Model, snag: Snag) -> Text {
  match snag {
    :same_canoe => "You have a {model.name} already."
    :away_from_yard => "Your canoe isn't touching {canoes.yard.name}, where the yard is."
    :short_by(cowries) => "You're short of cowries for a {model.name}, by {cowries}."
    :overloaded_by(kilos) => "Your cargo wouldn't fit in a {model.name}, by {kilos} kg."
    :late_for(appointment) => {
      own = town.meetings_of(name)
      meeting = own.first_where(it => it.stage is not :proposed and it.appointment == appointment)
        else panic("every appointment is for a meeting")
      "In a {model.name}, you'd be late for your meeting with {meeting.partner_of(name)}."
    }
  }
}
