// Carries out a player's action. The caller discards the town and the news if it's refused.
import ./clock
import ./lake
import ./news { News }
import ./paddling
import ./protocol { Action }
import ./town { Town }

// Returns the reply.
pub fn perform(edit town: Town, edit _news: News, name: Str, action: Action) -> Text {
  match action {
    :go(place) => {
      goal = paddling.set_course(edit town, name, place)
      minutes = town.fleet.hulls[name].turns_to(goal) * clock.minutes_per_turn
      "You paddle for {lake.label(goal)}, {minutes} minutes away."
    }
  }
}
