// Makes up commands, and plays them under the audit.
import random { Rng }
import ./actions
import ./audit { Auditor }
import ./audit_customers { caller_for }
import ./audit_moves { summons, towed_to }
import ./canoes { Model }
import ./clock
import ./days
import ./goods { Good }
import ./helpers { heard_by, one_of }
import ./lake
import ./news { News }
import ./protocol
import ./town { Town }

// ## Commands

pub const traders: List<Text> = ["ann", "bob", "cy", "di", "ed"]

pub fn random_command(town: Town, edit rng: Rng) -> Text {
  trader = one_of(edit rng, traders)
  anyone = one_of(edit rng, town.fleet.hulls.keys())
  good = Good.all[rng.below(3)].name
  lot = "{1 + rng.below(12)} {good}"
  match rng.below(18) {
    0 => "go {lake.label(rng.below(lake.square_count))}"
    1 | 2 => "go {anyone}"
    3 => "buy {lot} at {1 + rng.below(16)}"
    4 => "sell {lot} at {1 + rng.below(22)}"
    5 => "sell {lot} to {anyone}"
    6 => "meet {anyone}"
    7 => "meet {trader} after {clock.label(rng.below(clock.dusk))}"
    8 | 9 | 10 => "accept {trader}"
    11 => "cancel {anyone}"
    12 => "tie {trader}"
    13 => "buy {lot} from {anyone}"
    14 => "buy {lot} from {trader} at {1 + rng.below(16)}"
    15 => "sell {lot} to {trader} at {1 + rng.below(8)}"
    16 => "tie {anyone}"
    else => one_of(edit rng, ["untie", "withdraw {good}"])
  }
}

// For traders with cowries to spare, who keep going back to the yard.
pub fn rich_command(town: Town, edit rng: Rng) -> Text {
  match rng.below(8) {
    0 => "go dossou"
    1 => "refit {Model.all[rng.below(4)].name}"
    else => random_command(town, edit rng)
  }
}

// ## Play

// What a run of play came across, so that a test can tell that it wasn't all idle.
pub data Tally {
  trades: Int = 0,
  meeting_turns: Int = 0,  // Those on which a meeting was in progress.
  refits: Int = 0,
  tows_kept_up: Int = 0,
  tows_lagging: Int = 0,
  tows_left_for_meetings: Int = 0,
  calls_before_meetings: Int = 0,  // Turns on which a customer with a meeting answered a call.
}

fn Tally.count_tow(edit self, before: Town, after: Town, name: Str) {
  square = towed_to(before, name) else return
  if summons(before, name) is not none {
    @tows_left_for_meetings += 1
  } else if before.helms[name] is :tied(front) and after.fleet.hulls[front].square == square {
    @tows_kept_up += 1
  } else {
    @tows_lagging += 1
  }
}

pub fn play_at_random(
  take town: Town,
  seed: Int,
  turns: Int,
  make_up: fn(Town, edit Rng) -> Text,
) -> Tally {
  var rng = random.new(seed), auditor = Auditor {}, tally = Tally {}
  for _ in 0..turns {
    for _ in 0..rng.below(6) {
      (name, command) = (one_of(edit rng, traders), make_up(town, edit rng))
      :action(action) = protocol.parse(command) else panic("that's not an action")
      var draft = copy town, news = News {}
      _ = actions.perform(edit draft, edit news, name, action) catch _ { continue }
      due = auditor.audit_command(town, draft, name, command)
      expect news.misses.sorted() == due.misses.sorted() and news.refits == due.refits
      tally.refits += news.refits.size
      town = draft
    }

    before = copy town
    var news = News {}
    days.play_turn(edit town, edit news)
    due = auditor.audit_turn(before, town)
    expect news.trades == due.trades and news.misses.sorted() == due.misses.sorted()
    for name in traders {
      call = summons(before, name).map(next => "You set off for your meeting {next.label()}.")
      expect heard_by(news, name).first_where(text => text.starts_with("You set off")) == call
      if town.day == before.day { tally.count_tow(before, town, name) }
    }

    tally.calls_before_meetings += town.customers.count((name, _) => {
      not town.fleet.hulls[name].diary.is_empty() and caller_for(town, name) is not none
    })

    tally.trades += news.trades.size
    if town.meetings.any(meeting => meeting.has_begun(town.fleet.now)) { tally.meeting_turns += 1 }
  }

  tally
}
