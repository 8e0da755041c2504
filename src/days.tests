// Plays whole days with traders who act at random, and audits each turn from the outside.
import random { Rng }
import ./actions
import ./audit { Auditor, one_of, random_command, rich_command, traders }
import ./canoes { Model }
import ./helpers { heard_by, town_of, trader }
import ./protocol

// `meeting_turns` counts the turns on which a meeting was in progress.
data Tally { trades: Int = 0, meeting_turns: Int = 0, refits: Int = 0 }

fn play_at_random(
  take town: Town,
  seed: Int,
  turns: Int,
  make_up: fn(Town, edit Rng) -> Text,
) -> Tally {
  var rng = random.new(seed), auditor = Auditor {}, tally = Tally {}
  for _ in 0..turns {
    for _ in 0..rng.below(6) {
      (name, command) = (one_of(edit rng, traders), make_up(town, edit rng))
      :action(action) = protocol.parse(command) else panic("that's not an action")
      var draft = copy town, news = News {}
      _ = actions.perform(edit draft, edit news, name, action) catch _ { continue }
      due = auditor.audit_command(town, draft, name, command)
      expect news.misses.sorted() == due.misses.sorted() and news.refits == due.refits
      tally.refits += news.refits.size
      town = draft
    }

    before = copy town
    var news = News {}
    play_turn(edit town, edit news)
    due = auditor.audit_turn(before, town)
    expect news.trades == due.trades and news.misses.sorted() == due.misses.sorted()
    for name in traders {
      call = audit.summons(before, name).map(next => "You set off for your meeting {next.label()}.")
      expect heard_by(news, name).first_where(text => text.starts_with("You set off")) == call
    }

    tally.trades += news.trades.size
    if town.meetings.any(meeting => meeting.has_begun(town.fleet.now)) { tally.meeting_turns += 1 }
  }

  tally
}

test "the rules hold through two days of random play" {
  set_time_limit(120s)
  town = town_of([
    ("ann", "C2", 9),
    ("bob", "D2", 3),
    ("cy", "D3", 7),
    ("di", "N6", 0),
    ("ed", "P10", 10),
  ])
  for seed in 0..100 {
    tally = play_at_random(town, seed, 290, random_command)
    expect tally.trades > 0 and tally.meeting_turns > 0
  }
}

test "the rules hold through two days in which rich traders keep changing canoes" {
  set_time_limit(120s)
  var town = town_of([])
  for i, name in traders {
    town.fleet.launch(name, trader(Model.all[i % 4], "C2", 3 + i, 20_000))
  }

  for seed in 0..50 {
    tally = play_at_random(town, seed, 290, rich_command)
    expect tally.trades > 0 and tally.meeting_turns > 0 and tally.refits > 0
  }
}
