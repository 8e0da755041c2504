// Plays whole days with traders who act at random, and audits each turn from the outside.
import ./actions
import ./audit { Auditor, one_of, random_command, traders }
import ./helpers { heard_by, town_of }
import ./protocol

// Returns how many trades there were, and on how many turns a meeting was in progress.
fn play_at_random(seed: Int, turns: Int) -> (Int, Int) {
  var town = town_of([
    ("ann", "C2", 9),
    ("bob", "D2", 3),
    ("cy", "D3", 7),
    ("di", "N6", 0),
    ("ed", "P10", 10),
  ])
  var rng = random.new(seed), auditor = Auditor {}, trades = 0, meeting_turns = 0
  for _ in 0..turns {
    for _ in 0..rng.below(6) {
      (name, command) = (one_of(edit rng, traders), random_command(town, edit rng))
      :action(action) = protocol.parse(command) else panic("that's not an action")
      var draft = copy town, news = News {}
      _ = actions.perform(edit draft, edit news, name, action) catch _ { continue }
      expect news.misses.sorted() == auditor.audit_command(town, draft, name, command).sorted()
      town = draft
    }

    before = copy town
    var news = News {}
    play_turn(edit town, edit news)
    due = auditor.audit_turn(before, town)
    expect news.trades == due.trades and news.misses.sorted() == due.misses.sorted()
    for name in traders {
      call = audit.summons(before, name).map(next => "You set off for your meeting {next.label()}.")
      expect heard_by(news, name).first_where(text => text.starts_with("You set off")) == call
    }

    trades += news.trades.size
    if town.meetings.any(meeting => meeting.has_begun(town.fleet.now)) { meeting_turns += 1 }
  }

  (trades, meeting_turns)
}

test "the rules hold through two days of random play" {
  set_time_limit(120s)
  for seed in 0..100 {
    (trades, meeting_turns) = play_at_random(seed, 290)
    expect trades > 0 and meeting_turns > 0
  }
}
