// Plays whole days with traders who act at random, and audits each turn from the outside.
import ./audit { audit_town, audit_turn, one_of, random_command, traders }
import ./helpers { say, town_of }

// Returns how many trades there were, and on how many turns a meeting was in progress.
fn play_at_random(seed: Int, turns: Int) -> (Int, Int) {
  var town = town_of([
    ("ann", "C2", 9),
    ("bob", "D2", 3),
    ("cy", "D3", 7),
    ("di", "N6", 0),
    ("ed", "P10", 10),
  ])
  var rng = random.new(seed), trades = 0, meeting_turns = 0
  for _ in 0..turns {
    for _ in 0..rng.below(6) {
      var draft = copy town
      say(edit draft, ["{one_of(edit rng, traders)}: {random_command(town, edit rng)}"]) catch _ {
        continue
      }

      town = draft
      audit_town(town)
    }

    before = copy town
    var news = News {}
    play_turn(edit town, edit news)
    expect news.trades == audit_turn(before, town)

    trades += news.trades.size
    if town.meetings.any(meeting => meeting.has_begun(town.fleet.now)) { meeting_turns += 1 }
  }

  (trades, meeting_turns)
}

test "the rules hold through two days of random play" {
  set_time_limit(120s)
  for seed in 0..100 {
    (trades, meeting_turns) = play_at_random(seed, 290)
    expect trades > 0 and meeting_turns > 0
  }
}
